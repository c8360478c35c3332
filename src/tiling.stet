// Dividing a layout into tiles, and repeating one to make a larger one.
part of layouts

// Cuts each axis into tiles of a size that divides it. The result has twice the rank: its first
// axes choose a tile, and the rest an element in that tile.
pub fn Layout.tiled(self, tile_shape: [Int]) -> Layout fails Problem {
  spec rank = tile_shape.size

  claim if succeeds {
    result.dimensions().size == 2 * rank and every size in tile_shape { size > 0 }
  }

  claim if succeeds { result.dimensions()[rank..] == tile_shape }
  claim if succeeds {
    is_tiling(result.dimensions()[..rank], tile_shape, @dimensions())
  }

  claim if succeeds {
    every tile: [Int] {
      every inside: [Int] {
        if is_inside(tile, result.dimensions()[..rank]) and is_inside(inside, tile_shape) {
          result.shows(tile + inside, self, in_tile(tile, inside, tile_shape))
        }
      }
    }
  }

  check_rank(tile_shape.size, @rank())

  var slow = List<Axis>(), fast = List<Axis>()
  for at, axis in @axes() {
    invariant are_cut(@parts()[..at], slow, fast) and sizes_of(fast) == tile_shape[..at]
    invariant every size in tile_shape[..at] { size > 0 }

    halves = axis.layout(@start).cut_every(tile_shape[at])
    slow.push(halves[0])
    fast.push(halves[1])
  }

  spec grid = slow
  spec within = fast
  tiles = assembled(@start, slow + fast)
  prove tiles.dimensions()[..rank] == sizes_of(grid) and tiles.dimensions()[rank..] == tile_shape
  prove every tile: [Int] {
    every inside: [Int] {
      if is_inside(tile, sizes_of(grid)) and is_inside(inside, tile_shape) {
        tiles.shows(tile + inside, self, in_tile(tile, inside, tile_shape))
      }
    }
  } by {
    cut_axes_add_up(@parts(), grid, within, tile, inside)
    joined_axes_add_up(grid, within, tile, inside)
  }

  tiles
}

// Cuts a line into an axis that chooses a stretch of this size, and one that goes along it.
fn Layout.cut_every(self, size: Int) -> List<Axis> fails Problem {
  claim if succeeds {
    result.size == 2 and size > 0 and elements(result[1].leaves) == size
  }

  claim if succeeds { is_cut(@leaves, result[0].leaves, result[1].leaves) }

  if size < 1 { fail :not_positive(size) }
  if @size % size != 0 { fail :does_not_divide(size, @size) }

  halves = @compose(row_major([@size / size, size]))
  prove halves.size == @size by { unfold product([@size / size, size]) 3 }
  proof halves_are_cut(self, halves)
  halves.axes()
}

// Divides the elements into tiles of any pattern. The offsets of `tile` are the indexes that the
// first tile takes. The result's first axis chooses a tile, and its second an element in that tile.
pub fn Layout.divided(self, tile: Layout) -> Layout fails Problem {
  claim if succeeds { tile.complement(@size) returns _ }
  claim if succeeds and tile.complement(@size) returns places {
    tile.fills(places, @size)
      and result.dimensions() == [places.size, tile.size]
      and every place in 0..places.size {
        every index in 0..tile.size {
          result.position_at([place, index])
            == @position(places.position(place) + tile.position(index))
        }
      }
  }

  parts = [tile.complement(@size), tile]
  indexes = nest(parts)
  prove indexes.dimensions() == [parts[0].size, tile.size]
  prove every place in 0..parts[0].size {
    every index in 0..tile.size {
      indexes.position_at([place, index]) == parts[0].position(place) + tile.position(index)
    }
  } by {
    unfold summed(parts, [place, index]) 3
  }

  @compose(indexes)
}

// Makes a copy of this layout for each element of `pattern`, whose offsets are counted in slots of
// `storage_size`. The result has the pattern's axes, which choose a copy, and then this one's.
pub fn Layout.repeated(self, pattern: Layout) -> Layout fails Problem {
  claim if succeeds { result.dimensions() == pattern.dimensions() + @dimensions() }
  claim if succeeds {
    every slot: [Int] {
      every inside: [Int] {
        if pattern.has_point(slot) and @has_point(inside) {
          result.has_point(slot + inside)
            and result.position_at(slot + inside)
              == pattern.position_at(slot) * @storage_size + @position_at(inside)
        }
      }
    }
  }

  slots = Layout([pattern.storage_size], [@storage_size])
  prove slots.leaves == [Leaf { size: pattern.storage_size, stride: @storage_size }]
  prove every slot in 0..slots.size { slots.position(slot) == slot * @storage_size }
  @placed_at(slots.compose(pattern))
}

// Like `repeated`, but the slots are those of the complement, so copies fill each other's gaps.
pub fn Layout.interleaved(self, pattern: Layout) -> Layout fails Problem {
  claim if succeeds { result.dimensions() == pattern.dimensions() + @dimensions() }
  claim if succeeds {
    any slots: Layout {
      @fills(slots, slots.size * @size) and result.copies_at(self, slots, pattern)
    }
  }

  ladder = @ladder_of_tile()
  (gaps, period) = filling.gaps(ladder.rungs)
  blocks = Leaf { size: pattern.storage_size.ceil_div(size_of(gaps)), stride: period }
  proof filling.fills_with_copies(gaps, ladder.rungs, blocks)
  slots = unnested(0, [blocks] + gaps)
  proof fills_as_its_ladder(self, ladder, slots, slots.leaves, blocks.size * period)
  copies = @placed_at(slots.compose(pattern))
  prove @fills(slots, slots.size * @size) and copies.copies_at(self, slots, pattern)
  copies
}

// Whether this has a copy of `block` in each of the slots that `pattern` picks.
pub spec fn Layout.copies_at(self, block: Layout, slots: Layout, pattern: Layout) -> Bool {
  every slot: [Int] {
    every inside: [Int] {
      if pattern.has_point(slot) and block.has_point(inside) {
        @has_point(slot + inside)
          and pattern.position_at(slot) < slots.size
          and @position_at(slot + inside)
            == slots.position(pattern.position_at(slot)) + block.position_at(inside)
      }
    }
  }
}

// Like `repeated`, but joins each of the pattern's axes with this one's, as in a block matrix. The
// two have the same rank as the result, whose sizes are the products of theirs.
pub fn Layout.blocked(self, pattern: Layout) -> Layout fails Problem {
  claim if succeeds {
    is_tiling(pattern.dimensions(), @dimensions(), result.dimensions())
  }

  claim if succeeds {
    every slot: [Int] {
      every inside: [Int] {
        if pattern.has_point(slot) and @has_point(inside) {
          point = in_tile(slot, inside, @dimensions())
          result.has_point(point)
            and result.position_at(point)
              == pattern.position_at(slot) * @storage_size + @position_at(inside)
        }
      }
    }
  }

  check_rank(pattern.rank(), @rank())

  copies = @repeated(pattern)
  axes = copies.axes()
  rank = axes.size / 2
  pairs = List.filled_by(rank, at => axes[at].around(axes[rank + at]))
  spec slow = axes[..pairs.size]
  spec fast = axes[pairs.size..]
  prove axes == slow + fast and are_cut(pairs, slow, fast)
  proof pairs_take_the_same_room(pairs, slow, fast)
  proof ranges.of_joined(leaves_of(slow), leaves_of(fast))
  matrix = rearranged(copies.start, pairs)
  prove sizes_of(slow) == pattern.dimensions() and sizes_of(fast) == @dimensions()
  prove every slot: [Int] {
    every inside: [Int] {
      if pattern.has_point(slot) and @has_point(inside) {
        matrix.shows(in_tile(slot, inside, @dimensions()), copies, slot + inside)
      }
    }
  } by {
    cut_axes_add_up(pairs, slow, fast, slot, inside)
    joined_axes_add_up(slow, fast, slot, inside)
  }

  matrix
}

fn Layout.placed_at(self, places: Layout) -> Layout fails Problem {
  claim if succeeds { result.dimensions() == places.dimensions() + @dimensions() }
  claim if succeeds {
    every place: [Int] {
      every inside: [Int] {
        if places.has_point(place) and @has_point(inside) {
          result.has_point(place + inside)
            and result.position_at(place + inside)
              == places.position_at(place) + @position_at(inside)
        }
      }
    }
  }

  start = places.start.checked_add(@start) else fail :too_large
  copies = assembled(start, places.axes() + @axes())
  prove every place: [Int] {
    every inside: [Int] {
      if places.has_point(place) and @has_point(inside) {
        copies.has_point(place + inside)
          and copies.position_at(place + inside) == places.position_at(place) + @position_at(inside)
      }
    }
  } by {
    joined_axes_add_up(places.parts(), @parts(), place, inside)
  }

  copies
}

fn Axis.around(self, inner: Axis) -> Axis {
  claim result.leaves == @leaves + inner.leaves and is_cut(result.leaves, @leaves, inner.leaves)

  proof joined_is_cut(@leaves, inner.leaves)
  Axis { leaves: @leaves + inner.leaves, outline: nesting.group([@outline, inner.outline]) }
}
