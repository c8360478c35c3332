// Reading a layout from the side of its storage: which index is at an offset, and which offsets
// are left free.
part of layouts

// The layout that takes each offset back to its index. It's refused unless this one uses each
// offset from 0 to `size - 1` exactly once. For a layout with gaps, see `index_of`.
pub fn Layout.inverse(self) -> Layout fails Problem {
  claim if succeeds { result.size == @size }
  claim if succeeds {
    every index in 0..@size {
      @position(index) < @size and result.position(@position(index)) == index
    }
  }

  if @size == 0 { return self }

  ladder = ladders.of(@start, @leaves)
  if ladder.offset != 0 { fail :not_one_to_one }
  var leaves = List<Leaf>(), covered = 1
  for at, rung in ladder.rungs {
    invariant covered == elements(leaves) and ladders.leads_back(leaves, ladder.rungs[..at])
    invariant lowest(leaves) == least_count(ladder.rungs[..at])
    invariant highest(leaves) == most_count(ladder.rungs[..at])

    proof ladders.first_combinations(ladder.rungs, at + 1)
    if rung.stride != covered { fail :not_one_to_one }
    proof ladders.leads_back_further(leaves, ladder.rungs[..at], rung)
    prove ladder.rungs[..at] + [rung] == ladder.rungs[..at + 1]
    leaves.insert(0, Leaf { size: rung.size, stride: rung.weight })
    covered *= rung.size
  }

  derived(ladder.index, leaves, nesting.unnested(leaves.size))
}

// The index of the element at an offset, or none if no element is there. It's refused unless each
// stride steps past all that the smaller ones reach. That's so in any slice of a packed array whose
// axes aren't nested, but a slice of a nested axis can be refused.
pub fn Layout.index_of(self, offset: Int) -> Int? fails Problem {
  claim succeeds == @is_safe_to_write()
  claim if succeeds {
    every index in 0..@size {
      if @position(index) == offset { result == index }
    }
  }

  if @size == 0 { return none }

  ladder = ladders.of(@start, @leaves)
  spec rungs = ladder.rungs
  if ladders.is_tangled(ladder.rungs) { fail :tangled }

  prove every each in 0..@size { @position(each) >= ladder.offset } by {
    ladders.stays_below_the_top(rungs, each)
  }

  if offset < ladder.offset { return none }
  var rest = offset - ladder.offset, index = ladder.index
  for at, rung in reverse ladder.rungs {
    invariant rest >= 0
      and least_count(rungs[at..]) <= index - ladder.index <= most_count(rungs[at..])
    invariant every each in 0..@size {
      if @position(each) == offset {
        rest == climbed(rungs[..at], each) and index == ladder.index + counted(rungs[at..], each)
      }
    }

    prove rung.stride > 0
    prove every each in 0..@size {
      if @position(each) == offset {
        rest / rung.stride == rung.steps(each) and rest % rung.stride == climbed(rungs[..at], each)
      }
    } by {
      ladders.steps_are_found(rungs, at, each)
    }

    steps = rest / rung.stride
    if steps >= rung.size { return none }
    rest %= rung.stride
    prove min((rung.size - 1) * rung.weight, 0)
      <= steps * rung.weight
      <= max((rung.size - 1) * rung.weight, 0)
    prove least_count(rungs) <= least_count(rungs[at..])
      and most_count(rungs[at..]) <= most_count(rungs)
    index += steps * rung.weight
  }

  if rest == 0 { index } else { none }
}

// Where to put copies of this layout so that they use each offset from 0 to `total - 1` exactly
// once. The places are in rising order.
pub fn Layout.complement(self, total: Int) -> Layout fails Problem {
  claim if succeeds { @fills(result, total) }

  if total < 0 { fail :negative_size(total) }

  ladder = @ladder_of_tile()
  (gaps, period) = filling.gaps(ladder.rungs)
  if total % period != 0 { fail :does_not_divide(period, total) }
  blocks = Leaf { size: total / period, stride: period }
  proof filling.fills_with_copies(gaps, ladder.rungs, blocks)
  proof ranges.of_joined([blocks], gaps)
  spec unmerged = [blocks] + gaps
  places = unnested(0, flat.at_least_one(flat.merged([blocks] + gaps)))
  proof fills_as_its_ladder(self, ladder, places, unmerged, total)
  places
}

// Whether copies of this layout at `places` have `total` elements, all at different offsets below
// that. `fills_every_offset` shows that they then leave no offset out.
pub spec fn Layout.fills(self, places: Layout, total: Int) -> Bool {
  places.size * @size == total and every a in 0..places.size {
    every i in 0..@size {
      0 <= places.position(a) + @position(i) < total and every b in 0..places.size {
        every j in 0..@size {
          if places.position(a) + @position(i) == places.position(b) + @position(j) {
            a == b and i == j
          }
        }
      }
    }
  }
}

pub proof fn fills_every_offset(tile: Layout, places: Layout, total: Int, offset: Int) {
  require tile.fills(places, total), 0 <= offset < total
  claim any a in 0..places.size {
    any i in 0..tile.size { places.position(a) + tile.position(i) == offset }
  }

  offsets =
    range_list(0, total).map(n => places.position(n / tile.size) + tile.position(n % tile.size))
  pigeonhole_in_range(offsets, each => each, 0, total)
}

fn Layout.ladder_of_tile(self) -> Ladder fails Problem {
  claim if succeeds { result.describes(@start, @leaves) and result.offset == 0 }

  if @size == 0 { fail :not_a_tile }
  ladder = ladders.of(@start, @leaves)
  if ladder.offset != 0 { fail :not_a_tile }
  ladder
}

proof fn fills_as_its_ladder(
  tile: Layout,
  ladder: Ladder,
  places: Layout,
  leaves: [Leaf],
  total: Int,
) {
  require ladder.describes(tile.start, tile.leaves), ladder.offset == 0
  require filling.fills(leaves, ladder.rungs, total),
    places.start == 0,
    agree(places.leaves, leaves)
  claim tile.fills(places, total)

  prove every i in 0..tile.size { i == ladder.index + counted(ladder.rungs, i) }
  prove every a in 0..places.size {
    every i in 0..tile.size {
      places.position(a) + tile.position(i) == filling.spot(leaves, ladder.rungs, a, i)
    }
  }
}
