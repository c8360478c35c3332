// Dividing a layout into tiles, and repeating one to make a larger one.
part of layouts

// Cuts each axis into tiles of a size that divides it. The result has twice the rank: its first
// axes choose a tile, and the rest an element in that tile.
pub fn Layout.tiled(self, tile_shape: [Int]) -> Layout fails Problem {
  check_rank(tile_shape.size, @rank())

  var grid = List<Axis>(), tile = List<Axis>()
  for at, axis in @axes() {
    line = axis.layout(@start)
    size = tile_shape[at]
    if size < 1 { fail :not_positive(size) }
    if line.size % size != 0 { fail :does_not_divide(size, line.size) }

    halves = line.compose(row_major([line.size / size, size])).axes()
    grid.push(halves[0])
    tile.push(halves[1])
  }

  assembled(@start, grid + tile)
}

// Divides the elements into tiles of any pattern. The offsets of `tile` are the indexes that the
// first tile takes. The result's first axis chooses a tile, and its second an element in that tile.
pub fn Layout.divided(self, tile: Layout) -> Layout fails Problem {
  @compose(nest([tile.complement(@size), tile]))
}

// Makes a copy of this layout for each element of `pattern`, whose offsets are counted in slots of
// `storage_size`. The result has the pattern's axes, which choose a copy, and then this one's.
pub fn Layout.repeated(self, pattern: Layout) -> Layout fails Problem {
  @placed_at(Layout([pattern.storage_size], [@storage_size]).compose(pattern))
}

// Like `repeated`, but the slots are those of the complement, so copies fill each other's gaps.
pub fn Layout.interleaved(self, pattern: Layout) -> Layout fails Problem {
  (gaps, period) = @gaps()
  blocks = Leaf { size: pattern.storage_size.ceil_div(size_of(gaps)), stride: period }
  @placed_at(unnested(0, [blocks] + gaps).compose(pattern))
}

// Like `repeated`, but joins each of the pattern's axes with this one's, as in a block matrix. The
// two have the same rank as the result, whose sizes are the products of theirs.
pub fn Layout.blocked(self, pattern: Layout) -> Layout fails Problem {
  check_rank(pattern.rank(), @rank())

  copies = @repeated(pattern)
  axes = copies.axes()
  pairs = List.filled_by(@rank(), at => axes[at].around(axes[@rank() + at]))
  rearranged(copies.start, pairs)
}

fn Layout.placed_at(self, places: Layout) -> Layout fails Problem {
  start = places.start.checked_add(@start) else fail :too_large
  assembled(start, places.axes() + @axes())
}

fn Axis.around(self, inner: Axis) -> Axis {
  Axis { leaves: @leaves + inner.leaves, outline: nesting.group([@outline, inner.outline]) }
}
