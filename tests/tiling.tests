import layouts { Layout, parse, row_major }
import ./model { Sample, coordinates_of, counting, listed }

test "a matrix is cut into tiles" {
  tiles = row_major([4, 6]).tiled([2, 3])
  expect tiles == parse("(2,2,2,3):(12,3,6,1)")
  expect tiles.select(0, 1).select(0, 1) == row_major([4, 6]).slice(0, 2, 4).slice(1, 3, 6)
  expect row_major([0, 6]).tiled([2, 3]).shape() == [0, 2, 2, 3]
}

test "a tile shows its own part of each axis" (sample: Sample, picks: [u8; 8]) {
  layout = sample.layout()
  shape = layout.shape()
  rank = shape.size
  tile_shape = List.filled_by(rank, axis => shape[axis].gcd(1 + Int(picks[axis])))
  tiles = layout.tiled(tile_shape) catch :not_strided {
    expect counting(rank).any(axis => layout.axis(axis).leaves.size > 1)
    return
  }

  expect tiles.shape() == List.filled_by(rank, axis => shape[axis] / tile_shape[axis]) + tile_shape
  for point in coordinates_of(tiles.shape()) {
    whole = List.filled_by(rank, axis => point[axis] * tile_shape[axis] + point[rank + axis])
    expect tiles.at(point) == layout.at(whole)
  }
}

// These two are examples in CuTe's documentation, with their axes reversed.
expect parse("(3,2,4):(8,1,2)").divided(parse("4:2")) == parse("((3,2),(2,2)):((8,2),(1,4))")
expect parse("(2,2):(1,4)").interleaved(parse("6:1")) == parse("((3,2),2,2):((8,2),1,4)")

test "dividing shows every element once" (sample: Sample, pick: u8) {
  layout = sample.layout()
  if layout.size == 0 or layout.leaves.is_empty() { return }

  // Any one leaf's indexes make a tile.
  indexes = row_major(layout.flattened().shape())
  tile = indexes.axis(Int(pick) % indexes.rank())
  tiles = layout.divided(tile)
  offsets = listed(layout)
  expect tiles.shape() == [layout.size / tile.size, tile.size]
  expect listed(tiles.select(0, 0)) == listed(tile).map(index => offsets[index])
  expect listed(tiles).sorted() == offsets.sorted()
}

test "tiles that don't fit are refused" {
  matrix = row_major([4, 6])
  expect matrix.tiled([2]) fails :wrong_rank(2, 1)
  expect matrix.tiled([2, 0]) fails :not_positive(0)
  expect matrix.tiled([2, 4]) fails :does_not_divide(4, 6)
  expect matrix.transposed().grouped(0, 2).tiled([6]) fails :not_strided
  expect matrix.divided(row_major([5])) fails :does_not_divide(5, 24)
  expect matrix.divided(parse("2:0")) fails :not_a_tile
  expect matrix.blocked(row_major([2])) fails :wrong_rank(2, 1)
  expect parse("(2,2):(3,1)").interleaved(row_major([2])) fails :not_a_tile
  expect row_major([1 << 32]).repeated(row_major([1 << 32])) fails :too_large
}

test "each copy has a slot of its own" (a: Sample, b: Sample) {
  block = a.layout()
  pattern = b.layout()
  copies = block.repeated(pattern)
  offsets = listed(block)
  expect copies.shape() == pattern.shape() + block.shape()
  expect listed(copies)
    == listed(pattern).flat_map(slot => offsets.map(offset => slot * block.storage_size + offset))
}

test "interleaved copies fill each other's gaps" (sample: Sample) {
  whole = sample.shuffled()
  if whole.size == 0 or whole.rank() == 0 { return }

  // What's left of a packed layout is a tile, once it's moved down to offset 0.
  rest = whole.select(0, 0)
  block = rest.starting_at(rest.start - (listed(rest).min() else panic("it has elements")))
  copies = block.interleaved(row_major([2 * whole.shape()[0]]))
  expect listed(copies.select(0, 0)) == listed(block)
  expect listed(copies).sorted() == counting(2 * whole.size)
}

test "blocks make a matrix whose tiles are those blocks" {
  block = row_major([2, 2])
  matrix = block.blocked(row_major([2, 3]))
  expect matrix == parse("((2,2),(3,2)):((12,2),(4,1))")
  expect listed(matrix.select(0, 1)) == [2, 3, 6, 7, 10, 11]
  expect matrix.tiled([2, 2]) == block.repeated(row_major([2, 3]))
}
