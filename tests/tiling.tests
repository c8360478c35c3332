import layouts { Layout, parse, row_major }
import ./model { Sample, coordinates_of, counting, has_composition, listed, places_by_search }

test "a matrix is cut into tiles" {
  tiles = row_major([4, 6]).tiled([2, 3])
  expect tiles == parse("(2,2,2,3):(12,3,6,1)")
  expect tiles.select(0, 1).select(0, 1) == row_major([4, 6]).slice(0, 2, 4).slice(1, 3, 6)
  expect row_major([0, 6]).tiled([2, 3]).shape() == [0, 2, 2, 3]
}

test "a tile shows its own part of each axis" (sample: Sample, picks: [u8; 8]) {
  layout = sample.layout()
  shape = layout.shape()
  rank = shape.size
  tile_shape = List.filled_by(rank, axis => shape[axis].gcd(1 + Int(picks[axis])))
  tiles = layout.tiled(tile_shape) catch :not_strided {
    expect counting(rank).any(axis => layout.axis(axis).leaves.size > 1)
    expect counting(rank).any(axis => not can_be_cut(layout.axis(axis), tile_shape[axis]))
    return
  }

  expect tiles.shape() == List.filled_by(rank, axis => shape[axis] / tile_shape[axis]) + tile_shape
  for point in coordinates_of(tiles.shape()) {
    whole = List.filled_by(rank, axis => point[axis] * tile_shape[axis] + point[rank + axis])
    expect tiles.at(point) == layout.at(whole)
  }
}

// These two are examples in CuTe's documentation, with their axes reversed.
expect parse("(3,2,4):(8,1,2)").divided(parse("4:2")) == parse("((3,2),(2,2)):((8,2),(1,4))")
expect parse("(2,2):(1,4)").interleaved(parse("6:1")) == parse("((3,2),2,2):((8,2),1,4)")

test "dividing shows every element once" (sample: Sample, pick: u8) {
  layout = sample.layout()
  if layout.size == 0 or layout.leaves.is_empty() { return }

  // Any one leaf's indexes make a tile.
  indexes = row_major(layout.flattened().shape())
  tile = indexes.axis(Int(pick) % indexes.rank())
  tiles = layout.divided(tile)
  offsets = listed(layout)
  expect tiles.shape() == [layout.size / tile.size, tile.size]
  expect listed(tiles.select(0, 0)) == listed(tile).map(index => offsets[index])
  expect listed(tiles).sorted() == offsets.sorted()
}

expect parse("24:1").divided(parse("(2,2):(1,4)")) == parse("((3,2),(2,2)):((8,2),(1,4))")

expect parse("0:1").divided(parse("2:2")).shape() == [0, 2]
expect parse("((4,3)):((1,5))").tiled([6]) == parse("(2,(2,3)):(2,(1,5))")

test "a tile of several leaves keeps their order" (sample: Sample, picks: u8) {
  whole = sample.shuffled()
  if whole.size == 0 { return }

  tile = sample.tile(picks)
  places = places_by_search(tile, whole.size) else panic("its copies fill the whole")
  indexes = places.flat_map(place => listed(tile).map(index => place + index))
  tiles = Layout([whole.size], [-3], 3 * whole.size).divided(tile)
  expect tiles.shape() == [places.size, tile.size]
  expect listed(tiles) == indexes.map(index => 3 * (whole.size - index))
}

test "a tile may take any of a layout's leaves, in any order" (sample: Sample, keys: [u8; 5]) {
  layout = sample.layout()
  if layout.size == 0 { return }

  packed = row_major(layout.flattened().shape())
  var tile = packed.permuted(counting(packed.rank()).sorted_by(axis => keys[axis]))
  for _ in 0..packed.rank() / 2 { tile = tile.select(0, 0) }
  places = places_by_search(tile, layout.size) else panic("its copies fill the whole")
  offsets = listed(layout)
  expect listed(layout.divided(tile))
    == places.flat_map(place => listed(tile).map(index => offsets[place + index]))
}

test "tiles that don't fit are refused" {
  matrix = row_major([4, 6])
  expect matrix.tiled([2]) fails :wrong_rank(2, 1)
  expect matrix.tiled([2, 0]) fails :not_positive(0)
  expect matrix.tiled([2, 4]) fails :does_not_divide(4, 6)
  expect matrix.transposed().grouped(0, 2).tiled([6]) fails :not_strided
  expect matrix.divided(row_major([5])) fails :does_not_divide(5, 24)
  expect matrix.divided(parse("2:0")) fails :not_a_tile
  expect matrix.blocked(row_major([2])) fails :wrong_rank(2, 1)
  expect parse("(2,2):(3,1)").interleaved(row_major([2])) fails :not_a_tile
  expect row_major([1 << 32]).repeated(row_major([1 << 32])) fails :too_large

  // These two copies would fit, but the block of 2^63 offsets that they begin to fill wouldn't.
  expect Layout([2], [1 << 62]).interleaved(row_major([2])) fails :too_large
}

test "each copy has a slot of its own" (a: Sample, b: Sample) {
  block = a.layout()
  pattern = b.layout()
  copies = block.repeated(pattern)
  offsets = listed(block)
  expect copies.shape() == pattern.shape() + block.shape()
  expect listed(copies)
    == listed(pattern).flat_map(slot => offsets.map(offset => slot * block.storage_size + offset))
}

test "interleaved copies fill each other's gaps" (sample: Sample) {
  whole = sample.shuffled()
  if whole.size == 0 or whole.rank() == 0 { return }

  // What's left of a packed layout is a tile, once it's moved down to offset 0.
  rest = whole.select(0, 0)
  block = rest.starting_at(rest.start - (listed(rest).min() else panic("it has elements")))
  copies = block.interleaved(row_major([2 * whole.shape()[0]]))
  expect listed(copies.select(0, 0)) == listed(block)
  expect listed(copies).sorted() == counting(2 * whole.size)
}

// The first fills half of a block, and the second's two copies are spread over two blocks.
expect parse("(2,2):(1,4)").interleaved(parse("1:0")) == parse("(1,2,2):(0,1,4)")
expect parse("(2,2):(1,4)").interleaved(parse("2:2")) == parse("(2,2,2):(8,1,4)")

test "any pattern's copies go in the free slots" (a: Sample, picks: u8, b: Sample) {
  if a.shuffled().size > 0 { _ = interleaves(a.tile(picks), b.layout()) }
}

test "with one gap in the block, a pattern is only refused if no layout would do" {
  block = parse(each("2:1", "2:2", "(2,2):(1,4)", "(2,2):(-6,1)+6"))
  slots = free_slots(block, 40)
  for point in coordinates_of([4, 9, 3, 4, 7]) {
    pattern = Layout([point[0] + 1, point[2] + 1], [point[1] - 2, point[3] - 1], point[4]) catch _ {
      continue
    }

    expect interleaves(block, pattern) == has_composition(slots, pattern)
  }
}

test "blocks make a matrix whose tiles are those blocks" {
  block = row_major([2, 2])
  matrix = block.blocked(row_major([2, 3]))
  expect matrix == parse("((2,2),(3,2)):((12,2),(4,1))")
  expect listed(matrix.select(0, 1)) == [2, 3, 6, 7, 10, 11]
  expect matrix.tiled([2, 2]) == block.repeated(row_major([2, 3]))
}

expect parse("(2,2):(4,1)+1").blocked(parse("(2,2):(-3,1)+4"))
  == parse("((2,2),(2,2)):((-21,4),(7,1))+29")

// The pattern's axis comes first inside each pair, with its nesting.
expect parse("2:1").blocked(parse("((2,3)):((1,2))")) == parse("(((2,3),2)):(((2,4),1))")

test "a coordinate picks a block, and then an element in it" (a: Sample, b: Sample) {
  rank = min(a.layout().rank(), b.layout().rank())
  block = with_rank(a.layout(), rank)
  pattern = with_rank(b.layout(), rank)
  sizes = block.shape()
  matrix = block.blocked(pattern)
  expect matrix.shape() == List.filled_by(rank, axis => pattern.shape()[axis] * sizes[axis])
  for point in coordinates_of(matrix.shape()) {
    slot = pattern.at(List.filled_by(rank, axis => point[axis] / sizes[axis]))
    inside = block.at(List.filled_by(rank, axis => point[axis] % sizes[axis]))
    expect matrix.at(point) == slot * block.storage_size + inside
  }
}

fn can_be_cut(line: Layout, size: Int) -> Bool {
  _ = line.compose(row_major([line.size / size, size])) catch :not_strided { return false }
  true
}

// Checks the copies against the slots that a search finds, and returns whether they were made.
fn interleaves(block: Layout, pattern: Layout) -> Bool {
  copies = block.interleaved(pattern) catch :not_strided { return false }
  slots = free_slots(block, pattern.storage_size)
  offsets = listed(block)
  expect copies.shape() == pattern.shape() + block.shape()
  expect listed(copies) == listed(pattern).flat_map(slot => offsets.map(at => slots[slot] + at))
  true
}

// Where the first copies of a block go, if each is put at the first offset that's still free.
fn free_slots(block: Layout, count: Int) -> List<Int> {
  offsets = listed(block)
  var used = Set<Int>(), slots = List<Int>(), place = 0
  while slots.size < count {
    if not used.has(place) {
      slots.push(place)
      used.extend(offsets.map(offset => place + offset))
    }

    place += 1
  }

  slots
}

// Nests the last axes until only so many are left.
fn with_rank(layout: Layout, rank: Int) -> Layout {
  if rank == 0 { Layout([], [], layout.start) } else { layout.grouped(rank - 1, layout.rank()) }
}
