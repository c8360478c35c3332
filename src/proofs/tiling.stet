// How coordinates are cut in two, for tiles and blocks. This is all proof code.
part of layouts

// The coordinates of an element in the whole, from those of its tile and those inside that tile.
pub spec fn in_tile(tile: [Int], inside: [Int], tile_shape: [Int]) -> [Int] {
  require tile.size == tile_shape.size, inside.size == tile_shape.size

  range_list(0, tile_shape.size).map(axis => tile[axis] * tile_shape[axis] + inside[axis])
}

// Whether `grid` tiles of this shape make up the whole shape.
pub spec fn is_tiling(grid: [Int], tile_shape: [Int], whole: [Int]) -> Bool {
  grid.size == whole.size and tile_shape.size == whole.size and every axis in 0..whole.size {
    grid[axis] >= 0 and tile_shape[axis] >= 0 and grid[axis] * tile_shape[axis] == whole[axis]
  }
}

// Tiles leave no element out, and show none twice: each has one tile, and one place inside it.
pub proof fn one_place_for_each(grid: [Int], tile_shape: [Int], whole: [Int], point: [Int]) {
  require is_tiling(grid, tile_shape, whole), is_inside(point, whole)
  require every size in tile_shape { size > 0 }

  spec tile = range_list(0, point.size).map(axis => point[axis] / tile_shape[axis])
  spec inside = range_list(0, point.size).map(axis => point[axis] % tile_shape[axis])

  claim is_inside(tile, grid) and is_inside(inside, tile_shape)
  claim in_tile(tile, inside, tile_shape) == point
  claim every other_tile: [Int] {
    every other_inside: [Int] {
      if is_inside(other_tile, grid)
          and is_inside(other_inside, tile_shape)
          and in_tile(other_tile, other_inside, tile_shape) == point {
        other_tile == tile and other_inside == inside
      }
    }
  }
}

// Whether a coordinate along `whole` is one along `slow` and then one along `fast`.
spec fn is_cut(whole: [Leaf], slow: [Leaf], fast: [Leaf]) -> Bool {
  elements(whole) == elements(slow) * elements(fast) and every i in 0..elements(slow) {
    every j in 0..elements(fast) {
      travel(whole, i * elements(fast) + j) == travel(slow, i) + travel(fast, j)
    }
  }
}

spec fn are_cut(whole: [Axis], slow: [Axis], fast: [Axis]) -> Bool {
  slow.size == whole.size
    and fast.size == whole.size
    and every at in 0..whole.size { is_cut(whole[at].leaves, slow[at].leaves, fast[at].leaves) }
}

proof fn joined_is_cut(slow: [Leaf], fast: [Leaf]) {
  claim is_cut(slow + fast, slow, fast)

  lemmas.elements_of_joined(slow, fast)
  prove every i in 0..elements(slow) {
    every j in 0..elements(fast) {
      travel(slow + fast, i * elements(fast) + j) == travel(slow, i) + travel(fast, j)
    }
  } by {
    lemmas.travel_of_pair(slow, fast, i, j)
  }
}

// A layout of two axes that has the offsets of a line cuts that line in two.
proof fn halves_are_cut(line: Layout, halves: Layout) {
  require halves.outlines.size == 2, halves.has_offsets_of(line)
  claim is_cut(line.leaves, halves.parts()[0].leaves, halves.parts()[1].leaves)

  slow = halves.parts()[0].leaves
  fast = halves.parts()[1].leaves
  prove halves.leaves == slow + fast
  joined_is_cut(slow, fast)
  if line.size > 0 {
    prove halves.position(0) == line.position(0)
    prove every i in 0..elements(slow) {
      every j in 0..elements(fast) {
        travel(line.leaves, i * elements(fast) + j) == travel(slow, i) + travel(fast, j)
      }
    } by {
      lemmas.travel_of_pair(slow, fast, i, j)
    }
  }
}

proof fn cut_axes_add_up(whole: [Axis], slow: [Axis], fast: [Axis], tile: [Int], inside: [Int]) {
  require are_cut(whole, slow, fast)
  require is_inside(tile, sizes_of(slow)), is_inside(inside, sizes_of(fast))

  spec point = in_tile(tile, inside, sizes_of(fast))

  claim is_inside(point, sizes_of(whole))
  claim displacement(whole, point) == displacement(slow, tile) + displacement(fast, inside)

  if whole.size > 0 {
    last = whole.size - 1
    cut_axes_add_up(whole[..last], slow[..last], fast[..last], tile[..last], inside[..last])
    prove point[..last] == in_tile(tile[..last], inside[..last], sizes_of(fast[..last]))
    prove is_cut(whole[last].leaves, slow[last].leaves, fast[last].leaves)
  }
}

proof fn joined_axes_add_up(slow: [Axis], fast: [Axis], first: [Int], second: [Int]) {
  require is_inside(first, sizes_of(slow)), is_inside(second, sizes_of(fast))
  claim is_inside(first + second, sizes_of(slow + fast))
  claim displacement(slow + fast, first + second)
    == displacement(slow, first) + displacement(fast, second)

  if fast.size > 0 {
    joined_axes_add_up(slow, fast[..fast.size - 1], first, second[..fast.size - 1])
  }
}

proof fn pairs_take_the_same_room(pairs: [Axis], slow: [Axis], fast: [Axis]) {
  require slow.size == pairs.size, fast.size == pairs.size
  require every at in 0..pairs.size { pairs[at].leaves == slow[at].leaves + fast[at].leaves }
  claim ranges.is_made_of(leaves_of(pairs), leaves_of(slow), leaves_of(fast))

  if pairs.size > 0 {
    last = pairs.size - 1
    pairs_take_the_same_room(pairs[..last], slow[..last], fast[..last])
    ranges.of_joined(leaves_of(pairs[..last]), pairs[last].leaves)
    ranges.of_joined(leaves_of(slow[..last]), slow[last].leaves)
    ranges.of_joined(leaves_of(fast[..last]), fast[last].leaves)
    ranges.of_joined(slow[last].leaves, fast[last].leaves)
  }
}
