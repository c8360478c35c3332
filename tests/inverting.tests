import layouts { Layout, nest, parse, row_major }
import ./model { Sample, counting, expect_found, listed, places_by_search }

expect parse("(2,3):(1,2)").inverse() == parse("(3,2):(1,3)")
expect parse("(2,3):(-3,1)+3").inverse() == parse("(2,3):(-3,1)+3")
expect parse("(2,3):(4,1)").inverse() fails :not_one_to_one
expect parse("(2,2,2):(1,1,5)").inverse() fails :not_one_to_one
expect parse("3:1+1").inverse() fails :not_one_to_one

test "a layout has an inverse just if it's one to one" (sample: Sample) {
  for layout in [sample.layout(), sample.shuffled()] {
    offsets = listed(layout)
    if offsets.sorted() == counting(layout.size) {
      indexes = listed(layout.inverse())
      expect offsets.map(offset => indexes[offset]) == counting(layout.size)
      expect indexes.map(index => offsets[index]) == counting(layout.size)
    } else {
      expect layout.inverse() fails :not_one_to_one
    }
  }
}

test "an index is found from its offset, or the layout is refused" (sample: Sample) {
  layout = sample.layout()
  _ = layout.index_of(0) catch :tangled { return }
  expect_found(layout)
}

test "no slice of a packed array with no nesting is refused" (sample: Sample, step: u8) {
  var layout = sample.shuffled()
  for axis, size in layout.shape() {
    layout = layout.slice(axis, size / 3, size, 1 + Int(step >> axis) % 3)
  }

  expect_found(layout)
}

test "a slice of a nested axis is refused if its strides cross" {
  sliced = row_major([4, 2]).flipped(1).grouped(0, 2).slice(0, 1, 7)
  expect listed(sliced) == [0, 3, 2, 5, 4, 7]
  expect sliced.index_of(3) fails :tangled
}

expect parse("(2,3):(0,1)").index_of(1) fails :tangled
expect parse("4:1+2").index_of(Int.min_value()) is none
expect parse("4:1+2").index_of(Int.max_value()) is none

fn complement(text: Str, total: Int) -> Text { "{parse(text).complement(total)}" }

// These are the examples in CuTe's documentation, with their axes reversed.
test complement {
  "4:1", 24         => "6:4"
  "6:4", 24         => "4:1"
  "(6,4):(4,1)", 24 => "1:0"
  "4:2", 24         => "(3,2):(8,1)"
  "(4,2):(6,1)", 24 => "3:2"
  "(2,2):(6,1)", 24 => "(2,3):(12,2)"
}

expect parse("4:2").complement(0).size == 0

test "a complement that can't be exact is refused" {
  expect complement("4:1", 10) fails :does_not_divide(4, 10)
  expect complement("4:1", -4) fails :negative_size(-4)
  expect complement(each("(2,2):(3,1)", "2:0", "2:1+1", "0:1"), 24) fails :not_a_tile
}

test "a complement exists just if copies can fill the storage" (sample: Sample, copies: u8) {
  whole = sample.shuffled()
  part = if whole.rank() > 0 and whole.size > 0 { whole.select(0, 0) } else { whole }
  for tile in [sample.layout(), part] {
    if tile.size == 0 { continue }
    for total in [tile.size * (1 + Int(copies) % 12), max(whole.size, 1)] {
      places = tile.complement(total) catch _ {
        expect places_by_search(tile, total) is none
        continue
      }

      expect places_by_search(tile, total) == listed(places)
      expect listed(nest([places, tile])).sorted() == counting(total)
    }
  }
}

test "a huge layout is inverted without a visit to its elements" {
  side = 1 << 31
  transposed = row_major([side, side]).transposed()
  expect transposed.inverse() == transposed
  expect transposed.index_of(5) == 5 * side
  expect Layout([side], [side]).complement(side * side) == row_major([side])
}
