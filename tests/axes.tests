import layouts { Layout, nest, parse, row_major }
import ./model { Sample, coordinates_of, listed }

test "a nested axis takes one coordinate" {
  layout = nest([Layout([2, 2], [1, 100]), Layout([3], [10], 5)])
  expect layout.shape() == [4, 3]
  expect layout.at([1, 2]) == 125
  expect layout.axis(0) == Layout([2, 2], [1, 100], 5)
  expect layout.axis(1) == Layout([3], [10], 5)
  expect layout.flattened() == Layout([2, 2, 3], [1, 100, 10], 5)
  expect layout.flattened().grouped(0, 2) == layout
}

test "axes nest inside nested axes" {
  layout = row_major([2, 3, 4, 5]).grouped(1, 3).grouped(0, 2)
  expect layout.shape() == [24, 5]
  expect layout.axis(0).shape() == [2, 12]
  expect layout.axis(0).axis(1) == Layout([3, 4], [20, 5])
}

expect parse("(2,3):(3,1)").grouped(0, 1) == parse("(2,3):(3,1)")
expect parse("(2,(3,4)):(100,(1,3))").grouped(1, 2) == parse("(2,(3,4)):(100,(1,3))")

test "grouping one axis changes nothing" (a: Sample, b: Sample) {
  // A sample is nested by `grouped` itself, so `nest` adds depth that doesn't depend on it.
  for layout in [a.layout(), nest([a.layout(), nest([b.layout(), a.layout()])])] {
    for axis in 0..layout.rank() { expect layout.grouped(axis, axis + 1) == layout }
  }
}

test "coordinates give the same offsets as indexes" (sample: Sample) {
  layout = sample.layout()
  expect coordinates_of(layout.shape()).map(point => layout.at(point)) == listed(layout)
}

test "nested layouts add their offsets" (a: Sample, b: Sample) {
  inner = listed(b.layout())
  sums = listed(a.layout()).flat_map(base => inner.map(offset => base + offset))
  expect listed(nest([a.layout(), b.layout()])) == sums
}

test "what a layout doesn't have is refused" {
  layout = row_major([2, 3, 4]).grouped(1, 3)
  expect layout.at([0]) fails :wrong_rank(2, 1)
  expect layout.at([2, 0]) fails :out_of_range(2, 2)
  expect layout.at([0, 12]) fails :out_of_range(12, 12)
  expect layout.at([0, -1]) fails :out_of_range(-1, 12)
  expect layout.axis(2) fails :no_such_axis(2, 2)
  expect layout.grouped(1, 3) fails :bad_range(1, 3, 2)
  expect nest([row_major([1 << 32]), row_major([1 << 32])]) fails :too_large
  expect nest([Layout([], [], 1 << 62), Layout([], [], 1 << 62)]) fails :too_large
}

test "a layout that's nested in another keeps its own axes" (a: Sample, b: Sample) {
  inner = b.layout()
  if inner.rank() == 1 { return }  // A lone axis gets no brackets of its own.

  nested = nest([a.layout(), inner])
  expect nested.axis(1) == inner.starting_at(nested.start)
}
