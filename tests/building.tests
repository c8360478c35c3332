import layouts { Layout, column_major, row_major }
import ./model { Sample, listed }

const most = Int.max_value()

expect listed(row_major([2, 3])) == [0, 1, 2, 3, 4, 5]
expect listed(column_major([2, 3])) == [0, 2, 4, 1, 3, 5]
expect listed(Layout([2, 2], [0, -1], 1)) == [1, 0, 1, 0]
expect listed(row_major([])) == [0]
expect row_major([3, 0]).size == 0

test "offsets are those that nested loops give" (sample: Sample) {
  layout = sample.layout()
  offsets = listed(layout)
  expect layout.size == offsets.size
  expect layout.storage_size == (offsets.max() else -1) + 1
  for index, offset in offsets { expect layout.offset(index) == offset }
  expect layout.offset(-1) fails :out_of_range(-1, _)
  expect layout.offset(layout.size) fails :out_of_range(_, _)
}

test "a layout that can't be stored is refused" {
  expect Layout([2, 3], [1]) fails :wrong_rank(2, 1)
  expect row_major([2, -3]) fails :negative_size(-3)
  expect Layout([3], [-2], 3) fails :negative_offset(-1)
  expect row_major([1 << 32, 1 << 31]) fails :too_large
  expect Layout([0, 1 << 32, 1 << 31], [0, 0, 0]) fails :too_large
  expect Layout([3], [1 << 62]) fails :too_large
  expect Layout([2], [most]) fails :too_large
}

test "the largest layout works" {
  expect row_major([most]).offset(most - 1) == most - 1
  expect Layout([most], [-1], most - 1).offset(most - 1) == 0
  expect Layout([2], [most - 1]).storage_size == most
}

test "column-major is row-major with its axes reversed" (sample: Sample) {
  shape = sample.layout().shape()
  expect column_major(shape) == row_major(shape.reversed()).transposed()
}

expect column_major([4, 2, 3]) == Layout([4, 2, 3], [1, 4, 8])
