import layouts { Layout, parse, row_major }
import ./model { Sample, coordinates_of, listed, pick_range }

test "views of a matrix" {
  matrix = row_major([4, 6])
  expect matrix.slice(0, 1, 3).slice(1, 1, 6, 2) == parse("(2,3):(6,2)+7")
  expect matrix.select(1, 2) == parse("4:6+2")
  expect matrix.flipped(0) == parse("(4,6):(-6,1)+18")
  expect matrix.transposed() == parse("(6,4):(1,6)")
  expect matrix.starting_at(24) == parse("(4,6):(6,1)+24")
  expect matrix.slice(0, 4, 4).shape() == [0, 6]
  expect matrix.starting_at(5).slice(0, 4, 4) == parse("(0,6):(0,1)+5")
}

test "a nested axis is sliced where its members allow" {
  layout = parse("(2,(3,4)):(100,(1,3))")
  expect layout.slice(1, 4, 12) == parse("(2,(2,4)):(100,(1,3))+1")
  expect layout.slice(1, 1, 12, 5) == parse("(2,3):(100,4)+3")
  expect layout.slice(1, 1, 7) == parse("(2,(2,3)):(100,(-2,3))+3")
  expect layout.slice(1, 1, 6) fails :not_strided
  expect parse("((2,2,2)):((1,3,9))").slice(0, 4, 8) == parse("((2,2)):((3,9))+1")
}

test "an axis is the same whether or not another is empty" {
  layout = Layout([each(0, 1), 2, 3], [6, 1, 2]).grouped(1, 3)
  expect layout.axis(1) == parse("(2,3):(1,2)")
  expect layout.slice(1, 0, 4) fails :not_strided
}

test "a slice shows the coordinates that were asked for" (sample: Sample, picks: [u8; 3]) {
  layout = sample.layout()
  for axis, size in layout.shape() {
    (from, to) = pick_range(picks[0], picks[1], size)
    step = 1 + Int(picks[2]) % 4
    wanted = offsets_where(layout, axis, n => from <= n < to and (n - from) % step == 0)
    sliced = layout.slice(axis, from, to, step) catch :not_strided {
      expect layout.axis(axis).leaves.size > 1
      kept = Layout([(to - from + step - 1) / step], [step], from)
      expect layout.axis(axis).compose(kept) fails :not_strided
      continue
    }

    expect listed(sliced) == wanted
    var shape = layout.shape()
    shape[axis] = (to - from + step - 1) / step
    expect sliced.shape() == shape
  }
}

test "selecting fixes one coordinate" (sample: Sample, pick: u8) {
  layout = sample.layout()
  for axis, size in layout.shape() {
    if size == 0 { continue }
    coordinate = Int(pick) % size
    selected = layout.select(axis, coordinate)
    expect listed(selected) == offsets_where(layout, axis, n => n == coordinate)
    expect selected.shape() == layout.shape()[..axis] + layout.shape()[axis + 1..]
  }
}

test "flipping counts one coordinate from its end" (sample: Sample) {
  layout = sample.layout()
  for axis, size in layout.shape() {
    flipped = layout.flipped(axis)
    for point in coordinates_of(layout.shape()) {
      var opposite = copy point
      opposite[axis] = size - 1 - point[axis]
      expect flipped.at(opposite) == layout.at(point)
    }

    expect flipped.flipped(axis) == layout
  }
}

test "transposing and permuting reorder the coordinates" (sample: Sample, keys: [u8; 8]) {
  layout = sample.layout()
  order = List.filled_by(layout.rank(), axis => axis).sorted_by(axis => keys[axis])
  permuted = layout.permuted(order)
  expect permuted.shape() == order.map(axis => layout.shape()[axis])
  for point in coordinates_of(layout.shape()) {
    expect permuted.at(order.map(axis => point[axis])) == layout.at(point)
    expect layout.transposed().at(point.reversed()) == layout.at(point)
  }
}

test "a view that makes no sense is refused" {
  matrix = row_major([4, 6])
  expect matrix.slice(2, 0, 1) fails :no_such_axis(2, 2)
  expect matrix.slice(0, 3, 2) fails :bad_range(3, 2, 4)
  expect matrix.slice(0, 0, 5) fails :bad_range(0, 5, 4)
  expect matrix.slice(0, 0, 4, 0) fails :not_positive(0)
  expect matrix.select(0, 4) fails :out_of_range(4, 4)
  expect matrix.flipped(-1) fails :no_such_axis(-1, 2)
  expect matrix.permuted([0]) fails :wrong_rank(2, 1)
  expect matrix.permuted([1, 1]) fails :repeated_axis(1)
  expect matrix.permuted([0, 2]) fails :no_such_axis(2, 2)
  expect matrix.flipped(1).starting_at(4) fails :negative_offset(-1)
}

test "extreme numbers don't overflow" {
  most = Int.max_value()
  expect listed(Layout([3], [1000]).slice(0, 1, 3, most)) == [1000]
  expect row_major([most]).slice(0, most, most).size == 0
  expect row_major([most]).slice(0, 0, most, most - 1).storage_size == most
  expect listed(Layout([1], [Int.min_value()]).flipped(0)) == [0]
}

fn offsets_where(layout: Layout, axis: Int, is_kept: fn(Int) -> Bool) -> List<Int> {
  coordinates_of(layout.shape())
    .filter(point => is_kept(point[axis]))
    .map(point => layout.at(point))
}
