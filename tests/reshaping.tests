import layouts { Layout, parse, row_major }
import ./model { Sample, coordinates_of, counting, divisors, listed }

fn reshaped(text: Str, shape: [Int]) -> Text {
  match parse(text).reshape(shape) {
    :free(view) => "{view}"
    :needs_copy(packed, runs) => "{runs.count()} runs to {packed}"
  }
}

test reshaped {
  "(4,6):(6,1)", [2, 12]        => "(2,12):(12,1)"
  "(4,6):(8,1)+2", [2, 2, 3, 2] => "(2,2,3,2):(16,8,2,1)+2"
  "(4,6):(8,1)+2", [24]         => "4 runs to 24:1"
  "(2,3):(1,2)", [3, 2]         => "6 runs to (3,2):(2,1)"
  "(2,3):(-3,-1)+5", [3, 1, 2]  => "(3,1,2):(-2,0,-1)+5"
  "(2,3):(0,0)", [6]            => "6:0"
  "(1,1):(4,9)+3", []           => "():()+3"
  "(0,3):(1,7)", [5, 0]         => "(5,0):(0,0)"
  "0:1+4", [0, 2]               => "(0,2):(0,0)+4"
}

test "a shape of another size is refused" {
  expect row_major([4, 6]).reshape([5, 5]) fails :different_size(24, 25)
  expect row_major([4, 6]).reshape([-4, -6]) fails :negative_size(-4)
  expect row_major([4, 6]).reshape([1 << 32, 1 << 32]) fails :too_large
}

test "a reshape is free just if some strides reach every element" (sample: Sample) {
  for layout in [sample.layout(), sample.shuffled()] {
    if layout.size > 0 { check_reshapes(layout) }
  }
}

test "the same holds for every small layout of three leaves" {
  for point in coordinates_of([3, 3, 3, 9, 6, 3]) {
    sizes = point[..3].map(n => n + 1)
    check_reshapes(Layout(sizes, [point[3] - 2, point[4] - 2, point[5] - 1], 10))
  }
}

// Tries every shape of three axes.
fn check_reshapes(layout: Layout) {
  offsets = listed(layout)
  for rows in divisors(layout.size) {
    for columns in divisors(layout.size / rows) {
      shape = [rows, columns, layout.size / rows / columns]
      match layout.reshape(shape) {
        :free(view) => expect view.shape() == shape and listed(view) == offsets
        :needs_copy(packed, runs) => {
          expect not has_strides(offsets, shape)
          expect packed.shape() == shape and listed(packed) == counting(layout.size)
          expect runs.list() == layout.runs().list()
        }
      }
    }
  }
}

// The first step along each axis decides its stride, so there's only one choice to try.
fn has_strides(offsets: [Int], shape: [Int; 3]) -> Bool {
  [_, columns, depth] = shape
  for index, offset in offsets {
    var expected = offsets[0]
    for (steps, first_step) in [
      (index / depth / columns, columns * depth),
      (index / depth % columns, depth),
      (index % depth, 1),
    ] {
      if steps > 0 { expected += steps * (offsets[first_step] - offsets[0]) }
    }

    if offset != expected { return false }
  }

  true
}
