import layouts { Layout, parse, row_major }
import ./model { Sample, listed }

fn merged(text: Str) -> Text { "{parse(text).merged()}" }

test merged {
  "(2,3,4):(12,4,1)"    => "24:1"
  "((6,1),2):((2,6),1)" => "12:1"
  "(2,3):(1,2)"         => "(2,3):(1,2)"
  "(2,3):(-3,-1)+5"     => "6:-1+5"
  "(2,3,4):(0,0,1)"     => "(6,4):(0,1)"
  "(1,1):(5,7)+2"       => "():()+2"
  "(2,0,3):(1,5,7)"     => "0:0"
}

test "merging within axes keeps the shape" {
  layout = parse("((2,3),(1,1),(2,2)):((12,4),(9,9),(1,2))")
  expect layout.merged_within_axes() == parse("(6,1,(2,2)):(4,0,(1,2))")
}

test "merging changes no offset" (sample: Sample) {
  layout = sample.layout()
  expect listed(layout.merged()) == listed(layout)
  expect listed(layout.merged_within_axes()) == listed(layout)
  expect layout.merged_within_axes().shape() == layout.shape()
}

test "merging undoes any split of a leaf" (sample: Sample) {
  whole = sample.layout().flattened()
  if whole.size == 0 { return }

  var sizes = List<Int>(), strides = List<Int>()
  for leaf in whole.leaves {
    sizes.extend(if leaf.size == 4 { [2, 2] } else { [1, leaf.size] })
    strides.extend([2 * leaf.stride, leaf.stride])
  }

  expect Layout(sizes, strides, whole.start).merged() == whole.merged()
}

test "a layout is contiguous if its offsets count up by one" (sample: Sample) {
  layout = sample.layout()
  counted = List.filled_by(layout.size, index => layout.start + index)
  expect layout.is_contiguous() == (listed(layout) == counted)
}

expect row_major([2, 1, 3]).is_contiguous()

test "a leaf whose next step would overflow is left alone" {
  layout = Layout([2, 2], [1, 1 << 62])
  expect layout.merged() == layout
}

test "each axis is merged as far as it would be alone" (sample: Sample) {
  layout = sample.layout()
  for axis in 0..layout.rank() {
    alone = layout.axis(axis).merged()
    within = layout.merged_within_axes().axis(axis)
    expect within == if alone.rank() == 0 { Layout([1], [0], layout.start) } else { alone }
  }
}
