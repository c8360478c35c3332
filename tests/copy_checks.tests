import layouts { Layout, parse }
import ./model { Sample, counting, expect_found, listed }

fn is_safe(text: Str) -> Bool { parse(text).is_safe_to_write() }

test is_safe {
  "((2,2),(2,2)):((8,2),(4,1))" => true
  "(1,3):(0,-1)+2"              => true
  "(0,3):(0,0)"                 => true
  "():()"                       => true
  "(2,3):(0,1)"                 => false
  "(2,3):(2,1)"                 => false
  "(3,2):(2,3)"                 => false
}

test "a layout is safe to write to just if each stride steps past the others" (sample: Sample) {
  for layout in [sample.layout(), sample.shuffled()] {
    is_safe = layout.is_safe_to_write()
    expect is_safe == (layout.size == 0 or steps_past_smaller_strides(layout))
    if is_safe {
      expect Set.of(listed(layout)).size == layout.size
      expect_found(layout)
    } else {
      expect layout.index_of(0) fails :tangled
    }
  }
}

fn steps_past_smaller_strides(layout: Layout) -> Bool {
  leaves = layout.leaves.filter(leaf => leaf.size > 1)
  counting(leaves.size).all(at => {
    stride = leaves[at].stride.abs()
    smaller = counting(leaves.size).filter(n => n != at and leaves[n].stride.abs() <= stride)
    stride > smaller.sum(n => (leaves[n].size - 1) * leaves[n].stride.abs())
  })
}
