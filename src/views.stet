// Views of some or all of a layout's elements, one axis at a time.
part of layouts

// Keeps every `step`th coordinate in `from..to` along one axis. On a nested axis it's refused if
// the range cuts across the members unevenly.
pub fn Layout.slice(self, axis: Int, from: Int, to: Int, step: Int = 1) -> Layout fails Problem {
  line = @axis(axis)
  check_range(from, to, line.size)
  if step < 1 { fail :not_positive(step) }

  kept = Layout([(to - from).ceil_div(step)], [step], if from < to { from } else { 0 })
  sliced = line.compose(kept)
  var axes = @axes()
  axes[axis] = sliced.as_axis()
  rearranged(sliced.start, axes)
}

// Fixes one axis at a coordinate, which leaves a layout with one axis fewer.
pub fn Layout.select(self, axis: Int, coordinate: Int) -> Layout fails Problem {
  start = @axis(axis).offset(coordinate)
  var axes = @axes()
  _ = axes.remove(axis)
  rearranged(start, axes)
}

// Runs one axis backward.
pub fn Layout.flipped(self, axis: Int) -> Layout fails Problem {
  check_axis(axis, @rank())

  var axes = @axes(), start = @start
  for edit leaf in axes[axis].leaves {
    if leaf.size > 1 {
      start += (leaf.size - 1) * leaf.stride
      leaf.stride = -leaf.stride
    }
  }

  rearranged(start, axes)
}

// Reverses the order of the top-level axes, which for a matrix swaps its rows and columns.
pub fn Layout.transposed(self) -> Layout { rearranged(@start, @axes().reversed()) }

// Reorders the top-level axes, so that the result's axis `n` is this one's axis `order[n]`.
pub fn Layout.permuted(self, order: [Int]) -> Layout fails Problem {
  check_rank(order.size, @rank())

  var seen = Set<Int>()
  for axis in order {
    check_axis(axis, @rank())
    if seen.has(axis) { fail :repeated_axis(axis) }
    seen.add(axis)
  }

  axes = @axes()
  rearranged(@start, order.map(axis => axes[axis]))
}

// The same layout, moved so that its first element is at `start`.
pub fn Layout.starting_at(self, start: Int) -> Layout fails Problem {
  checked(start, @leaves, @outlines)
}
