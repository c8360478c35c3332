// Views of some or all of a layout's elements, one axis at a time.
part of layouts

// Keeps every `step`th coordinate in `from..to` along one axis. On a nested axis it's refused if
// the range cuts across the members unevenly.
pub fn Layout.slice(self, axis: Int, from: Int, to: Int, step: Int = 1) -> Layout fails Problem {
  claim if succeeds { 0 <= axis < @dimensions().size and step >= 1 }
  claim if succeeds { 0 <= from <= to <= @dimensions()[axis] }
  claim if succeeds {
    result.dimensions() == @dimensions().with_item_at(axis, (to - from + step - 1) / step)
  }

  claim if succeeds {
    every point: [Int] {
      if result.has_point(point) {
        result.shows(point, self, point.with_item_at(axis, from + point[axis] * step))
      }
    }
  }

  line = @axis(axis)
  check_range(from, to, line.size)
  if step < 1 { fail :not_positive(step) }

  kept = Layout([(to - from).ceil_div(step)], [step], if from < to { from } else { 0 })
  sliced = line.compose(kept)
  var axes = @axes()
  axes[axis] = sliced.as_axis()
  prove kept.leaves.size == 1 and kept.leaves[0].stride == step
  prove kept.size == (to - from + step - 1) / step
  prove capacity(kept.leaves) <= capacity(line.leaves)
  proof replacement_fits(self, axes, axis, sliced.start)
  view = rearranged(sliced.start, axes)
  prove every point: [Int] {
    if view.has_point(point) {
      view.shows(point, self, point.with_item_at(axis, from + point[axis] * step))
    }
  } by {
    prove 0 <= point[axis] < kept.size
    prove kept.position(point[axis]) == from + point[axis] * step
    replaced_axis(view, self, axis, point, from + point[axis] * step)
  }

  view
}

// Fixes one axis at a coordinate, which leaves a layout with one axis fewer.
pub fn Layout.select(self, axis: Int, coordinate: Int) -> Layout fails Problem {
  claim succeeds == (0 <= axis < @dimensions().size and 0 <= coordinate < @dimensions()[axis])
  claim if succeeds { result.dimensions() == @dimensions().without(axis) }
  claim if succeeds {
    every point: [Int] {
      if @has_point(point) and point[axis] == coordinate {
        result.shows(point.without(axis), self, point)
      }
    }
  }

  start = @axis(axis).offset(coordinate)
  var axes = @axes()
  _ = axes.remove(axis)
  prove axes == @parts().without(axis)
  proof room_without_axis(@parts(), axis)
  proof ranges.travel_is_in_range(@parts()[axis].leaves, coordinate)
  view = rearranged(start, axes)
  prove view.parts() == @parts().without(axis) and view.dimensions() == @dimensions().without(axis)
  prove every point: [Int] {
    if @has_point(point) and point[axis] == coordinate {
      view.shows(point.without(axis), self, point)
    }
  } by {
    without_axis(@parts(), point, axis)
  }

  view
}

// Runs one axis backward.
pub fn Layout.flipped(self, axis: Int) -> Layout fails Problem {
  claim succeeds == (0 <= axis < @dimensions().size)
  claim if succeeds { result.dimensions() == @dimensions() }
  claim if succeeds {
    every point: [Int] {
      if result.has_point(point) {
        result.shows(point, self, point.with_item_at(axis, @dimensions()[axis] - 1 - point[axis]))
      }
    }
  }

  check_axis(axis, @rank())

  var axes = @axes()
  start = axes[axis].flip(@start)
  proof mirror_is_within(axes[axis].leaves, @parts()[axis].leaves)
  proof replacement_fits(self, axes, axis, start)
  view = rearranged(start, axes)
  proof lemmas.same_sizes_same_elements(axes[axis].leaves, @parts()[axis].leaves)
  prove view.dimensions() == @dimensions()
  prove every point: [Int] {
    if view.has_point(point) {
      view.shows(point, self, point.with_item_at(axis, @dimensions()[axis] - 1 - point[axis]))
    }
  } by {
    mirror_counts_back(axes[axis].leaves, @parts()[axis].leaves, point[axis])
    replaced_axis(view, self, axis, point, @dimensions()[axis] - 1 - point[axis])
  }

  view
}

// Turns each leaf around, and returns the offset at which the axis used to end.
fn Axis.flip(edit self, start: Int) -> Int {
  proved require fits(start, @leaves)
  claim mirrors(@leaves, old @leaves)
  claim result == start + lowest(old @leaves) + highest(old @leaves)

  var end = start
  spec before = @leaves
  for at in 0..@leaves.size {
    invariant @leaves.size == before.size and @leaves[at..] == before[at..]

    // The leaves before `at` have been turned.
    invariant mirrors(@leaves[..at], before[..at])
    invariant end == start + lowest(before[..at]) + highest(before[..at])

    edit leaf = @leaves[at]
    if leaf.size > 1 {
      end += (leaf.size - 1) * leaf.stride
      leaf.stride = -leaf.stride
    }
  }

  end
}

// Reverses the order of the top-level axes, which for a matrix swaps its rows and columns.
pub fn Layout.transposed(self) -> Layout {
  claim result.dimensions() == @dimensions().reversed()
  claim every point: [Int] {
    if @has_point(point) { result.shows(point.reversed(), self, point) }
  }

  spec order = range_list(0, @outlines.size).reversed()
  prove @parts().reversed() == picked(@parts(), order)
  proof reordered_are_within(@parts(), order)
  view = rearranged(@start, @axes().reversed())
  prove every point: [Int] {
    if @has_point(point) { view.shows(point.reversed(), self, point) }
  } by {
    reordered_axes(view, self, order, point)
    prove point.reversed() == picked(point, order)
  }

  view
}

// Reorders the top-level axes, so that the result's axis `n` is this one's axis `order[n]`.
pub fn Layout.permuted(self, order: [Int]) -> Layout fails Problem {
  claim succeeds == (order.size == @dimensions().size and are_different_axes(order, order.size))
  claim if succeeds { result.dimensions() == picked(@dimensions(), order) }
  claim if succeeds {
    every point: [Int] {
      if @has_point(point) { result.shows(picked(point, order), self, point) }
    }
  }

  check_rank(order.size, @rank())
  check_order(order)

  axes = @axes()
  proof reordered_are_within(@parts(), order)
  prove order.map(axis => axes[axis]) == picked(@parts(), order)
  view = rearranged(@start, order.map(axis => axes[axis]))
  prove every point: [Int] {
    if @has_point(point) { view.shows(picked(point, order), self, point) }
  } by {
    reordered_axes(view, self, order, point)
  }

  view
}

// Refuses a list unless it has each number below its size once.
fn check_order(order: [Int]) fails Problem {
  claim succeeds == are_different_axes(order, order.size)

  var seen = Set<Int>()
  for at, axis in order {
    invariant are_different_axes(order[..at], order.size)
    invariant every other: Int { seen.has(other) == order[..at].has(other) }

    check_axis(axis, order.size)

    // An axis that has been seen is one of the earlier ones.
    prove seen.has(axis) == any earlier in 0..at { order[earlier] == axis }
    if seen.has(axis) { fail :repeated_axis(axis) }
    seen.add(axis)
  }
}

// The same layout, moved so that its first element is at `start`.
pub fn Layout.starting_at(self, start: Int) -> Layout fails Problem {
  claim succeeds == fits(start, @leaves)
  claim if succeeds { result.start == start and result.leaves == @leaves }
  claim if succeeds { result.dimensions() == @dimensions() }

  checked(start, @leaves, @outlines)
}
