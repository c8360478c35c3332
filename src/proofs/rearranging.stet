// What becomes of an element when axes are removed, replaced or reordered. This is all proof code.
part of layouts

// Whether `point` is an element of this layout, at the offset of the element `source` of another.
pub spec fn Layout.shows(self, point: [Int], other: Layout, source: [Int]) -> Bool {
  @has_point(point) and other.has_point(source) and @position_at(point) == other.position_at(source)
}

// Any one axis can be taken out of the sum.
proof fn without_axis(axes: [Axis], point: [Int], at: Int) {
  require point.size == axes.size, 0 <= at < axes.size
  claim displacement(axes, point)
    == displacement(axes.without(at), point.without(at)) + travel(axes[at].leaves, point[at])

  last = axes.size - 1
  if at < last { without_axis(axes[..last], point[..last], at) }
}

proof fn room_without_axis(axes: [Axis], at: Int) {
  require 0 <= at < axes.size
  claim ranges.is_made_of(leaves_of(axes), leaves_of(axes.without(at)), axes[at].leaves)

  slow = leaves_of(axes[..at])
  fast = leaves_of(axes[at + 1..])
  prove leaves_of(axes) == slow + axes[at].leaves + fast
  ranges.of_joined(slow, axes[at].leaves)
  ranges.of_joined(slow + axes[at].leaves, fast)
  ranges.of_joined(slow, fast)
}

// A layout still fits when one of its axes is replaced by one that needs no more room.
proof fn replacement_fits(whole: Layout, axes: [Axis], at: Int, start: Int) {
  require 0 <= at < axes.size, axes.size == whole.outlines.size
  require axes == whole.parts().with_item_at(at, axes[at])
  require is_within(start - whole.start, axes[at].leaves, whole.parts()[at].leaves)
  claim fits(start, leaves_of(axes))

  room_without_axis(axes, at)
  room_without_axis(whole.parts(), at)
}

// If one axis is replaced by a view of itself, the whole layout is a view of what it was.
proof fn replaced_axis(view: Layout, whole: Layout, at: Int, point: [Int], coordinate: Int) {
  require view.has_point(point), 0 <= at < point.size, whole.outlines.size == point.size
  require view.parts() == whole.parts().with_item_at(at, view.parts()[at])
  require 0 <= coordinate < whole.dimensions()[at]
  require view.start + travel(view.parts()[at].leaves, point[at])
    == whole.start + travel(whole.parts()[at].leaves, coordinate)
  claim view.shows(point, whole, point.with_item_at(at, coordinate))

  source = point.with_item_at(at, coordinate)
  without_axis(view.parts(), point, at)
  without_axis(whole.parts(), source, at)
  prove view.parts().without(at) == whole.parts().without(at)
  prove source.without(at) == point.without(at)
}

// A leaf that runs the other way, from where this one ends.
spec fn is_mirror(mirror: Leaf, leaf: Leaf) -> Bool {
  mirror.size == leaf.size and (leaf.size <= 1 or mirror.stride == -leaf.stride)
}

spec fn mirrors(mirror: [Leaf], leaves: [Leaf]) -> Bool {
  mirror.size == leaves.size and every at in 0..leaves.size { is_mirror(mirror[at], leaves[at]) }
}

proof fn mirror_is_within(mirror: [Leaf], leaves: [Leaf]) {
  require mirrors(mirror, leaves)
  claim is_within(lowest(leaves) + highest(leaves), mirror, leaves)

  if leaves.size > 0 {
    mirror_is_within(mirror[..leaves.size - 1], leaves[..leaves.size - 1])
  }
}

// Mirroring every leaf counts the elements from the end.
proof fn mirror_counts_back(mirror: [Leaf], leaves: [Leaf], index: Int) {
  require mirrors(mirror, leaves), 0 <= index < elements(leaves)
  claim lowest(leaves) + highest(leaves) + travel(mirror, index)
    == travel(leaves, elements(leaves) - 1 - index)

  if leaves.last() is some(last) {
    rest = leaves[..leaves.size - 1]
    mirror_counts_back(mirror[..rest.size], rest, index / last.size)
    lemmas.takes_apart(
      elements(rest) - 1 - index / last.size,
      last.size,
      last.size - 1 - index % last.size,
    )
  }
}

// Whether these are axes of a layout of this rank, with none listed twice.
pub spec fn are_different_axes(order: [Int], rank: Int) -> Bool {
  every at in 0..order.size {
    0 <= order[at] < rank and every earlier in 0..at { order[earlier] != order[at] }
  }
}

spec fn picked<T: Exact>(items: [T], order: [Int]) -> [T] {
  require every at in order { 0 <= at < items.size }

  order.map(at => items[at])
}

// The distances along the axes add up to the same in any order.
proof fn order_is_ignored(axes: [Axis], point: [Int], order: [Int]) {
  require point.size == axes.size, are_different_axes(order, axes.size), order.size >= axes.size
  claim order.size == axes.size
  claim displacement(picked(axes, order), picked(point, order)) == displacement(axes, point)
  decreases axes.size

  if axes.size > 0 {
    last = axes.size - 1
    if order.find(last) is some(at) {
      order_is_ignored(axes[..last], point[..last], order.without(at))
      without_axis(picked(axes, order), picked(point, order), at)
      prove picked(axes, order).without(at) == picked(axes[..last], order.without(at))
    } else {
      order_is_ignored(axes[..last], point[..last], order)
    }
  }
}

// Axes need no more room in one order than in another.
proof fn reordered_are_within(axes: [Axis], order: [Int]) {
  require are_different_axes(order, axes.size)
  claim is_within(0, leaves_of(picked(axes, order)), leaves_of(axes))
  decreases axes.size

  if axes.size > 0 {
    last = axes.size - 1
    room_without_axis(axes, last)
    if order.find(last) is some(at) {
      reordered_are_within(axes[..last], order.without(at))
      room_without_axis(picked(axes, order), at)
      prove picked(axes, order).without(at) == picked(axes[..last], order.without(at))
    } else {
      reordered_are_within(axes[..last], order)
      prove picked(axes, order) == picked(axes[..last], order)
    }
  }
}

proof fn reordered_axes(view: Layout, whole: Layout, order: [Int], point: [Int]) {
  require whole.has_point(point), order.size == point.size, are_different_axes(order, point.size)
  require view.start == whole.start, view.parts() == picked(whole.parts(), order)
  claim view.shows(picked(point, order), whole, point)

  order_is_ignored(whole.parts(), point, order)
}
