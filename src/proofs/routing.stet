// Why a route has each element of its box once. This is all proof code.
part of layouts

spec fn Track.size(self) -> Int { elements(@leaves) }

spec fn Track.at(self, count: Int) -> Int { @start + travel(@leaves, count) }

spec fn Track.is_sound(self) -> Bool {
  fits(@start, @leaves) and @size() > 0 and every leaf in @leaves { leaf.size >= 2 }
}

spec fn Track.rises(self) -> Bool { climbs(@leaves) }

spec fn climbs(leaves: [Leaf]) -> Bool {
  slowest = leaves.first() else return true
  slowest.stride > highest(leaves[1..]) and climbs(leaves[1..])
}

// Where the element that's copied after `count` others comes from, and where it goes.
spec fn Route.from(self, count: Int) -> Int { @source.at(count) }

spec fn Route.to(self, count: Int) -> Int { @destination.at(count) }

spec fn Route.total(self) -> Int { @destination.size() }

// Whether a route has each element of this box and no others, in any order.
spec fn Route.covers(self, source: Layout, destination: Layout, box: CopyBox) -> Bool {
  tracks_cover(@source, @destination, source, destination, box)
}

// The same of two tracks, before they're known to make a route.
spec fn tracks_cover(
  from: Track,
  to: Track,
  source: Layout,
  destination: Layout,
  box: CopyBox,
) -> Bool {
  covers_box(to.size(), count => from.at(count), count => to.at(count), source, destination, box)
}

spec fn Route.has_line(self, line: Line) -> Bool {
  from = @source.leaves.last() else return false
  to = @destination.leaves.last() else return false
  line.size == to.size and line.from == from.stride and line.to == to.stride
}

// Whether these moves go along the slowest `rank` axes.
spec fn Route.has_moves_along(self, rank: Int, moves: Moves) -> Bool {
  0 <= rank <= @destination.leaves.size
    and moves.total() == elements(@destination.leaves[..rank])
    and every index in 0..moves.total() {
      moves.from(index) == @source.start + travel(@source.leaves[..rank], index)
        and moves.to(index) == @destination.start + travel(@destination.leaves[..rank], index)
    }
}

// Whether these are the axes of a size above 1, each listed once.
spec fn are_long_axes(order: [Int], shape: [Int]) -> Bool {
  are_different_axes(order, shape.size)
    and (every axis in order { shape[axis] > 1 })
    and every axis in 0..shape.size { shape[axis] <= 1 or order.has(axis) }
}

spec fn Layout.has_leaves_for_axes(self) -> Bool {
  every outline in @outlines { outline.leaf_count == 1 }
}

spec fn strides_of(leaves: [Leaf]) -> [Int] { leaves.map(leaf => leaf.stride) }

// The coordinates of the element that's copied first.
spec fn entry_of(corner: [Int], shape: [Int], guide: [Leaf]) -> [Int] {
  require corner.size == guide.size, shape.size == guide.size

  range_list(0, guide.size)
    .map(axis => corner[axis] + if guide[axis].stride < 0 { shape[axis] - 1 } else { 0 })
}

// How many steps along each axis the element at an index of a box is from that one.
spec fn steps_to(index: Int, shape: [Int], guide: [Leaf]) -> [Int] {
  require shape.size == guide.size

  point = point_in(shape.map(_ => 0), shape, index)
  range_list(0, guide.size)
    .map(axis => if guide[axis].stride < 0 { shape[axis] - 1 - point[axis] } else { point[axis] })
}

// How far each of those steps goes.
spec fn flipped_strides(leaves: [Leaf], guide: [Leaf]) -> [Int] {
  require leaves.size == guide.size

  range_list(0, guide.size)
    .map(axis => if guide[axis].stride < 0 { -leaves[axis].stride } else { leaves[axis].stride })
}

// How many elements are copied before the one at an index of the box.
spec fn turn_of(index: Int, shape: [Int], order: [Int], guide: [Leaf]) -> Int {
  require shape.size == guide.size, are_long_axes(order, shape)

  index_at(picked(steps_to(index, shape, guide), order), picked(shape, order))
}

// Whether a track has this box's long axes in this order, flipped where `guide` runs backward.
spec fn Track.traces(
  self,
  layout: Layout,
  corner: [Int],
  shape: [Int],
  order: [Int],
  guide: [Leaf],
) -> Bool {
  layout.has_leaves_for_axes()
    and layout.has_box(corner, shape)
    and layout.leaves.size == shape.size
    and guide.size == shape.size
    and (every size in shape { size > 0 })
    and are_long_axes(order, shape)
    and @start == layout.start + dot(entry_of(corner, shape, guide), strides_of(layout.leaves))
    and has_sizes(@leaves, picked(shape, order))
    and strides_of(@leaves) == picked(flipped_strides(layout.leaves, guide), order)
}

proof fn tracks_cover_the_box(
  from: Track,
  to: Track,
  source: Layout,
  destination: Layout,
  box: CopyBox,
  order: [Int],
) {
  spec guide = destination.leaves

  require from.traces(source, box.from, box.shape, order, guide)
  require to.traces(destination, box.to, box.shape, order, guide), destination.never_overlaps()

  claim tracks_cover(from, to, source, destination, box) and flat.same_sizes(from.leaves, to.leaves)
  claim from.is_sound() and to.is_sound()

  total = product(box.shape)
  track_has_the_size(from, source, box.from, box.shape, order, guide)
  track_has_the_size(to, destination, box.to, box.shape, order, guide)
  turns = range_list(0, total).map(index => turn_of(index, box.shape, order, guide))
  prove every index in 0..total {
    0 <= turns[index] < total
      and from.at(turns[index]) == source.position_in(box.from, box.shape, index)
      and to.at(turns[index]) == destination.position_in(box.to, box.shape, index)
  } by {
    element_has_its_turn(from, source, box.from, box.shape, order, guide, index)
    element_has_its_turn(to, destination, box.to, box.shape, order, guide, index)
  }

  turns_cover_the_box(from, to, source, destination, box, turns)
  box_is_in_storage(destination, box.to, box.shape)
  track_fits(from, source.storage_size)
  track_fits(to, destination.storage_size)
}

// No two elements share a turn, since they go to different offsets. So no turn is left over.
proof fn turns_cover_the_box(
  from: Track,
  to: Track,
  source: Layout,
  destination: Layout,
  box: CopyBox,
  turns: [Int],
) {
  require source.has_box(box.from, box.shape), destination.has_box(box.to, box.shape)
  require destination.never_overlaps(), turns.size == product(box.shape), turns.size == to.size()
  require to.size() <= Int.max_value()
  require every index in 0..turns.size {
    0 <= turns[index] < turns.size
      and from.at(turns[index]) == source.position_in(box.from, box.shape, index)
      and to.at(turns[index]) == destination.position_in(box.to, box.shape, index)
  }

  claim tracks_cover(from, to, source, destination, box)

  box_never_overlaps(destination, box.to, box.shape)
  pigeonhole_in_range(turns, turn => turn, 0, turns.size)
}

proof fn track_fits(track: Track, storage_size: Int) {
  require 0 < track.size() <= Int.max_value(), storage_size <= Int.max_value()
  require every count in 0..track.size() { 0 <= track.at(count) < storage_size }
  claim fits(track.start, track.leaves)

  ranges.ends_are_reached(track.leaves)
}

proof fn track_has_the_size(
  track: Track,
  layout: Layout,
  corner: [Int],
  shape: [Int],
  order: [Int],
  guide: [Leaf],
) {
  require track.traces(layout, corner, shape, order, guide)
  claim track.size() == product(shape) and 0 < track.size() <= layout.size
  claim every leaf in track.leaves { leaf.size >= 2 }

  zeros = shape.map(_ => 0)
  short_axes_add_nothing(order, shape, zeros, zeros)
  leaves_count_up(track.leaves, picked(shape, order), picked(zeros, order))
  box_is_no_larger(corner, shape, layout.dimensions())
}

proof fn box_is_no_larger(corner: [Int], shape: [Int], sizes: [Int]) {
  require box_is_inside(corner, shape, sizes)
  claim 0 <= product(shape) <= product(sizes)

  last = shape.size - 1
  if last >= 0 {
    box_is_no_larger(corner[..last], shape[..last], sizes[..last])
  }
}

proof fn element_has_its_turn(
  track: Track,
  layout: Layout,
  corner: [Int],
  shape: [Int],
  order: [Int],
  guide: [Leaf],
  index: Int,
) {
  require track.traces(layout, corner, shape, order, guide), 0 <= index < product(shape)

  spec turn = turn_of(index, shape, order, guide)

  claim 0 <= turn < track.size() and track.at(turn) == layout.position_in(corner, shape, index)

  steps = steps_to(index, shape, guide)
  strides = flipped_strides(layout.leaves, guide)
  point = point_in(corner, shape, index)
  steps_lead_to_the_element(layout.leaves, corner, shape, guide, index)
  short_axes_add_nothing(order, shape, steps, strides)
  leaves_count_up(track.leaves, picked(shape, order), picked(steps, order))
  unnested_box(layout, corner, shape, index)
}

proof fn unnested_box(layout: Layout, corner: [Int], shape: [Int], index: Int) {
  require layout.has_leaves_for_axes()
  require layout.has_box(corner, shape), layout.leaves.size == shape.size
  require 0 <= index < product(shape)

  spec point = point_in(corner, shape, index)

  claim layout.position_in(corner, shape, index)
    == layout.start + dot(point, strides_of(layout.leaves))

  of_unnested(layout)
  box_has_no_other_point(corner, shape, index)
  axes_add_up(layout.parts(), point)
  leaves_multiply(layout.parts(), layout.leaves, point)
}

proof fn steps_lead_to_the_element(
  leaves: [Leaf],
  corner: [Int],
  shape: [Int],
  guide: [Leaf],
  index: Int,
) {
  require leaves.size == guide.size, corner.size == guide.size, shape.size == guide.size
  require 0 <= index < product(shape), every size in shape { size > 0 }

  spec point = point_in(corner, shape, index)
  spec entry = entry_of(corner, shape, guide)
  spec steps = steps_to(index, shape, guide)

  claim is_inside(steps, shape)
  claim dot(point, strides_of(leaves))
    == dot(entry, strides_of(leaves)) + dot(steps, flipped_strides(leaves, guide))

  zeros = shape.map(_ => 0)
  box_has_no_other_point(zeros, shape, index)
  corner_is_added(corner, zeros, shape, index)
  dots_add_up(point, entry, strides_of(leaves), steps, flipped_strides(leaves, guide))
}

proof fn corner_is_added(corner: [Int], zeros: [Int], shape: [Int], index: Int) {
  require corner.size == shape.size, zeros.size == shape.size, every zero in zeros { zero == 0 }
  claim every axis in 0..shape.size {
    point_in(corner, shape, index)[axis] == corner[axis] + point_in(zeros, shape, index)[axis]
  }

  last = shape.size - 1
  if last >= 0 {
    corner_is_added(corner[..last], zeros[..last], shape[..last], index / max(shape[last], 1))
  }
}

// Stepping back by a stride is the same as stepping on by its opposite.
proof fn dots_add_up(point: [Int], entry: [Int], strides: [Int], steps: [Int], flipped: [Int]) {
  require entry.size == point.size, strides.size == point.size
  require steps.size == point.size, flipped.size == point.size
  require every axis in 0..point.size {
    (point[axis] == entry[axis] + steps[axis] and flipped[axis] == strides[axis])
      or (point[axis] == entry[axis] - steps[axis] and flipped[axis] == -strides[axis])
  }

  claim dot(point, strides) == dot(entry, strides) + dot(steps, flipped)

  last = point.size - 1
  if last >= 0 {
    dots_add_up(point[..last], entry[..last], strides[..last], steps[..last], flipped[..last])
  }
}

// The axes of size 1 can be left out, and the others taken in any order.
proof fn short_axes_add_nothing(order: [Int], shape: [Int], steps: [Int], strides: [Int]) {
  require are_long_axes(order, shape), is_inside(steps, shape), strides.size == shape.size
  claim product(picked(shape, order)) == product(shape)
  claim dot(picked(steps, order), picked(strides, order)) == dot(steps, strides)
  decreases shape.size

  last = shape.size - 1
  if last >= 0 {
    if order.find(last) is some(at) {
      rest = order.without(at)
      short_axes_add_nothing(rest, shape[..last], steps[..last], strides[..last])
      without_term(picked(shape, order), picked(steps, order), picked(strides, order), at)
      prove picked(shape, order).without(at) == picked(shape[..last], rest)
      prove picked(steps, order).without(at) == picked(steps[..last], rest)
      prove picked(strides, order).without(at) == picked(strides[..last], rest)
    } else {
      prove shape[last] == 1 and steps[last] == 0
      short_axes_add_nothing(order, shape[..last], steps[..last], strides[..last])
      prove picked(shape, order) == picked(shape[..last], order)
      prove picked(steps, order) == picked(steps[..last], order)
      prove picked(strides, order) == picked(strides[..last], order)
    }
  }
}

proof fn without_term(shape: [Int], steps: [Int], strides: [Int], at: Int) {
  require steps.size == shape.size, strides.size == shape.size, 0 <= at < shape.size
  claim product(shape) == product(shape.without(at)) * shape[at]
  claim dot(steps, strides) == dot(steps.without(at), strides.without(at)) + steps[at] * strides[at]

  last = shape.size - 1
  if at < last {
    without_term(shape[..last], steps[..last], strides[..last], at)
  }
}

// An index into some leaves is a number whose digits are the steps along each.
proof fn leaves_count_up(leaves: [Leaf], sizes: [Int], steps: [Int]) {
  require has_sizes(leaves, sizes), is_inside(steps, sizes)
  claim 0 <= index_at(steps, sizes) < elements(leaves) and elements(leaves) == product(sizes)
  claim travel(leaves, index_at(steps, sizes)) == dot(steps, strides_of(leaves))

  last = leaves.size - 1
  if last >= 0 {
    leaves_count_up(leaves[..last], sizes[..last], steps[..last])
    prove strides_of(leaves)[..last] == strides_of(leaves[..last])
  }
}

// Each element goes to a higher offset than the ones before it.
proof fn route_rises(route: Route) {
  claim every later in 0..route.total() {
    every earlier in 0..later { route.to(earlier) < route.to(later) }
  }

  prove every later in 0..route.total() {
    every earlier in 0..later { route.to(earlier) < route.to(later) }
  } by {
    climbing_leaves_rise(route.destination.leaves, earlier, later)
  }
}

proof fn climbing_leaves_rise(leaves: [Leaf], a: Int, b: Int) {
  require climbs(leaves), 0 <= a <= b < elements(leaves)
  claim 0 <= travel(leaves, a) and (a == b or travel(leaves, a) < travel(leaves, b))
  decreases leaves.size

  if leaves.first() is some(slowest) {
    fast = leaves[1..]
    prove [slowest] + fast == leaves
    lemmas.elements_of_joined([slowest], fast)
    period = elements(fast)
    prove period > 0 and a / period <= b / period < slowest.size
    lemmas.travel_of_pair([slowest], fast, a / period, a % period)
    lemmas.travel_of_pair([slowest], fast, b / period, b % period)
    climbing_leaves_rise(fast, b % period, b % period)
    climbing_leaves_rise(fast, a % period, max(a % period, b % period))
    ranges.travel_is_in_range(fast, a % period)
    prove travel([slowest], a / period) == a / period * slowest.stride
    prove travel([slowest], b / period) == b / period * slowest.stride
  }
}

// A line's second element lies between its first and the next line's, so no two starts touch.
proof fn is_a_line(route: Route, line: Line, starts: Moves, lines: Int, start: Move) {
  require route.has_line(line), route.has_moves_along(route.destination.leaves.size - 1, starts)
  require starts.has_move(lines, start)

  spec first = lines * line.size

  claim start.size == 1 and 0 <= first < first + line.size <= route.total()
  claim route.total() == starts.total() * line.size
  claim route.from(first) == start.from and route.to(first) == start.to
  claim every count in first..first + line.size {
    route.from(count) == start.from + (count - first) * line.from
      and route.to(count) == start.to + (count - first) * line.to
  } by {
    lemmas.takes_apart(lines, line.size, count - first)
  }

  prove starts.from(lines) == start.from and starts.to(lines) == start.to
  lemmas.takes_apart(lines, line.size, 0)
  if start.size > 1 {
    lemmas.takes_apart(lines + 1, line.size, 0)
    climbing_leaves_rise(route.destination.leaves, first, first + 1)
    climbing_leaves_rise(route.destination.leaves, first + 1, first + line.size)
  }
}
