// Why a shift reads each element before it's written over. This is all proof code.
part of layouts

spec fn image_in(mirror: Mirror?, offset: Int) -> Int {
  if mirror is some(ends) { ends.first + ends.last - offset } else { offset }
}

// Whether this is the layout's mirror, if it's one at all.
spec fn Layout.has_mirror(self, mirror: Mirror?) -> Bool {
  ends = mirror else return true
  @size > 0 and ends.first == @start and ends.last == @position(@size - 1)
}

// Whether the image of each element could be an offset.
spec fn Track.has_image_in(self, mirror: Mirror?) -> Bool {
  every count in 0..@size() { 0 <= image_in(mirror, @at(count)) < Int.max_value() }
}

spec fn Route.has_image_in(self, mirror: Mirror?) -> Bool {
  @source.size() == @total() and @source.has_image_in(mirror) and @destination.has_image_in(mirror)
}

// Where the element that's copied after `count` others comes from, and where it goes.
spec fn Shift.from(self, count: Int) -> Int { image_in(@mirror, @moves.from(count)) }

spec fn Shift.to(self, count: Int) -> Int { image_in(@mirror, @moves.to(count)) }

// That element's index in the box, or its place on a route.
spec fn Shift.index(self, count: Int) -> Int {
  if @mirror is none { count } else { @moves.total() - 1 - count }
}

// How many elements are copied before the one that's `step` into a move, which follows `done`.
spec fn Shift.turn(self, done: Int, move: Move, step: Int) -> Int {
  if @mirror is none { done + step } else { done + move.size - 1 - step }
}

// Whether a move carries the elements that follow the first `done`.
spec fn Shift.has_move(self, done: Int, move: Move) -> Bool {
  0 <= done < done + move.size <= @moves.total() and every count in done..done + move.size {
    step = if @mirror is none { count - done } else { done + move.size - 1 - count }
    @from(count) == move.from + step and @to(count) == move.to + step
  }
}

// Whether nothing is read or written where an earlier element was written.
spec fn Shift.is_safe(self) -> Bool {
  every later in 0..@moves.total() {
    every earlier in 0..later { @to(earlier) != @from(later) and @to(earlier) != @to(later) }
  }
}

// Whether a box lies inside the layout both where it is and where it goes.
spec fn Layout.has_places(self, box: CopyBox) -> Bool {
  @has_box(box.from, box.shape) and @has_box(box.to, box.shape)
}

// Whether a shift has each element of this box and no others, in any order.
spec fn Shift.covers(self, layout: Layout, box: CopyBox) -> Bool {
  covers_box(@moves.total(), count => @from(count), count => @to(count), layout, layout, box)
}

// Whether it goes along this route, one way or the other.
spec fn Shift.goes_along(self, route: Route) -> Bool {
  @moves.total() == route.total() and every count in 0..@moves.total() {
    @from(count) == route.from(@index(count)) and @to(count) == route.to(@index(count))
  }
}

// Whether it goes by the indexes of this box, one way or the other.
spec fn Shift.goes_by_index(self, layout: Layout, box: CopyBox) -> Bool {
  layout.has_places(box)
    and @moves.total() == product(box.shape)
    and every count in 0..@moves.total() {
      @from(count) == layout.position_in(box.from, box.shape, @index(count))
        and @to(count) == layout.position_in(box.to, box.shape, @index(count))
    }
}

spec fn Shift.is_below(self, size: Int) -> Bool {
  every count in 0..@moves.total() { 0 <= @from(count) < size and 0 <= @to(count) < size }
}

// Where the item at an offset came from, once a move's steps in `first..end` are done.
spec fn Move.origin(self, offset: Int, first: Int, end: Int) -> Int {
  if @to + first <= offset < @to + end { @from + offset - @to } else { offset }
}

// A move lies inside the storage, and touches nothing that an earlier one wrote.
proof fn move_is_clear(shift: Shift, done: Int, move: Move, size: Int) {
  require shift.is_safe(), shift.is_below(size), shift.has_move(done, move)
  claim move.from >= 0 and move.to >= 0 and move.size <= size - max(move.from, move.to)
  claim every offset in move.to..move.to + move.size {
    shift.to(shift.turn(done, move, offset - move.to)) == offset
  }

  claim every count in 0..done {
    not (move.to <= shift.to(count) < move.to + move.size)
      and not (move.from <= shift.to(count) < move.from + move.size)
  } by {
    prove if move.to <= shift.to(count) < move.to + move.size {
      shift.to(shift.turn(done, move, shift.to(count) - move.to)) == shift.to(count)
    }

    prove if move.from <= shift.to(count) < move.from + move.size {
      shift.from(shift.turn(done, move, shift.to(count) - move.from)) == shift.to(count)
    }
  }

  first = shift.turn(done, move, 0)
  last = shift.turn(done, move, move.size - 1)
  prove shift.from(first) == move.from and shift.to(first) == move.to
  prove shift.from(last) == move.from + move.size - 1 and shift.to(last) == move.to + move.size - 1
}

// Going from a count to an index twice leads back, so each index has its turn.
proof fn shift_has_every_index(shift: Shift, layout: Layout, box: CopyBox) {
  require shift.goes_by_index(layout, box)
  claim shift.covers(layout, box)

  prove every index in 0..product(box.shape) {
    layout.position_in(box.from, box.shape, index) == shift.from(shift.index(index))
      and layout.position_in(box.to, box.shape, index) == shift.to(shift.index(index))
  }
}

proof fn shift_covers_its_route(shift: Shift, route: Route, layout: Layout, box: CopyBox) {
  require shift.goes_along(route), route.covers(layout, layout, box), layout.has_places(box)
  claim shift.covers(layout, box)

  prove every count in 0..route.total() {
    route.from(count) == shift.from(shift.index(count))
      and route.to(count) == shift.to(shift.index(count))
  }
}

// A shift toward lower offsets reads above all that it has written, and one toward higher offsets
// reads below.
proof fn shift_on_route_is_safe(shift: Shift, route: Route) {
  require shift.goes_along(route), route.source.leaves == route.destination.leaves
  require (shift.mirror is none) == (route.destination.start <= route.source.start)
  claim shift.is_safe()

  prove every later in 0..shift.moves.total() {
    every earlier in 0..later {
      shift.to(earlier) != shift.from(later) and shift.to(earlier) != shift.to(later)
    }
  } by {
    (a, b) = (shift.index(earlier), shift.index(later))
    climbing_leaves_rise(route.destination.leaves, min(a, b), max(a, b))
  }
}

// The image of any element is another element of the layout.
proof fn route_has_an_image(route: Route, mirror: Mirror?, layout: Layout, box: CopyBox) {
  require route.covers(layout, layout, box), route.source.leaves == route.destination.leaves
  require layout.has_mirror(mirror)
  claim route.has_image_in(mirror)

  image_is_in_storage(layout, mirror, box.from, box.shape)
  image_is_in_storage(layout, mirror, box.to, box.shape)
}

proof fn image_is_in_storage(layout: Layout, mirror: Mirror?, corner: [Int], shape: [Int]) {
  require layout.has_box(corner, shape), layout.has_mirror(mirror)
  claim every index in 0..product(shape) {
    0 <= image_in(mirror, layout.position_in(corner, shape, index)) < layout.storage_size
  } by {
    sizes = layout.dimensions()
    box_has_different_elements(corner, shape, sizes, index, index)
    element = index_at(point_in(corner, shape, index), sizes)
    lemmas.travel_is_symmetric(layout.leaves, element)
  }
}

// A track's leaves lead through its image too, if they begin at the image of its last element.
proof fn track_is_mirrored(track: Track, mirror: Mirror) {
  require track.is_sound(), track.rises(), track.has_image_in(mirror)

  spec last = track.size() - 1
  spec start = image_in(mirror, track.at(last))

  claim track.at(last) >= track.start >= 0 and fits(start, track.leaves)
  claim 0 <= start and image_in(mirror, track.start) < Int.max_value()
  claim every count in 0..track.size() {
    start + travel(track.leaves, count) == image_in(mirror, track.at(last - count))
  }

  climbing_leaves_rise(track.leaves, last, last)
  ranges.ends_are_reached(track.leaves)
  prove every count in 0..track.size() {
    0 <= start + travel(track.leaves, count) < Int.max_value()
  } by {
    lemmas.travel_is_symmetric(track.leaves, count)
  }
}

proof fn shift_is_safe(shift: Shift, layout: Layout, box: CopyBox) {
  require shift.goes_by_index(layout, box), layout.never_overlaps()
  require layout.size == 0 or (shift.mirror is none) == (box.to <= box.from)
  claim shift.is_safe()

  sizes = layout.dimensions()
  prove every later in 0..shift.moves.total() {
    every earlier in 0..later {
      shift.to(earlier) != shift.from(later) and shift.to(earlier) != shift.to(later)
    }
  } by {
    a = shift.index(earlier)
    b = shift.index(later)
    box_has_different_elements(box.to, box.shape, sizes, a, b)
    box_has_different_elements(box.from, box.shape, sizes, a, b)
    if shift.mirror is none {
      boxes_keep_their_order(box.to, box.from, box.shape, sizes, a, b)
    } else {
      boxes_keep_their_order(box.from, box.to, box.shape, sizes, b, a)
    }
  }
}

// An element of one box comes before all the later elements of a box that begins no sooner.
proof fn boxes_keep_their_order(
  low: [Int],
  high: [Int],
  shape: [Int],
  sizes: [Int],
  a: Int,
  b: Int,
) {
  require box_is_inside(low, shape, sizes), box_is_inside(high, shape, sizes)
  require low <= high, 0 <= a <= b < product(shape)

  spec first = index_at(point_in(low, shape, a), sizes)
  spec second = index_at(point_in(high, shape, b), sizes)

  claim if a == b and low == high { first == second } else { first < second }

  if shape.size > 0 {
    last = shape.size - 1
    size = shape[last]
    boxes_keep_their_order(
      low[..last],
      high[..last],
      shape[..last],
      sizes[..last],
      a / size,
      b / size,
    )
  }
}

// Whether two boxes are mirror images of each other.
spec fn are_opposite(corner: [Int], image: [Int], shape: [Int], sizes: [Int]) -> Bool {
  box_is_inside(corner, shape, sizes)
    and image.size == sizes.size
    and every axis in 0..sizes.size { corner[axis] + shape[axis] + image[axis] == sizes[axis] }
}

// A box's mirror image has the mirror images of its elements, from last to first.
proof fn box_is_mirrored(layout: Layout, corner: [Int], image: [Int], shape: [Int]) {
  require are_opposite(corner, image, shape, layout.dimensions())
  claim layout.has_box(image, shape)
  claim every index in 0..product(shape) {
    layout.position_in(image, shape, index)
        + layout.position_in(corner, shape, product(shape) - 1 - index)
      == layout.start + layout.position(layout.size - 1)
  } by {
    sizes = layout.dimensions()
    indexes_are_mirrored(corner, image, shape, sizes, index)
    box_has_different_elements(image, shape, sizes, index, index)
    lemmas.travel_is_symmetric(layout.leaves, index_at(point_in(image, shape, index), sizes))
  }
}

proof fn indexes_are_mirrored(corner: [Int], image: [Int], shape: [Int], sizes: [Int], index: Int) {
  require are_opposite(corner, image, shape, sizes), 0 <= index < product(shape)

  spec opposite = product(shape) - 1 - index
  spec first = index_at(point_in(image, shape, index), sizes)
  spec second = index_at(point_in(corner, shape, opposite), sizes)

  claim first + second == product(sizes) - 1

  if shape.size > 0 {
    last = shape.size - 1
    size = shape[last]
    prove size > 0
    lemmas.counts_down(product(shape[..last]), size, index)
    indexes_are_mirrored(corner[..last], image[..last], shape[..last], sizes[..last], index / size)
    slow_a = index_at(point_in(image[..last], shape[..last], index / size), sizes[..last])
    slow_b = index_at(point_in(corner[..last], shape[..last], opposite / size), sizes[..last])
    prove first == slow_a * sizes[last] + image[last] + index % size
    prove second == slow_b * sizes[last] + corner[last] + opposite % size
  }
}
