// Copying a box to another place in the same layout and storage.
//
// The two places may overlap, so each element has to be read before it's written over. Along a
// route, the offsets only rise, and every element shifts by the same distance in storage. In the
// order of indexes, every element shifts by the same number of those, and no two share an offset.
// So in either order, a box that goes to an earlier place is copied from its first element on, and
// one that goes to a later place from its last.
//
// Moves only come first to last, but a layout is symmetric: the element that's some indexes before
// the last is as far from it as the one that many after the first, in the opposite direction. So
// the moves of a box's mirror image, mirrored back, are the box's own from last to first.
part of layouts

// The moves of a box within one layout, in an order that's safe. If there's a mirror, `moves` are
// those of the box's mirror image.
type Shift { moves: Moves, mirror: Mirror? }
  claim every index in 0..@moves.total() {
    @moves.from(index) >= 0
      and @moves.to(index) >= 0
      and 0 <= image_in(@mirror, @moves.from(index)) <= Int.max_value()
      and 0 <= image_in(@mirror, @moves.to(index)) <= Int.max_value()
  }

// The offsets of a layout's first and last elements, which are each other's image.
type Mirror { first: Count, last: Count }

// Copies a box to another place in this layout, and duplicates neither the storage nor the box.
// Even where the two places overlap, each element gets the item that its source held beforehand.
// A copy that's refused changes nothing.
pub fn Layout.copy_box_within<T: Copy>(self, box: CopyBox, edit storage: [T]) fails Problem {
  claim succeeds == (@can_move(self, box) and storage.size >= @storage_size)
  claim if fails { identical(storage, old storage) }
  claim if succeeds {
    every index in 0..product(box.shape) {
      identical(
        storage[@position_in(box.to, box.shape, index)],
        (old storage)[@position_in(box.from, box.shape, index)],
      )
    }
  }

  // No other item changes.
  claim if succeeds {
    every offset in 0..storage.size {
      identical(storage[offset], (old storage)[offset])
        or any index in 0..product(box.shape) { @position_in(box.to, box.shape, index) == offset }
    }
  }

  shift = @shift(box)
  @check_storage(:source, storage.size)
  spec all = shift
  spec before = storage
  spec var done = 0
  for move in take shift {
    invariant _rest.moves.are_like(all.moves) and _rest.mirror == all.mirror
    invariant _rest.moves.done() == done and storage.size == before.size
    invariant every count in 0..done { identical(storage[all.to(count)], before[all.from(count)]) }
    invariant every offset in 0..storage.size {
      identical(storage[offset], before[offset]) or any count in 0..done { all.to(count) == offset }
    }

    prove all.has_move(done, move)
    proof move_is_clear(all, done, move, storage.size)
    move.apply_within(edit storage)
    spec done += move.size
  }
}

fn Layout.shift(self, box: CopyBox) -> Shift fails Problem {
  claim succeeds == @can_move(self, box)
  claim if succeeds {
    result.moves.done() == 0 and result.covers(self, box) and result.is_safe()
  }

  claim if succeeds { result.is_below(@storage_size) }

  @check_move(self, box)

  // Both places are in the storage, so any shift that covers the box stays there.
  proof box_is_in_storage(self, box.from, box.shape)
  proof box_is_in_storage(self, box.to, box.shape)

  route = @route(self, box)
  mirror = if goes_later(box, route) { @mirror() } else { none }
  if take route is some(along) {
    spec given = along
    proof route_has_an_image(along, mirror, self, box)
    shift = along.shift(mirror)

    // Each element goes to an offset that no later element is read from.
    proof shift_on_route_is_safe(shift, given)
    proof shift_covers_its_route(shift, given, self, box)
    shift
  } else {
    shift = @shift_by_index(box, mirror)

    // Each element goes to an index that no later element is read from. This can't be left to
    // `shift_by_index`, whose precondition would have to compare two lists. A user's release would
    // assume that that returns, and then couldn't meet `must not panic`.
    proof shift_is_safe(shift, self, box)
    proof shift_has_every_index(shift, self, box)
    shift
  }
}

// Whether a box goes to a later place: on its route if it has one, and otherwise by index.
fn goes_later(box: CopyBox, route: Route?) -> Bool {
  if route is some(along) {
    along.destination.start > along.source.start
  } else {
    box.to > box.from
  }
}

// Returns none if the layout has no elements.
fn Layout.mirror(self) -> Mirror? {
  claim (result is none) == (@size == 0) and @has_mirror(result)

  if @size == 0 { return none }
  Mirror { first: @start, last: @start + flat.distance(@leaves, @size - 1) }
}

fn Route.shift(take self, mirror: Mirror?) -> Shift {
  proved require @source.leaves == @destination.leaves and @has_image_in(mirror)
  claim result.moves.done() == 0 and result.mirror == mirror and result.goes_along(old self)

  route = if mirror is some(ends) { @mirrored(ends) } else { self }

  // A shift needs offsets that aren't negative, and a route's tracks fit as layouts do.
  prove every count in 0..route.total() { route.from(count) >= 0 and route.to(count) >= 0 } by {
    ranges.travel_is_in_range(route.source.leaves, count)
    ranges.travel_is_in_range(route.destination.leaves, count)
  }

  Shift { moves: route.moves(), mirror }
}

fn Layout.shift_by_index(self, box: CopyBox, mirror: Mirror?) -> Shift {
  proved require @has_places(box) and @has_mirror(mirror)
  claim result.moves.done() == 0 and result.mirror == mirror and result.goes_by_index(self, box)

  proof box_is_in_storage(self, box.from, box.shape)
  proof box_is_in_storage(self, box.to, box.shape)
  if mirror is none { return Shift { moves: @moves_by_index(self, box), mirror } }

  image = CopyBox {
    from: @mirrored_corner(box.from, box.shape),
    to: @mirrored_corner(box.to, box.shape),
    shape: box.shape,
  }

  proof box_is_mirrored(self, box.from, image.from, box.shape)
  proof box_is_mirrored(self, box.to, image.to, box.shape)
  proof box_is_in_storage(self, image.from, box.shape)
  proof box_is_in_storage(self, image.to, box.shape)
  Shift { moves: @moves_by_index(self, image), mirror }
}

Shift is Iterator {
  fn next(edit self) -> Move? {
    // This shows that a loop over a shift ends.
    claim @moves.source.window.size == old @moves.source.window.size
      and (result is none
        or old @moves.source.index < @moves.source.index
          and old @moves.source.index < @moves.source.window.size)
    claim @moves.are_like((old self).moves) and @mirror == old @mirror
    claim (result is none) == ((old self).moves.done() == @moves.total())
    claim if result is some(move) {
      @has_move((old self).moves.done(), move)
        and @moves.done() == (old self).moves.done() + move.size
    } else {
      @moves.done() == (old self).moves.done()
    }

    spec first = @moves.done()
    move = try @moves.next()
    mirror = @mirror else return move
    prove @moves.from(first) == move.from and @moves.to(first) == move.to
    prove @moves.from(first + move.size - 1) == move.from + move.size - 1
    Move {
      from: mirror.image_of(move.from, move.size),
      to: mirror.image_of(move.to, move.size),
      size: move.size,
    }
  }
}

// The route of the box's mirror image, which has the same leaves and begins somewhere else.
// Routing the mirrored box would give the same, but building that box would slow down small copies.
fn Route.mirrored(take self, mirror: Mirror) -> Route {
  spec route = old self
  spec last = route.total() - 1

  proved require @source.leaves == @destination.leaves and @has_image_in(mirror)
  claim result.has_image_in(mirror)
  claim result.total() == route.total() and every count in 0..route.total() {
    result.from(count) == image_in(mirror, route.from(last - count))
      and result.to(count) == image_in(mirror, route.to(last - count))
  }

  proof track_is_mirrored(@source, mirror)
  proof track_is_mirrored(@destination, mirror)
  length = flat.distance(@source.leaves, size_of(@source.leaves) - 1) + 1
  @source.start = mirror.image_of(@source.start, length)
  @destination.start = mirror.image_of(@destination.start, length)
  self
}

// The corner of a box that's as far from the end of each axis as this one is from its beginning.
fn Layout.mirrored_corner(self, corner: [Int], shape: [Int]) -> List<Int> {
  proved require @has_box(corner, shape)
  claim are_opposite(corner, result, shape, @dimensions())

  sizes = @shape()
  List.filled_by(sizes.size, axis => sizes[axis] - shape[axis] - corner[axis])
}

// Where the mirror image of `size` neighbors begins.
fn Mirror.image_of(self, offset: Int, size: Int) -> Int {
  proved require offset >= 0 and 0 <= size - 1 <= @first + @last - offset <= Int.max_value()

  @first - offset + @last - (size - 1)
}

// A move can overlap itself too, so one that goes upward begins with its last item.
fn Move.apply_within<T: Copy>(self, edit storage: [T]) fails Problem {
  claim succeeds == (@from >= 0 and @to >= 0 and 0 <= @size <= storage.size - max(@from, @to))
  claim if succeeds {
    every offset in 0..storage.size {
      identical(storage[offset], (old storage)[@origin(offset, 0, @size)])
    }
  }

  @check_ends(storage.size, storage.size)
  spec before = storage
  if @to <= @from {
    for step in 0..@size {
      invariant storage.size == before.size and every offset in 0..storage.size {
        identical(storage[offset], before[@origin(offset, 0, step)])
      }

      storage[@to + step] = storage[@from + step]
    }
  } else {
    for step in reverse 0..@size {
      invariant storage.size == before.size and every offset in 0..storage.size {
        identical(storage[offset], before[@origin(offset, step, @size)])
      }

      storage[@to + step] = storage[@from + step]
    }
  }
}
