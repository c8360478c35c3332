// Copying a box in the order of the destination's storage.
//
// The moves that a caller asks for go with the last axis fastest, but a copy may take the elements
// in any order. Where no axis is nested, it flips each axis that runs backward in the destination,
// and sorts the axes by their strides there. So it does the same work however they were given.
part of layouts

// A box's elements in one layout.
data Track { start: Int, leaves: List<Leaf> }

// The element that's copied after `count` others has that index in both tracks.
type Route { source: Track, destination: Track }
  claim flat.same_sizes(@source.leaves, @destination.leaves) and @destination.rises()
  claim @source.is_sound() and @destination.is_sound()

// A route's fastest axis, with its stride in each storage.
data Line { size: Count, from: Int, to: Int }

// Returns none if an axis is nested, if the box is empty, or if the destination's offsets wouldn't
// rise all along the route. The copy then goes by index.
fn Layout.route(self, destination: Layout, box: CopyBox) -> Route? {
  proved require @has_box(box.from, box.shape) and destination.has_box(box.to, box.shape)
  proved require destination.never_overlaps()
  claim if result is some(route) { route.covers(self, destination, box) }
  claim if result is some(route) and self == destination {
    route.source.leaves == route.destination.leaves
  }

  if not (@is_unnested() and destination.is_unnested()) or box.shape.has(0) { return none }

  proof of_unnested(destination)
  guide = destination.leaves
  order = storage_order(box.shape, guide)
  from = @track(box.from, box.shape, order, guide)
  to = destination.track(box.to, box.shape, order, guide)
  proof tracks_cover_the_box(from, to, self, destination, box, order)

  // This always holds in a layout that's safe to write to, but it's quicker to check than to prove.
  if not is_rising(to.leaves) { return none }
  Route { source: from, destination: to }
}

fn Layout.is_unnested(self) -> Bool {
  claim result == @has_leaves_for_axes()

  @outlines.all(outline => outline.leaf_count == 1)
}

// The axes along which a box has more than one element, from the longest stride to the shortest.
fn storage_order(shape: [Int], guide: [Leaf]) -> List<Int> {
  proved require guide.size == shape.size
  claim are_long_axes(result, shape)

  var order = List<Int>()
  for axis, size in shape {
    if size <= 1 { continue }
    place = order.count(other => is_longer(guide[other].stride, guide[axis].stride))
    order.insert(place, axis)
  }

  order
}

// Compares two strides, ignoring their signs.
fn is_longer(a: Int, b: Int) -> Bool { max(i128(a), -i128(a)) > max(i128(b), -i128(b)) }

// Takes a box's axes in this order, and flips those on which `guide` runs backward.
fn Layout.track(self, corner: [Int], shape: [Int], order: [Int], guide: [Leaf]) -> Track {
  proved require @has_leaves_for_axes() and @has_box(corner, shape) and not shape.has(0)
  proved require are_long_axes(order, shape) and guide.size == shape.size
  claim result.traces(self, corner, shape, order, guide)

  proof of_unnested(self)
  spec entry = entry_of(corner, shape, guide)
  var start = @start
  for axis, leaf in @leaves {
    invariant start == @start + dot(entry[..axis], strides_of(@leaves)[..axis])
    invariant lowest(@leaves[..axis]) <= start - @start <= highest(@leaves[..axis])

    steps = corner[axis] + if guide[axis].stride < 0 { shape[axis] - 1 } else { 0 }
    proof ranges.steps_are_in_reach(leaf, steps)
    proof ranges.slice_is_within(@leaves, 0, axis + 1)
    start += steps * leaf.stride
  }

  prove every axis in order { @leaves[axis].stride > Int.min_value() } by {
    ranges.of_one(@leaves, axis)
    ranges.steps_are_in_reach(@leaves[axis], 1)
  }

  leaves = order.map(axis => {
    stride = @leaves[axis].stride
    Leaf { size: shape[axis], stride: if guide[axis].stride < 0 { -stride } else { stride } }
  })

  Track { start, leaves }
}

// Whether each leaf steps past all that the faster ones reach.
fn is_rising(leaves: [Leaf]) -> Bool {
  proved require highest(leaves) <= Int.max_value()
  claim if result { climbs(leaves) }

  var reach = 0
  for at, leaf in reverse leaves {
    invariant reach == highest(leaves[at..]) and climbs(leaves[at..])

    if leaf.stride <= reach { return false }
    reach += max(leaf.size - 1, 0) * leaf.stride
  }

  true
}

fn Route.moves(self) -> Moves {
  claim result.done() == 0 and result.total() == @total()
  claim every count in 0..@total() {
    result.from(count) == @from(count) and result.to(count) == @to(count)
  }

  @moves_along(@destination.leaves.size)
}

// The moves along the slowest `rank` axes, with the others at their first element.
fn Route.moves_along(self, rank: Int) -> Moves {
  proved require 0 <= rank <= @destination.leaves.size
  claim result.done() == 0 and @has_moves_along(rank, result)

  proof ranges.slice_is_within(@source.leaves, 0, rank)
  proof ranges.slice_is_within(@destination.leaves, 0, rank)
  proof lemmas.same_sizes_same_elements(@source.leaves[..rank], @destination.leaves[..rank])
  Moves {
    source: Walk(windows.whole(@source.start, @source.leaves[..rank])),
    destination: Walk(windows.whole(@destination.start, @destination.leaves[..rank])),
  }
}

fn Route.apply<T: Copy>(self, storage: [T], edit into: [T]) fails Problem {
  from storage

  proved require every count in 0..@total() {
    0 <= @from(count) < storage.size and 0 <= @to(count) < into.size
  }

  claim succeeds
  claim every count in 0..@total() { identical(into[@to(count)], storage[@from(count)]) }
  claim every offset in 0..into.size {
    identical(into[offset], (old into)[offset]) or any count in 0..@total() { @to(count) == offset }
  }

  proof route_rises(self)
  line = @line() else return @moves().apply(storage, edit into)

  // A transposing copy waits for memory at every item, and a short loop waits for many at once.
  starts = @moves_along(@destination.leaves.size - 1)
  spec all = starts
  spec before = into
  spec var lines = 0
  spec var done = 0
  for start in take starts {
    invariant _rest.are_like(all) and _rest.done() == lines and done == lines * line.size
    invariant every count in 0..done { identical(into[@to(count)], storage[@from(count)]) }

    proof is_a_line(self, line, all, lines, start)
    spec first = done
    for step in 0..line.size {
      invariant into.size == before.size and done == first + step

      // The elements so far are in place, and nothing else has changed.
      invariant every count in 0..done { identical(into[@to(count)], storage[@from(count)]) }
      invariant every offset in 0..into.size {
        identical(into[offset], before[offset]) or any count in 0..done { @to(count) == offset }
      }

      prove @from(done) == start.from + step * line.from and @to(done) == start.to + step * line.to
      line.move_at(start, step).apply(storage, edit into)
      spec done += 1
    }

    spec lines += 1
  }
}

// Returns none if the fastest axis is a run in both storages, or there's no axis.
fn Route.line(self) -> Line? {
  claim if result is some(line) { @has_line(line) }

  (from, to) = (try @source.leaves.last(), try @destination.leaves.last())
  if from.stride == 1 and to.stride == 1 { return none }
  Line { size: to.size, from: from.stride, to: to.stride }
}

fn Line.move_at(self, start: Move, step: Int) -> Move {
  proved require start.from >= 0 and 0 <= start.from + step * @from <= Int.max_value()
  proved require start.to >= 0 and 0 <= start.to + step * @to <= Int.max_value()

  Move { from: start.from + step * @from, to: start.to + step * @to, size: 1 }
}
