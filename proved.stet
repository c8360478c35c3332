// Rules that take several calls, proved of the calls that a user would make. Nothing calls these.
import ./layouts { CopyBox, Layout, Move, Moves, Run, index_at, is_inside, point_in }

// At any coordinates, a composition gives the offset that its two parts give in turn.
pub fn composes_exactly(outer: Layout, inner: Layout, point: [Int]) -> Bool {
  claim result

  both = outer.compose(inner) catch _ { return true }
  if both.shape() != inner.shape() { return false }
  index = inner.at(point) catch _ { return true }
  (both.at(point) == outer.offset(index)) catch _ { false }
}

// Whether or not a reshape needs a copy, the item at any new coordinates is the one that had their
// index.
pub fn item_after_reshape(layout: Layout, storage: [Int], shape: [Int], point: [Int]) -> Int
    fails layouts.Problem {
  require storage.size >= layout.storage_size
  claim if succeeds {
    is_inside(point, shape) and result == storage[layout.position(index_at(point, shape))]
  }

  match layout.reshape(shape) {
    :free(view) => storage[view.at(point)]
    :needs_copy(packed, _) => layout.gather(storage)[packed.at(point)]
  }
}

// A loop over the runs meets every element once, in order and at its offset, and no run could be
// longer at either end.
pub fn all_runs(layout: Layout) -> List<Run> {
  claim are_first_runs(result, layout, layout.size)
  claim every run in result {
    run.index == 0 or layout.position(run.index - 1) != run.offset - 1
  }

  var runs = List<Run>()
  for run in layout.runs() {
    invariant _rest.layout() == layout and are_first_runs(runs, layout, _rest.done())

    runs.push(run)
  }

  runs
}

// Whether each run begins where the one before it ends, from index 0 up to `end`.
pub spec fn are_first_runs(runs: [Run], layout: Layout, end: Int) -> Bool {
  end == end_of(runs) and every at in 0..runs.size {
    layout.has_run(runs[at]) and runs[at].index == end_of(runs[..at])
  }
}

pub spec fn end_of(runs: [Run]) -> Int {
  last = runs.last() else return 0
  last.index + last.size
}

// After a copy, the element at the destination's corner plus some coordinates holds the item that
// was at the source's corner plus those coordinates.
pub fn item_after_copy(
  source: Layout,
  destination: Layout,
  box: CopyBox,
  storage: [Int],
  edit into: [Int],
  point: [Int],
) -> Int fails layouts.Problem {
  require box.from.size == point.size and box.to.size == point.size
  proved require is_inside(point, box.shape)
  claim if succeeds {
    source.has_point(moved(box.from, point))
      and result == storage[source.position_at(moved(box.from, point))]
  }

  source.copy_box_to(destination, box, storage, edit into)
  proof layouts.box_has_every_point(box.from, box.shape, point)
  proof layouts.box_has_every_point(box.to, box.shape, point)
  prove point_in(box.from, box.shape, index_at(point, box.shape)) == moved(box.from, point)
  prove point_in(box.to, box.shape, index_at(point, box.shape)) == moved(box.to, point)
  into[destination.at(List.filled_by(point.size, axis => box.to[axis] + point[axis]))]
}

pub spec fn moved(corner: [Int], point: [Int]) -> [Int] {
  require corner.size == point.size

  range_list(0, point.size).map(axis => corner[axis] + point[axis])
}

// After a whole copy, both layouts show the same item at any coordinates.
pub fn copies_exactly(
  source: Layout,
  destination: Layout,
  storage: [Int],
  edit into: [Int],
  point: [Int],
) -> Bool {
  claim result

  source.copy_to(destination, storage, edit into) catch _ { return true }
  from = source.at(point) catch _ { return true }
  (into[destination.at(point)] == storage[from]) catch _ { false }
}

// A loop over the moves meets every element once and in order. Each move is as long as it can be,
// and the next begins where it ends.
pub fn all_moves(moves: Moves) -> List<Move> {
  proved require moves.done() == 0
  claim are_first_moves(result, moves, moves.total())

  var list = List<Move>()
  for move in copy moves {
    invariant _rest.are_like(moves) and are_first_moves(list, moves, _rest.done())

    list.push(move)
  }

  list
}

pub spec fn are_first_moves(list: [Move], moves: Moves, end: Int) -> Bool {
  end == carried(list)
    and every at in 0..list.size { moves.has_move(carried(list[..at]), list[at]) }
}

pub spec fn carried(list: [Move]) -> Int { list.sum(move => move.size) }

// A copy within one storage accepts just what the box copy accepts with that layout and storage on
// both sides, and leaves the same items.
pub fn shifts_as_if_from_a_duplicate(layout: Layout, box: CopyBox, storage: [Int]) -> Bool {
  claim result

  var shifted = copy storage, pasted = copy storage
  var is_shifted = true, is_pasted = true
  layout.copy_box_within(box, edit shifted) catch _ { is_shifted = false }
  layout.copy_box_to(layout, box, storage, edit pasted) catch _ { is_pasted = false }
  is_shifted == is_pasted and shifted == pasted
}
