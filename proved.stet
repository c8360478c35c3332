// Rules that take several calls, proved of the calls that a user would make. Nothing calls these.
import ./layouts { Layout, Run, index_at, is_inside }

// At any coordinates, a composition gives the offset that its two parts give in turn.
pub fn composes_exactly(outer: Layout, inner: Layout, point: [Int]) -> Bool {
  claim result

  both = outer.compose(inner) catch _ { return true }
  if both.shape() != inner.shape() { return false }
  index = inner.at(point) catch _ { return true }
  (both.at(point) == outer.offset(index)) catch _ { false }
}

// Whether or not a reshape needs a copy, the item at any new coordinates is the one that had their
// index.
pub fn item_after_reshape(layout: Layout, storage: [Int], shape: [Int], point: [Int]) -> Int
    fails layouts.Problem {
  require storage.size >= layout.storage_size
  claim if succeeds {
    is_inside(point, shape) and result == storage[layout.position(index_at(point, shape))]
  }

  match layout.reshape(shape) {
    :free(view) => storage[view.at(point)]
    :needs_copy(packed, _) => layout.gather(storage)[packed.at(point)]
  }
}

// A loop over the runs meets every element once, in order and at its offset, and no run could be
// longer at either end.
pub fn all_runs(layout: Layout) -> List<Run> {
  claim are_first_runs(result, layout, layout.size)
  claim every run in result {
    run.index == 0 or layout.position(run.index - 1) != run.offset - 1
  }

  var runs = List<Run>()
  for run in layout.runs() {
    invariant _rest.layout() == layout and are_first_runs(runs, layout, _rest.done())

    runs.push(run)
  }

  runs
}

// Whether each run begins where the one before it ends, from index 0 up to `end`.
pub spec fn are_first_runs(runs: [Run], layout: Layout, end: Int) -> Bool {
  end == end_of(runs) and every at in 0..runs.size {
    layout.has_run(runs[at]) and runs[at].index == end_of(runs[..at])
  }
}

pub spec fn end_of(runs: [Run]) -> Int {
  last = runs.last() else return 0
  last.index + last.size
}
