// Rules that take several calls, proved of the calls that a user would make.
import ./layouts { Layout, Run }

// A loop over the runs meets every element once, in order and at its offset, and no run could be
// longer at either end.
pub fn all_runs(layout: Layout) -> List<Run> {
  claim are_first_runs(result, layout, layout.size)
  claim every run in result {
    run.index == 0 or layout.position(run.index - 1) != run.offset - 1
  }

  var runs = List<Run>()
  for run in layout.runs() {
    invariant _rest.layout() == layout and are_first_runs(runs, layout, _rest.done())
    invariant every earlier in runs {
      earlier.index == 0 or layout.position(earlier.index - 1) != earlier.offset - 1
    }

    runs.push(run)
  }

  runs
}

// Whether each run begins where the one before it ends, from index 0 up to `end`.
pub spec fn are_first_runs(runs: [Run], layout: Layout, end: Int) -> Bool {
  end == end_of(runs) and every at in 0..runs.size {
    layout.has_run(runs[at]) and runs[at].index == end_of(runs[..at])
  }
}

pub spec fn end_of(runs: [Run]) -> Int {
  last = runs.last() else return 0
  last.index + last.size
}
