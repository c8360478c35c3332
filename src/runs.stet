// A layout's runs, and gathering its elements by them.
part of layouts

// `size` elements that are next to each other, from `offset` in the layout's storage and from
// `index` in a packed copy.
pub data Run { offset: Int, index: Int, size: Int }

// The runs of a layout, in the order of their indexes. Each is worked out when it's asked for.
//
// If the fastest merged leaf has a stride of 1, its elements make a row, and otherwise each element
// is a row by itself. The other leaves are the wheels of an odometer that goes from row to row.
pub type Runs {
  source: ProofOnly<Layout>,
  wheels: List<Wheel>,
  row_size: Int,
  // Where the next row begins.
  offset: Int,
  index: Int,
  end: Int,
} where row_size >= 1
  claim 0 <= @index <= @end and @end == @source.size
  claim if @index < @end {
    has_rows(@source, @wheels, @row_size)
      and @index == odometer.reading(@wheels) * @row_size
      and @offset == @source.start + odometer.moved(@wheels)
  }

// The layout that these are the runs of.
pub spec fn Runs.layout(self) -> Layout { @source }

// How many elements the runs so far have had.
pub spec fn Runs.done(self) -> Int { @index }

// Whether these elements are where the run says, and the one after them isn't next to them.
pub spec fn Layout.has_run(self, run: Run) -> Bool {
  end = run.index + run.size
  0 <= run.index < end <= @size
    and (every index in run.index..end { @position(index) == run.offset + index - run.index })
    and (end == @size or @position(end) != run.offset + run.size)
}

// The longest runs of elements that follow one another both by index and in storage.
pub fn Layout.runs(self) -> Runs {
  claim result.layout() == self and result.done() == 0

  var leaves = flat.merged(@leaves), row_size: Count = 1
  if leaves.last() is some(fastest) and fastest.stride == 1 {
    row_size = fastest.size
    _ = leaves.pop()
  }

  wheels = odometer.wheels_for(leaves)
  Runs { source: proof_only(self), wheels, row_size, offset: @start, index: 0, end: @size }
}

pub Runs is Iterator {
  fn next(edit self) -> Run? {
    // This shows a caller's check that a loop over the runs ends.
    claim @end == old @end and (result is none or old @index < @index and old @index < @end)
    claim @layout() == (old self).layout()
    claim (result is none) == ((old self).done() == @layout().size)
    claim if result is some(run) {
      @layout().has_run(run) and run.index == (old self).done() and @done() == run.index + run.size
    } else {
      @done() == (old self).done()
    }

    if @index >= @end { return none }

    var run = Run { offset: @offset, index: @index, size: 0 }
    loop {
      invariant @index == run.index + run.size < @end and @offset == run.offset + run.size

      // The elements of the rows so far follow one another in storage.
      invariant every index in run.index..@index {
        @source.position(index) == run.offset + index - run.index
      }

      decreases @end - @index

      proof is_at_a_row(self)
      run.size += @row_size
      @advance()

      // The run's last element is inside the storage, so its end fits in an Int.
      prove @source.position(@index - 1) == run.offset + run.size - 1
      proof if @index < @end { is_at_a_row(self) }

      // Rows that don't merge can still touch, as the middle two of 0, 2, 3, 5 do.
      if @index >= @end or @offset != run.offset + run.size { return run }
    }
  }
}

// A `Walk` would find the same runs, but more slowly. It needs spans and dials because a box can
// begin and end inside a nested axis. Runs take every leaf whole, so plain wheels will do, and
// those cost less to set up and to turn.
fn Runs.advance(edit self) {
  proved require @index < @end
  claim @index > old @index and @end == old @end
  claim @index == old @index + @row_size and @row_size == old @row_size and @source == old @source

  proof is_at_a_row(self)
  @index += @row_size
  odometer.turn(edit @wheels, edit @offset)
}

// Copies the elements out of `storage`, in the order of their indexes.
pub fn Layout.gather<T: Copy>(self, storage: [T]) -> List<T> fails Problem {
  claim succeeds == (storage.size >= @storage_size)
  claim if succeeds {
    result.size == @size
      and every index in 0..@size { identical(result[index], storage[@position(index)]) }
  }

  if storage.size < @storage_size { fail :out_of_range(@storage_size - 1, storage.size) }

  var items = List<T>()
  items.reserve(@size)
  for run in @runs() {
    invariant _rest.layout() == self and items.size == _rest.done()

    // The items so far are the elements of the runs so far.
    invariant every index in 0..items.size { identical(items[index], storage[@position(index)]) }

    prove @position(run.index) == run.offset
    prove @position(run.index + run.size - 1) == run.offset + run.size - 1

    // The claims show that neither of these fails. But a user's release checks this function again
    // for its own T, without the claims, and would be rejected over a guard.
    if run.size == 1 {
      items.push(storage.get(run.offset) else fail :out_of_range(run.offset, storage.size))
    } else if run.offset >= 0 and 0 <= run.size <= storage.size - run.offset {
      items.extend(storage[run.offset..run.offset + run.size])
    } else {
      fail :out_of_range(run.offset, storage.size)
    }
  }

  items
}

// Whether the wheels go from row to row of this layout.
spec fn has_rows(layout: Layout, wheels: [Wheel], row_size: Count) -> Bool {
  odometer.is_set(wheels)
    and agree(odometer.leaves_on(wheels) + [Leaf { size: row_size, stride: 1 }], layout.leaves)
}

proof fn is_at_a_row(runs: Runs) {
  require runs.index < runs.end
  claim runs.row_size > 0 and runs.index + runs.row_size <= runs.end
  claim runs.end == elements(odometer.leaves_on(runs.wheels)) * runs.row_size
  claim fits(runs.source.start, odometer.leaves_on(runs.wheels))
  claim every index in runs.index..runs.index + runs.row_size {
    runs.source.position(index) == runs.offset + index - runs.index
  } by {
    lemmas.takes_apart(odometer.reading(runs.wheels), runs.row_size, index - runs.index)
  }

  odometer.shows_an_element(runs.wheels)
  row = Leaf { size: runs.row_size, stride: 1 }
  ranges.agreeing_have_one_range(odometer.leaves_on(runs.wheels) + [row], runs.source.leaves)

  // The wheels alone need no more room than they do with the row.
  ranges.of_joined(odometer.leaves_on(runs.wheels), [row])
}
