// The offsets of a box in one layout.
//
// A range of a nested axis may have no sizes and strides of its own, so a box isn't a layout. It
// has a span (span.stet) for each axis instead. As many of the last spans as leave no gap are
// joined into a *row*, whose elements are next to each other in storage.
import ./flat { Count, Leaf, elements, travel }
import ./proofs/lemmas
import ./proofs/ranges { highest, lowest }
import ./span { Span, combinations, first_combinations, least, most, reached, simplified }

// A box's elements, as rows of `row_size` that are next to each other in storage. The spans go from
// row to row, and the last counts fastest.
pub type Window {
  start: Int,
  pub readonly spans: List<Span>,
  pub readonly row_size: Count,
  pub readonly size: Count,
}
  claim @row_size > 0 and (@size == 0 or @size == combinations(@spans) * @row_size)
  claim @start + least(@spans) >= 0 and @start + most(@spans) + @row_size <= Int.max_value()

// The offset of the box's element at an index.
pub spec fn Window.position(self, index: Int) -> Int {
  @row_start(index / @row_size) + index % @row_size
}

pub spec fn Window.row_start(self, row: Int) -> Int { @start + reached(@spans, row) }

// Whether each of the rows in `first..end` is the same stride past the one before.
pub spec fn Window.has_strip(self, first: Int, end: Int) -> Bool {
  0 <= first < end <= combinations(@spans) and every row in first..end {
    @row_start(row) == @row_start(first) + (row - first) * @row_stride()
  }
}

// Makes the rows as long as they can be, by taking in each last span whose rows follow one another.
pub fn Window.new(start: Int, take given: List<Span>) -> Window {
  proved require combinations(given) <= Int.max_value()
  proved require start + least(given) >= 0 and start + most(given) < Int.max_value()
  claim result.size == combinations(old given)
  claim every index: Count { result.position(index) == start + reached(old given, index) }

  spec all = given
  var first = start
  var spans = simplified(given, edit first), size = 1
  for at, span in spans {
    invariant size == combinations(spans[..at])

    proof first_combinations(spans, at + 1)
    size *= span.size
  }

  var row_size = 1
  while spans.last() is some(last) and last.steps_by(row_size) {
    invariant row_size > 0 and size == combinations(spans) * row_size
    invariant first + least(spans) >= 0 and first + most(spans) + row_size <= Int.max_value()
    invariant every index: Count {
      start + reached(all, index) == first + reached(spans, index / row_size) + index % row_size
    }

    decreases spans.size

    proof joins_the_row(spans, row_size)
    first += last.distance(0)
    row_size *= last.size
    _ = spans.pop()
  }

  Window { start: first, spans, row_size, size }
}

// All the elements of some leaves.
pub fn whole(start: Int, leaves: [Leaf]) -> Window {
  proved require ranges.fits(start, leaves) and elements(leaves) > 0
  claim result.size == elements(leaves)
  claim every index in 0..result.size { result.position(index) == start + travel(leaves, index) }

  var spans = List<Span>()
  for at, leaf in leaves {
    invariant combinations(spans) == elements(leaves[..at])
    invariant least(spans) == lowest(leaves[..at]) and most(spans) == highest(leaves[..at])
    invariant every index: Count { reached(spans, index) == travel(leaves[..at], index) }

    proof ranges.of_one(leaves, at)
    prove leaves[at..at + 1] == [leaf]
    spans.push(Span.of_leaf(leaf))
  }

  Window(start, spans)
}

pub fn empty() -> Window {
  claim result.size == 0

  Window { start: 0, spans: [], row_size: 1, size: 0 }
}

pub fn Window.first_offset(self) -> Count {
  claim result == @row_start(0)

  var offset = @start
  for at, span in @spans {
    invariant offset == @start + reached(@spans[..at], 0)
    invariant offset + least(@spans[at..]) >= 0 and offset + most(@spans[at..]) < Int.max_value()

    offset += span.distance(0)
  }

  offset
}

// How far apart the rows are, along one strip of the last span.
pub fn Window.row_stride(self) -> Int {
  if @spans.last() is some(last) { last.fastest().stride } else { 0 }
}

// A last span that steps from each row to the end of it only makes the rows longer.
proof fn joins_the_row(spans: [Span], row_size: Int) {
  require spans.size > 0, row_size > 0

  spec last = spans[spans.size - 1]
  spec rest = spans[..spans.size - 1]
  spec longer = row_size * last.size

  require every step in 0..last.size { last.at(step) == last.at(0) + step * row_size }

  claim combinations(spans) * row_size == combinations(rest) * longer
  claim 0 < longer <= combinations(spans) * row_size
  claim last.at(0) + longer <= highest(last.leaves) + row_size
  claim every index: Count {
    reached(spans, index / row_size) + index % row_size
      == last.at(0) + reached(rest, index / longer) + index % longer
  } by {
    // A place in the longer row is a step of the span, and then a place in the shorter row.
    lemmas.divide_twice(index, row_size, last.size)
  }

  ranges.travel_is_in_range(last.leaves, last.from + last.size - 1)
}
