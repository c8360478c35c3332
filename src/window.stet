// The offsets of a box in one layout, and a walk over them that takes neighbors together.
//
// A range of a nested axis may have no sizes and strides of its own, so a box isn't a layout.
import ./dial { Dial, reading }
import ./flat { Count, Leaf, elements, travel }
import ./proofs/lemmas
import ./proofs/ranges { highest, lowest }
import ./span {
  Span, combinations, first_combinations, least, most, reached, row_is_in_range, simplified,
}

// A box's elements, as rows of `row_size` that are next to each other in storage. The spans go from
// row to row, and the last counts fastest.
pub type Window { start: Int, spans: List<Span>, row_size: Count, pub readonly size: Count }
  claim @row_size > 0 and (@size == 0 or @size == combinations(@spans) * @row_size)
  claim @start + least(@spans) >= 0 and @start + most(@spans) + @row_size <= Int.max_value()

// A place in a window. The `left` elements from `index` on are next to each other, from `offset`.
pub type Walk {
  pub readonly window: Window,
  pub readonly index: Count = 0,
  pub readonly offset: Count = 0,
  pub readonly left: Count = 0,
  // The row after those. Up to `strip_end`, each row is `stride` past the one before.
  row: Count = 0,
  strip_end: Count = 0,
  stride: Int,
  // These show the strip's last row.
  dials: List<Dial>,
}
  claim @index + @left <= @window.size and @offset + @left <= Int.max_value()
  claim every index in @index..@index + @left {
    @window.position(index) == @offset + index - @index
  }
  claim @index + @left == @row * @window.row_size and @stride == @window.row_stride()
  claim dial.are_for(@dials, @window.spans)
  claim if @row == 0 {
    @strip_end == 0 and reading(@dials) == 0 and @offset == @window.row_start(0)
  } else {
    @window.has_strip(@row - 1, @strip_end)
      and reading(@dials) == @strip_end - 1
      and @offset + @left == @window.row_start(@row - 1) + @window.row_size
  }

// The offset of the box's element at an index.
pub spec fn Window.position(self, index: Int) -> Int {
  @row_start(index / @row_size) + index % @row_size
}

spec fn Window.row_start(self, row: Int) -> Int { @start + reached(@spans, row) }

// Whether each of the rows in `first..end` is the same stride past the one before.
spec fn Window.has_strip(self, first: Int, end: Int) -> Bool {
  0 <= first < end <= combinations(@spans) and every row in first..end {
    @row_start(row) == @row_start(first) + (row - first) * @row_stride()
  }
}

// Whether some elements are `left`, unless the walk has ended.
pub spec fn Walk.is_ready(self) -> Bool { @left > 0 or @index == @window.size }

// Makes the rows as long as they can be, by taking in each last span whose rows follow one another.
pub fn Window.new(start: Int, take given: List<Span>) -> Window {
  proved require combinations(given) <= Int.max_value()
  proved require start + least(given) >= 0 and start + most(given) < Int.max_value()
  claim result.size == combinations(old given)
  claim every index: Count { result.position(index) == start + reached(old given, index) }

  spec all = given
  var first = start
  var spans = simplified(given, edit first), size = 1
  for at, span in spans {
    invariant size == combinations(spans[..at])

    proof first_combinations(spans, at + 1)
    size *= span.size
  }

  var row_size = 1
  while spans.last() is some(last) and last.steps_by(row_size) {
    invariant row_size > 0 and size == combinations(spans) * row_size
    invariant first + least(spans) >= 0 and first + most(spans) + row_size <= Int.max_value()
    invariant every index: Count {
      start + reached(all, index) == first + reached(spans, index / row_size) + index % row_size
    }

    decreases spans.size

    proof joins_the_row(spans, row_size)
    first += last.distance(0)
    row_size *= last.size
    _ = spans.pop()
  }

  Window { start: first, spans, row_size, size }
}

// All the elements of some leaves.
pub fn whole(start: Int, leaves: [Leaf]) -> Window {
  proved require ranges.fits(start, leaves) and elements(leaves) > 0
  claim result.size == elements(leaves)
  claim every index in 0..result.size { result.position(index) == start + travel(leaves, index) }

  var spans = List<Span>()
  for at, leaf in leaves {
    invariant combinations(spans) == elements(leaves[..at])
    invariant least(spans) == lowest(leaves[..at]) and most(spans) == highest(leaves[..at])
    invariant every index: Count { reached(spans, index) == travel(leaves[..at], index) }

    proof ranges.of_one(leaves, at)
    proof ranges.slice_is_within(leaves, at, at + 1)
    prove leaves[at..at + 1] == [leaf]
    spans.push(Span.of_leaf(leaf))
  }

  Window(start, spans)
}

pub fn empty() -> Window {
  claim result.size == 0

  Window { start: 0, spans: [], row_size: 1, size: 0 }
}

fn Window.first_offset(self) -> Count {
  claim result == @row_start(0)

  var offset = @start
  for at, span in @spans {
    invariant offset == @start + reached(@spans[..at], 0)
    invariant offset + least(@spans[at..]) >= 0 and offset + most(@spans[at..]) < Int.max_value()

    offset += span.distance(0)
  }

  offset
}

fn Window.row_stride(self) -> Int {
  if @spans.last() is some(last) { last.fastest().stride } else { 0 }
}

// Begins at the window's first element.
pub fn Walk.new(take window: Window) -> Walk {
  claim result.window == old window and result.index == 0 and result.is_ready()

  stride = window.row_stride()
  offset = window.first_offset()
  dials = dial.dials_for(window.spans)
  var walk = Walk { window, offset, stride, dials }
  if walk.window.size > 0 { walk.next_piece() }
  walk
}

// Passes some of the elements that are `left`.
pub fn Walk.skip(edit self, count: Count) {
  proved require count <= @left
  claim @window == old @window and @index == old @index + count and @is_ready()

  @index += count
  @offset += count
  @left -= count
  if @left == 0 and @index < @window.size { @next_piece() }
}

// A *piece* is a row, or the rest of a strip whose rows follow one another. The last span has a gap
// somewhere, or it would be part of the row, so no more than four pieces can touch.
fn Walk.next_piece(edit self) {
  proved require @left == 0 and @index < @window.size
  claim @window == old @window and @index == old @index and @left > 0

  if @row >= @strip_end { return @next_strip() }

  proof row_is_in_range(@window.spans, @row)
  @offset = @offset - @window.row_size + @stride
  @row += 1
  @left = @window.row_size
}

fn Walk.next_strip(edit self) {
  proved require @left == 0 and @index < @window.size and @row >= @strip_end
  claim @window == old @window and @index == old @index and @left > 0

  prove @row < combinations(@window.spans)
  proof row_is_in_range(@window.spans, @row)
  if @row > 0 {
    var offset: Int = @offset - @window.row_size
    dial.turn(edit @dials, edit offset, @window.spans)
    @offset = offset
  }

  prove reading(@dials) == @row and @offset == @window.row_start(@row)
  spec before = @dials
  more = if edit @dials.last() is some(last) { last.finish_strip() } else { 0 }
  proof is_a_strip(@window, before, @dials, more)
  @strip_end = @row + 1 + more
  rows = if @stride == @window.row_size { @strip_end - @row } else { 1 }
  proof is_a_piece(@window, @row, @strip_end, rows)
  @row += rows
  @left = rows * @window.row_size
}

// A strip of the last span is a strip of rows.
proof fn is_a_strip(window: Window, before: [Dial], after: [Dial], more: Int) {
  spec last = before.size - 1

  require dial.are_for(before, window.spans), dial.are_for(after, window.spans), more >= 0
  require if last < 0 {
    more == 0
  } else {
    after[..last] == before[..last]
      and after[last].step == before[last].step + more
      and window.spans[last].has_strip(before[last].step, more + 1)
  }

  claim reading(after) == reading(before) + more
  claim window.has_strip(reading(before), reading(before) + more + 1)

  dial.shows_a_row(after, window.spans)
  if last >= 0 {
    row = reading(before)
    lemmas.takes_apart(reading(before[..last]), window.spans[last].size, before[last].step)
    prove every later in row..row + more + 1 {
      window.row_start(later) == window.row_start(row) + (later - row) * window.row_stride()
    } by {
      lemmas.takes_apart(
        reading(before[..last]),
        window.spans[last].size,
        before[last].step + later - row,
      )
    }
  }
}

proof fn is_a_piece(window: Window, row: Int, end: Int, rows: Int) {
  require window.size > 0, window.has_strip(row, end)
  require rows == 1 or (window.row_stride() == window.row_size and rows == end - row)

  spec first = row * window.row_size
  spec size = rows * window.row_size

  claim size > 0 and first + size <= window.size
  claim window.row_start(row) + size == window.row_start(row + rows - 1) + window.row_size
  claim window.row_start(row) + size <= Int.max_value()
  claim every index in first..first + size {
    window.position(index) == window.row_start(row) + index - first
  }

  row_is_in_range(window.spans, row + rows - 1)
}

// A last span that steps from each row to the end of it only makes the rows longer.
proof fn joins_the_row(spans: [Span], row_size: Int) {
  require spans.size > 0, row_size > 0

  spec last = spans[spans.size - 1]
  spec rest = spans[..spans.size - 1]
  spec longer = row_size * last.size

  require every step in 0..last.size { last.at(step) == last.at(0) + step * row_size }

  claim combinations(spans) * row_size == combinations(rest) * longer
  claim 0 < longer <= combinations(spans) * row_size
  claim last.at(0) + longer <= highest(last.leaves) + row_size
  claim every index: Count {
    reached(spans, index / row_size) + index % row_size
      == last.at(0) + reached(rest, index / longer) + index % longer
  } by {
    // A place in the longer row is a step of the span, and then a place in the shorter row.
    lemmas.divide_twice(index, row_size, last.size)
  }

  ranges.travel_is_in_range(last.leaves, last.from + last.size - 1)
}
