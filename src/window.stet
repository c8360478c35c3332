// The offsets of a box in one layout, and a walk over them that takes neighbors together.
//
// A range of a nested axis may have no sizes and strides of its own, so a box isn't a layout.
import ./dial { Dial, reading }
import ./flat { Count, Leaf, agree, elements, travel }
import ./proofs/lemmas
import ./proofs/ranges { capacity, highest, is_within, lowest }

// `size` coordinates along one axis, beginning at `from`. A *step* counts from there.
pub type Span {
  pub readonly leaves: List<Leaf>,
  pub readonly from: Count,
  pub readonly size: Count,
}
  claim @leaves.size > 0 and @size > 0 and @from + @size <= elements(@leaves)
  claim capacity(@leaves) <= Int.max_value() and ranges.extent(@leaves) < Int.max_value()

// A box's elements, as rows of `row_size` that are next to each other in storage. The spans go from
// row to row, and the last counts fastest.
pub type Window { start: Int, spans: List<Span>, row_size: Count, pub readonly size: Count }
  claim @row_size > 0 and (@size == 0 or @size == combinations(@spans) * @row_size)
  claim @start + least(@spans) >= 0 and @start + most(@spans) + @row_size <= Int.max_value()

// A place in a window. The `left` elements from `index` on are next to each other, from `offset`.
pub type Walk {
  pub readonly window: Window,
  pub readonly index: Count = 0,
  pub readonly offset: Count = 0,
  pub readonly left: Count = 0,
  // The row after those. Up to `strip_end`, each row is `stride` past the one before.
  row: Count = 0,
  strip_end: Count = 0,
  stride: Int,
  // These show the strip's last row.
  dials: List<Dial>,
}
  claim @index + @left <= @window.size and @offset + @left <= Int.max_value()
  claim every index in @index..@index + @left {
    @window.position(index) == @offset + index - @index
  }
  claim @index + @left == @row * @window.row_size and @stride == @window.row_stride()
  claim dial.are_for(@dials, @window.spans)
  claim if @row == 0 {
    @strip_end == 0 and reading(@dials) == 0 and @offset == @window.row_start(0)
  } else {
    @window.has_strip(@row - 1, @strip_end)
      and reading(@dials) == @strip_end - 1
      and @offset + @left == @window.row_start(@row - 1) + @window.row_size
  }

// How far a step is from the axis's first element.
pub spec fn Span.at(self, step: Int) -> Int { travel(@leaves, @from + step) }

// Whether each of `count` steps, from `first` on, is the fastest stride past the one before.
pub spec fn Span.has_strip(self, first: Int, count: Int) -> Bool {
  every later in first..first + count {
    @at(later) == @at(first) + (later - first) * @leaves[@leaves.size - 1].stride
  }
}

// How many elements these spans have.
pub spec fn combinations(spans: [Span]) -> Int {
  claim result >= 1

  last = spans.last() else return 1
  combinations(spans[..spans.size - 1]) * last.size
}

// How far the element at an index is from the layout's first one.
pub spec fn reached(spans: [Span], index: Int) -> Int {
  last = spans.last() else return 0
  reached(spans[..spans.size - 1], index / last.size) + last.at(index % last.size)
}

// The least and the most that can be.
pub spec fn least(spans: [Span]) -> Int {
  claim result <= 0

  spans.sum(span => lowest(span.leaves))
}

pub spec fn most(spans: [Span]) -> Int {
  claim result >= 0

  spans.sum(span => highest(span.leaves))
}

// The offset of the box's element at an index.
pub spec fn Window.position(self, index: Int) -> Int {
  @row_start(index / @row_size) + index % @row_size
}

spec fn Window.row_start(self, row: Int) -> Int { @start + reached(@spans, row) }

// Whether each of the rows in `first..end` is the same stride past the one before.
spec fn Window.has_strip(self, first: Int, end: Int) -> Bool {
  0 <= first < end <= combinations(@spans) and every row in first..end {
    @row_start(row) == @row_start(first) + (row - first) * @row_stride()
  }
}

// Whether some elements are `left`, unless the walk has ended.
pub spec fn Walk.is_ready(self) -> Bool { @left > 0 or @index == @window.size }

// The leaves are merged, so that a strip is as long as it can be.
pub fn Span.new(leaves: [Leaf], from: Count, size: Count) -> Span {
  proved require size > 0 and from + size <= elements(leaves)
  proved require capacity(leaves) <= Int.max_value() and ranges.extent(leaves) < Int.max_value()
  claim result.from == from and result.size == size
  claim agree(result.leaves, leaves) and is_within(0, result.leaves, leaves)

  Span { leaves: flat.at_least_one(flat.merged(leaves)), from, size }
}

pub fn Span.distance(self, step: Int) -> Int {
  proved require 0 <= step < @size
  claim result == @at(step) and lowest(@leaves) <= result <= highest(@leaves)

  proof ranges.travel_is_in_range(@leaves, @from + step)

  // Most spans have one leaf, which needs no division.
  if @leaves is [leaf] {
    (@from + step) * leaf.stride
  } else {
    flat.distance(@leaves, @from + step)
  }
}

fn Span.fastest(self) -> Leaf { @leaves[@leaves.size - 1] }

// A *strip* is the steps from this one on that only the fastest leaf tells apart.
fn Span.strip_size(self, step: Int) -> Int {
  proved require 0 <= step < @size
  claim 1 <= result <= @size - step
  claim @has_strip(step, result)

  min(@size - step, @fastest().size - (@from + step) % @fastest().size)
}

// Whether each step is `stride` past the one before. Strips that don't merge can still line up, as
// the middle two of 0, 2, 3, 5 do for a stride of 1. But three never do, so the loop is short.
fn Span.steps_by(self, stride: Int) -> Bool {
  claim if result {
    every step in 0..@size { @at(step) == @at(0) + step * stride }
  }

  var step = 0
  loop {
    invariant every earlier in 0..=step { @at(earlier) == @at(0) + earlier * stride }
    decreases @size - step

    count = @strip_size(step)
    if count > 1 and @fastest().stride != stride { return false }
    step += count
    if step == @size { return true }
    if @distance(step) - @distance(step - 1) != stride { return false }
  }
}

// The same steps with fewer leaves, and how far from the axis's first element those begin. Once the
// fast leaves have `size` elements, the others step at most once, so a leaf of size 2 stands for
// them. A short span would otherwise carry through all of its leaves on every pass.
fn Span.trimmed(take self) -> (Span, Int) {
  claim (old self).is_like(result.0, result.1)

  var cut = @leaves.size - 1, period: Int = @fastest().size
  while period < @size {
    invariant 0 <= cut < @leaves.size and period == elements(@leaves[cut..])
    decreases cut

    prove cut > 0
    cut -= 1
    proof lemmas.elements_of_joined([@leaves[cut]], @leaves[cut + 1..])
    prove [@leaves[cut]] + @leaves[cut + 1..] == @leaves[cut..]
    proof ranges.slice_is_within(@leaves, cut, @leaves.size)
    period *= @leaves[cut].size
  }

  if cut == 0 { return (self, 0) }

  proof lemmas.elements_of_slices(@leaves, cut)
  proof ranges.slice_is_within(@leaves, 0, cut)
  (laps, from) = (@from / period, @from % period)
  here = flat.distance(@leaves[..cut], laps)
  var leaves = copy @leaves[cut..]
  if from + @size > period {
    proof ranges.travel_is_in_range(@leaves[..cut], laps)
    proof ranges.travel_is_in_range(@leaves[..cut], laps + 1)
    leaves.insert(0, Leaf { size: 2, stride: flat.distance(@leaves[..cut], laps + 1) - here })
  }

  proof trimming_keeps_steps(self, @leaves[..cut], @leaves[cut..], leaves)
  (Span { leaves, from, size: @size }, here)
}

// Whether another span has the same steps when it begins at `shift`, and needs no more room.
spec fn Span.is_like(self, other: Span, shift: Int) -> Bool {
  other.size == @size
    and is_within(shift, other.leaves, @leaves)
    and every step in 0..@size { shift + other.at(step) == @at(step) }
}

// Trims each span. One of a single step is left out, since it only moves `start`.
fn trimmed(take spans: List<Span>, edit start: Int) -> List<Span> {
  proved require start + least(spans) >= 0 and start + most(spans) < Int.max_value()
  claim start + least(result) >= 0 and start + most(result) < Int.max_value()
  claim combinations(result) == combinations(old spans)
  claim every index: Count {
    start + reached(result, index) == old start + reached(old spans, index)
  }

  spec all = spans
  spec first = start
  var kept = List<Span>()
  kept.reserve(spans.size)
  for at, span in take spans {
    invariant start + least(kept) >= first + least(all[..at])
    invariant start + most(kept) <= first + most(all[..at])
    invariant combinations(kept) == combinations(all[..at])
    invariant every index: Count {
      start + reached(kept, index) == first + reached(all[..at], index)
    }

    prove least(all) <= least(all[..at + 1]) and most(all[..at + 1]) <= most(all)
    prove start + lowest(span.leaves) >= 0 and start + highest(span.leaves) < Int.max_value()
    if span.size == 1 {
      start += span.distance(0)
    } else {
      (short, shift) = span.trimmed()
      start += shift
      kept.push(short)
    }
  }

  kept
}

// Makes the rows as long as they can be, by taking in each last span whose rows follow one another.
pub fn Window.new(start: Int, take given: List<Span>) -> Window {
  proved require combinations(given) <= Int.max_value()
  proved require start + least(given) >= 0 and start + most(given) < Int.max_value()
  claim result.size == combinations(old given)
  claim every index: Count { result.position(index) == start + reached(old given, index) }

  spec all = given
  var first = start
  var spans = trimmed(given, edit first), size = 1
  for at, span in spans {
    invariant size == combinations(spans[..at])

    proof first_combinations(spans, at + 1)
    size *= span.size
  }

  var row_size = 1
  while spans.last() is some(last) and last.steps_by(row_size) {
    invariant row_size > 0 and size == combinations(spans) * row_size
    invariant first + least(spans) >= 0 and first + most(spans) + row_size <= Int.max_value()
    invariant every index: Count {
      start + reached(all, index) == first + reached(spans, index / row_size) + index % row_size
    }

    decreases spans.size

    proof joins_the_row(spans, row_size)
    first += last.distance(0)
    row_size *= last.size
    _ = spans.pop()
  }

  Window { start: first, spans, row_size, size }
}

// All the elements of some leaves.
pub fn whole(start: Int, leaves: [Leaf]) -> Window {
  proved require ranges.fits(start, leaves) and elements(leaves) > 0
  claim result.size == elements(leaves)
  claim every index in 0..result.size { result.position(index) == start + travel(leaves, index) }

  var spans = List<Span>()
  for at, leaf in leaves {
    invariant combinations(spans) == elements(leaves[..at])
    invariant least(spans) == lowest(leaves[..at]) and most(spans) == highest(leaves[..at])
    invariant every index: Count { reached(spans, index) == travel(leaves[..at], index) }

    proof ranges.of_one(leaves, at)
    proof ranges.slice_is_within(leaves, at, at + 1)
    prove leaves[at..at + 1] == [leaf]
    spans.push(Span { leaves: [leaf], from: 0, size: leaf.size })
  }

  Window(start, spans)
}

pub fn empty() -> Window {
  claim result.size == 0

  Window { start: 0, spans: [], row_size: 1, size: 0 }
}

fn Window.first_offset(self) -> Count {
  claim result == @row_start(0)

  var offset = @start
  for at, span in @spans {
    invariant offset == @start + reached(@spans[..at], 0)
    invariant offset + least(@spans[at..]) >= 0 and offset + most(@spans[at..]) < Int.max_value()

    offset += span.distance(0)
  }

  offset
}

fn Window.row_stride(self) -> Int {
  if @spans.last() is some(last) { last.fastest().stride } else { 0 }
}

// Begins at the window's first element.
pub fn Walk.new(take window: Window) -> Walk {
  claim result.window == old window and result.index == 0 and result.is_ready()

  stride = window.row_stride()
  offset = window.first_offset()
  dials = dial.dials_for(window.spans)
  var walk = Walk { window, offset, stride, dials }
  if walk.window.size > 0 { walk.next_piece() }
  walk
}

// Passes some of the elements that are `left`.
pub fn Walk.skip(edit self, count: Count) {
  proved require count <= @left
  claim @window == old @window and @index == old @index + count and @is_ready()

  @index += count
  @offset += count
  @left -= count
  if @left == 0 and @index < @window.size { @next_piece() }
}

// A *piece* is a row, or the rest of a strip whose rows follow one another. The last span has a gap
// somewhere, or it would be part of the row, so no more than four pieces can touch.
fn Walk.next_piece(edit self) {
  proved require @left == 0 and @index < @window.size
  claim @window == old @window and @index == old @index and @left > 0

  if @row >= @strip_end { return @next_strip() }

  proof row_is_in_range(@window.spans, @row)
  @offset = @offset - @window.row_size + @stride
  @row += 1
  @left = @window.row_size
}

fn Walk.next_strip(edit self) {
  proved require @left == 0 and @index < @window.size and @row >= @strip_end
  claim @window == old @window and @index == old @index and @left > 0

  prove @row < combinations(@window.spans)
  proof row_is_in_range(@window.spans, @row)
  if @row > 0 {
    var offset: Int = @offset - @window.row_size
    dial.turn(edit @dials, edit offset, @window.spans)
    @offset = offset
  }

  prove reading(@dials) == @row and @offset == @window.row_start(@row)
  spec before = @dials
  more = if edit @dials.last() is some(last) { last.finish_strip() } else { 0 }
  proof is_a_strip(@window, before, @dials, more)
  @strip_end = @row + 1 + more
  rows = if @stride == @window.row_size { @strip_end - @row } else { 1 }
  proof is_a_piece(@window, @row, @strip_end, rows)
  @row += rows
  @left = rows * @window.row_size
}

// A strip of the last span is a strip of rows.
proof fn is_a_strip(window: Window, before: [Dial], after: [Dial], more: Int) {
  spec last = before.size - 1

  require dial.are_for(before, window.spans), dial.are_for(after, window.spans), more >= 0
  require if last < 0 {
    more == 0
  } else {
    after[..last] == before[..last]
      and after[last].step == before[last].step + more
      and window.spans[last].has_strip(before[last].step, more + 1)
  }

  claim reading(after) == reading(before) + more
  claim window.has_strip(reading(before), reading(before) + more + 1)

  dial.shows_a_row(after, window.spans)
  if last >= 0 {
    row = reading(before)
    lemmas.takes_apart(reading(before[..last]), window.spans[last].size, before[last].step)
    prove every later in row..row + more + 1 {
      window.row_start(later) == window.row_start(row) + (later - row) * window.row_stride()
    } by {
      lemmas.takes_apart(
        reading(before[..last]),
        window.spans[last].size,
        before[last].step + later - row,
      )
    }
  }
}

pub proof fn Span.strip_is_straight(self, step: Int, count: Int) {
  require step >= 0, (@from + step) % @fastest().size + count <= @fastest().size
  claim @has_strip(step, count)
}

proof fn is_a_piece(window: Window, row: Int, end: Int, rows: Int) {
  require window.size > 0, window.has_strip(row, end)
  require rows == 1 or (window.row_stride() == window.row_size and rows == end - row)

  spec first = row * window.row_size
  spec size = rows * window.row_size

  claim size > 0 and first + size <= window.size
  claim window.row_start(row) + size == window.row_start(row + rows - 1) + window.row_size
  claim window.row_start(row) + size <= Int.max_value()
  claim every index in first..first + size {
    window.position(index) == window.row_start(row) + index - first
  }

  row_is_in_range(window.spans, row + rows - 1)
}

proof fn trimming_keeps_steps(span: Span, slow: [Leaf], fast: [Leaf], leaves: [Leaf]) {
  require span.leaves == slow + fast, span.size <= elements(fast)

  spec period = elements(fast)
  spec laps = span.from / period
  spec from = span.from % period
  spec here = travel(slow, laps)

  require if from + span.size <= period {
    leaves == fast
  } else {
    leaves.size > 0
      and leaves[1..] == fast
      and leaves[0].size == 2
      and leaves[0].stride == travel(slow, laps + 1) - here
  }

  claim from + span.size <= elements(leaves) and is_within(here, leaves, span.leaves)
  claim every step in 0..span.size { here + travel(leaves, from + step) == span.at(step) } by {
    lemmas.travel_of_joined(slow, fast, span.from + step)
    lemmas.travel_wraps(fast, laps, from + step)
    if from + step < period {
      lemmas.takes_apart(laps, period, from + step)
    } else {
      lemmas.takes_apart(laps + 1, period, from + step - period)
      lemmas.takes_apart(1, period, from + step - period)
    }

    if from + span.size > period {
      prove leaves == [leaves[0]] + fast
      lemmas.travel_of_joined([leaves[0]], fast, from + step)
    }
  }

  lemmas.elements_of_joined(slow, fast)
  ranges.of_joined(slow, fast)
  ranges.travel_is_in_range(slow, laps)
  if from + span.size > period {
    prove leaves == [leaves[0]] + fast
    prove elements(slow) >= 2
    lemmas.elements_of_joined([leaves[0]], fast)
    ranges.of_joined([leaves[0]], fast)
    ranges.travel_is_in_range(slow, laps + 1)
  }
}

// A last span that steps from each row to the end of it only makes the rows longer.
proof fn joins_the_row(spans: [Span], row_size: Int) {
  require spans.size > 0, row_size > 0

  spec last = spans[spans.size - 1]
  spec rest = spans[..spans.size - 1]
  spec longer = row_size * last.size

  require every step in 0..last.size { last.at(step) == last.at(0) + step * row_size }

  claim combinations(spans) * row_size == combinations(rest) * longer
  claim 0 < longer <= combinations(spans) * row_size
  claim last.at(0) + longer <= highest(last.leaves) + row_size
  claim every index: Count {
    reached(spans, index / row_size) + index % row_size
      == last.at(0) + reached(rest, index / longer) + index % longer
  } by {
    // A place in the longer row is a step of the span, and then a place in the shorter row.
    lemmas.divide_twice(index, row_size, last.size)
  }

  ranges.travel_is_in_range(last.leaves, last.from + last.size - 1)
}

pub proof fn row_is_in_range(spans: [Span], row: Int) {
  require row >= 0
  claim least(spans) <= reached(spans, row) <= most(spans)

  if spans.last() is some(last) {
    row_is_in_range(spans[..spans.size - 1], row / last.size)
    ranges.travel_is_in_range(last.leaves, last.from + row % last.size)
  }
}

proof fn first_combinations(spans: [Span], end: Int) {
  require 0 <= end <= spans.size
  claim combinations(spans[..end]) <= combinations(spans)

  if end < spans.size { first_combinations(spans[..spans.size - 1], end) }
}
