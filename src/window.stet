// The offsets of a box in one layout, and a walk over them that takes neighbors together.
//
// A range of a nested axis may have no sizes and strides of its own, so a box isn't a layout.
import ./flat { Count, Leaf }

// `size` coordinates along one axis, beginning at `from`. A *step* counts from there.
pub data Span { leaves: List<Leaf>, from: Count, size: Count }

// A box's elements, as rows of `row_size` that are next to each other in storage. The spans go from
// row to row, and the last counts fastest.
pub type Window { start: Int, spans: List<Span>, row_size: Count, pub readonly size: Count }

// A place in a window. The `left` elements from `index` on are next to each other, from `offset`.
pub type Walk {
  pub readonly window: Window,
  pub readonly index: Count = 0,
  pub readonly offset: Int = 0,
  pub readonly left: Count = 0,
  // The row after those. Up to `strip_end`, each row is `stride` past the one before.
  row: Count = 0,
  strip_end: Count = 0,
  stride: Int,
}

// The leaves are merged, so that a strip is as long as it can be.
pub fn Span.new(leaves: [Leaf], from: Count, size: Count) -> Span {
  Span { leaves: flat.at_least_one(flat.merged(leaves)), from, size }
}

fn Span.distance(self, step: Int) -> Int { flat.distance(@leaves, @from + step) }

fn Span.fastest(self) -> Leaf { @leaves[@leaves.size - 1] }

// A *strip* is the steps from this one on that only the fastest leaf tells apart.
fn Span.strip_size(self, step: Int) -> Int {
  min(@size - step, @fastest().size - (@from + step) % @fastest().size)
}

// Whether each step is `stride` past the one before. Strips that don't merge can still line up, as
// the middle two of 0, 2, 3, 5 do for a stride of 1. But three never do, so the loop is short.
fn Span.steps_by(self, stride: Int) -> Bool {
  var step = 0
  loop {
    count = @strip_size(step)
    if count > 1 and @fastest().stride != stride { return false }
    step += count
    if step == @size { return true }
    if @distance(step) - @distance(step - 1) != stride { return false }
  }
}

// Makes the rows as long as they can be, by taking in each last span whose rows follow one another.
pub fn Window.new(start: Int, take spans: List<Span>) -> Window {
  var size = 1
  for span in spans { size *= span.size }

  var first = start, row_size = 1
  while spans.last() is some(last) and last.steps_by(row_size) {
    first += last.distance(0)
    row_size *= last.size
    _ = spans.pop()
  }

  Window { start: first, spans, row_size, size }
}

pub fn empty() -> Window { Window { start: 0, spans: [], row_size: 1, size: 0 } }

fn Window.offset_of_row(self, row: Int) -> Int {
  var rest = row, offset = @start
  for span in reverse @spans {
    offset += span.distance(rest % span.size)
    rest /= span.size
  }

  offset
}

fn Window.strip_size(self, row: Int) -> Int {
  if @spans.last() is some(last) { last.strip_size(row % last.size) } else { 1 }
}

// Begins at the window's first element.
pub fn Walk.new(take window: Window) -> Walk {
  stride = if window.spans.last() is some(last) { last.fastest().stride } else { 0 }
  var walk = Walk { window, stride }
  if walk.window.size > 0 { walk.next_piece() }
  walk
}

// Passes some of the elements that are `left`.
pub fn Walk.skip(edit self, count: Count) {
  @index += count
  @offset += count
  @left -= count
  if @left == 0 and @index < @window.size { @next_piece() }
}

// A *piece* is a row, or the rest of a strip whose rows follow one another. The last span has a gap
// somewhere, or it would be part of the row, so no more than four pieces can touch.
fn Walk.next_piece(edit self) {
  if @row < @strip_end { @offset = @offset - @window.row_size + @stride } else { @find_strip() }

  rows = if @stride == @window.row_size { @strip_end - @row } else { 1 }
  @row += rows
  @left = rows * @window.row_size
}

// Only a strip's first row takes divisions to find.
fn Walk.find_strip(edit self) {
  @offset = @window.offset_of_row(@row)
  @strip_end = @row + @window.strip_size(@row)
}
