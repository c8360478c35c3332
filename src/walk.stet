// Going through a window's elements in order, and taking neighbors together.
//
// A walk goes from row to row (window.stet) in one of two ways. The rows along one strip of the
// last span (span.stet) are evenly spaced, so there it only adds a stride. At the strip's end, it
// turns the dials (dial.stet), which find where the next strip begins.
//
// It offers its caller one *piece* at a time, whose elements are next to each other in storage.
// That's a row, or a whole strip if its rows touch.
part proofs/walk

import ./dial { Dial, reading }
import ./flat { Count }
import ./proofs/lemmas
import ./span { combinations, row_is_in_range }
import ./window { Window }

// A place in a window. The `left` elements from `index` on are next to each other, from `offset`.
pub type Walk {
  pub readonly window: Window,
  pub readonly index: Count = 0,
  pub readonly offset: Count = 0,
  pub readonly left: Count = 0,
  // The row after those. Up to `strip_end`, each row is `stride` past the one before.
  row: Count = 0,
  strip_end: Count = 0,
  stride: Int,
  // These show the strip's last row.
  dials: List<Dial>,
}
  claim @index + @left <= @window.size and @offset + @left <= Int.max_value()
  claim every index in @index..@index + @left {
    @window.position(index) == @offset + index - @index
  }
  claim @index + @left == @row * @window.row_size and @stride == @window.row_stride()
  claim dial.are_for(@dials, @window.spans)
  claim if @row == 0 {
    @strip_end == 0 and reading(@dials) == 0 and @offset == @window.row_start(0)
  } else {
    @window.has_strip(@row - 1, @strip_end)
      and reading(@dials) == @strip_end - 1
      and @offset + @left == @window.row_start(@row - 1) + @window.row_size
  }

// Whether some elements are `left`, unless the walk has ended.
pub spec fn Walk.is_ready(self) -> Bool { @left > 0 or @index == @window.size }

// Begins at the window's first element.
pub fn Walk.new(take window: Window) -> Walk {
  claim result.window == old window and result.index == 0 and result.is_ready()

  stride = window.row_stride()
  offset = window.first_offset()
  dials = dial.dials_for(window.spans)
  var walk = Walk { window, offset, stride, dials }
  if walk.window.size > 0 { walk.next_piece() }
  walk
}

// Passes some of the elements that are `left`.
pub fn Walk.skip(edit self, count: Count) {
  proved require count <= @left
  claim @window == old @window and @index == old @index + count and @is_ready()

  @index += count
  @offset += count
  @left -= count
  if @left == 0 and @index < @window.size { @next_piece() }
}

// The last span has a gap somewhere, or it would be part of the row, so no more than four pieces
// can touch.
fn Walk.next_piece(edit self) {
  proved require @left == 0 and @index < @window.size
  claim @window == old @window and @index == old @index and @left > 0

  if @row >= @strip_end { return @next_strip() }

  proof row_is_in_range(@window.spans, @row)
  @offset = @offset - @window.row_size + @stride
  @row += 1
  @left = @window.row_size
}

fn Walk.next_strip(edit self) {
  proved require @left == 0 and @index < @window.size and @row >= @strip_end
  claim @window == old @window and @index == old @index and @left > 0

  prove @row < combinations(@window.spans)
  proof row_is_in_range(@window.spans, @row)
  if @row > 0 {
    var offset: Int = @offset - @window.row_size
    dial.turn(edit @dials, edit offset, @window.spans)
    @offset = offset
  }

  prove reading(@dials) == @row and @offset == @window.row_start(@row)
  spec before = @dials
  more = if edit @dials.last() is some(last) { last.finish_strip() } else { 0 }
  proof is_a_strip(@window, before, @dials, more)
  @strip_end = @row + 1 + more
  rows = if @stride == @window.row_size { @strip_end - @row } else { 1 }
  proof is_a_piece(@window, @row, @strip_end, rows)
  @row += rows
  @left = rows * @window.row_size
}
