// Why a walk's strips are evenly spaced, and its pieces have no gaps. This is all proof code.
part of walk

// A strip of the last span is a strip of rows.
proof fn is_a_strip(window: Window, before: [Dial], after: [Dial], more: Int) {
  spec last = before.size - 1

  require dial.are_for(before, window.spans), dial.are_for(after, window.spans), more >= 0
  require if last < 0 {
    more == 0
  } else {
    after[..last] == before[..last]
      and after[last].step == before[last].step + more
      and window.spans[last].has_strip(before[last].step, more + 1)
  }

  claim reading(after) == reading(before) + more
  claim window.has_strip(reading(before), reading(before) + more + 1)

  dial.shows_a_row(after, window.spans)
  if last >= 0 {
    row = reading(before)
    lemmas.takes_apart(reading(before[..last]), window.spans[last].size, before[last].step)
    prove every later in row..row + more + 1 {
      window.row_start(later) == window.row_start(row) + (later - row) * window.row_stride()
    } by {
      lemmas.takes_apart(
        reading(before[..last]),
        window.spans[last].size,
        before[last].step + later - row,
      )
    }
  }
}

proof fn is_a_piece(window: Window, row: Int, end: Int, rows: Int) {
  require window.size > 0, window.has_strip(row, end)
  require rows == 1 or (window.row_stride() == window.row_size and rows == end - row)

  spec first = row * window.row_size
  spec size = rows * window.row_size

  claim size > 0 and first + size <= window.size
  claim window.row_start(row) + size == window.row_start(row + rows - 1) + window.row_size
  claim window.row_start(row) + size <= Int.max_value()
  claim every index in first..first + size {
    window.position(index) == window.row_start(row) + index - first
  }

  row_is_in_range(window.spans, row + rows - 1)
}
