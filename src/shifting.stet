// Copying a box to another place in the same layout and storage.
//
// The two boxes may overlap, so each element has to be read before it's written over. Every element
// shifts by the same number of indexes, and no two share an offset. So a box that goes to earlier
// indexes is copied from its first element on, and one that goes to later indexes from its last.
//
// Moves only come first to last, but a layout is symmetric: the element that's some indexes before
// the last is as far from it as the one that many after the first, in the opposite direction. So
// the moves of a box's mirror image, mirrored back, are the box's own from last to first.
part of layouts

// Copies a box to another place in this layout, and duplicates neither the storage nor the box.
// Even where the two places overlap, each element gets the item that its source held beforehand.
// A copy that's refused changes nothing.
pub fn Layout.copy_box_within<T: Copy>(self, box: CopyBox, edit storage: [T]) fails Problem {
  var moves = @box_moves_to(self, box)
  @check_storage(:source, storage.size)
  if @size == 0 { return }

  is_backward = box.from < box.to
  if is_backward { moves = @box_moves_to(self, @mirrored_box(box)) }
  last = @offset(@size - 1)
  for next in take moves {
    move = if is_backward { next.mirrored(@start, last) } else { next }
    move.apply_within(edit storage)
  }
}

// The box whose corners are as far from the end of each axis as this one's are from its beginning.
fn Layout.mirrored_box(self, box: CopyBox) -> CopyBox {
  sizes = @shape()
  CopyBox {
    from: List.filled_by(sizes.size, axis => sizes[axis] - box.shape[axis] - box.from[axis]),
    to: List.filled_by(sizes.size, axis => sizes[axis] - box.shape[axis] - box.to[axis]),
    shape: box.shape,
  }
}

// The mirror image of a move, in a layout whose first and last elements are at these offsets.
fn Move.mirrored(self, first: Int, last: Int) -> Move {
  Move {
    from: first - (@from + @size - 1) + last,
    to: first - (@to + @size - 1) + last,
    size: @size,
  }
}

// A move can overlap itself too, so one that goes upward begins with its last item.
fn Move.apply_within<T: Copy>(self, edit storage: [T]) fails Problem {
  @check_ends(storage.size, storage.size)
  if @to <= @from {
    for step in 0..@size { storage[@to + step] = storage[@from + step] }
  } else {
    for step in reverse 0..@size { storage[@to + step] = storage[@from + step] }
  }
}
