// Copying a box to another place in the same layout and storage.
//
// The two boxes may overlap, so each element has to be read before it's written over. Every element
// shifts by the same number of indexes, and no two share an offset. So a box that goes to earlier
// indexes is copied from its first element on, and one that goes to later indexes from its last.
//
// Moves only come first to last, but a layout is symmetric: the element that's some indexes before
// the last is as far from it as the one that many after the first, in the opposite direction. So
// the moves of a box's mirror image, mirrored back, are the box's own from last to first.
part of layouts

// The moves of a box within one layout, in an order that's safe. If there's a mirror, `moves` are
// those of the box's mirror image.
type Shift { moves: Moves, mirror: Mirror? }

// The offsets of a layout's first and last elements.
type Mirror { first: Count, last: Count }

// Copies a box to another place in this layout, and duplicates neither the storage nor the box.
// Even where the two places overlap, each element gets the item that its source held beforehand.
// A copy that's refused changes nothing.
pub fn Layout.copy_box_within<T: Copy>(self, box: CopyBox, edit storage: [T]) fails Problem {
  shift = @shift(box)
  @check_storage(:source, storage.size)
  for move in take shift { move.apply_within(edit storage) }
}

fn Layout.shift(self, box: CopyBox) -> Shift fails Problem {
  moves = @box_moves_to(self, box)
  if box.to <= box.from or @size == 0 { return Shift { moves, mirror: none } }

  image = CopyBox {
    from: @mirrored_corner(box.from, box.shape),
    to: @mirrored_corner(box.to, box.shape),
    shape: box.shape,
  }

  mirror = Mirror { first: @start, last: @offset(@size - 1) }
  Shift { moves: @box_moves_to(self, image), mirror }
}

Shift is Iterator {
  fn next(edit self) -> Move? {
    move = try @moves.next()
    mirror = @mirror else return move
    Move {
      from: mirror.image_of(move.from, move.size),
      to: mirror.image_of(move.to, move.size),
      size: move.size,
    }
  }
}

// The corner of a box that's as far from the end of each axis as this one is from its beginning.
fn Layout.mirrored_corner(self, corner: [Int], shape: [Int]) -> List<Int> {
  sizes = @shape()
  List.filled_by(sizes.size, axis => sizes[axis] - shape[axis] - corner[axis])
}

// Where the mirror image of `size` neighbors begins.
fn Mirror.image_of(self, offset: Int, size: Int) -> Int { @first - offset + @last - (size - 1) }

// A move can overlap itself too, so one that goes upward begins with its last item.
fn Move.apply_within<T: Copy>(self, edit storage: [T]) fails Problem {
  @check_ends(storage.size, storage.size)
  if @to <= @from {
    for step in 0..@size { storage[@to + step] = storage[@from + step] }
  } else {
    for step in reverse 0..@size { storage[@to + step] = storage[@from + step] }
  }
}
