// Copying elements from one layout into another.
part of layouts

// A box of this shape, with one corner at `from` in the source, and at `to` in the destination.
// Each has a number for each axis.
pub data CopyBox { from: List<Int>, to: List<Int>, shape: List<Int> }

// `size` elements that are next to each other, from the offset `from` in the source's storage and
// from `to` in the destination's.
pub data Move { from: Int, to: Int, size: Int }

// The moves of a copy, in the order of the box's elements. Each is worked out when it's asked for.
pub type Moves { source: Walk, destination: Walk }

// The longest moves that copy each element to the same coordinates in a layout of the same shape.
pub fn Layout.moves_to(self, destination: Layout) -> Moves fails Problem {
  @box_moves_to(destination, @whole_box(destination))
}

// The longest moves that copy a box of this layout into another. A box may begin and end anywhere
// in a nested axis, but has to lie inside both layouts.
pub fn Layout.box_moves_to(self, destination: Layout, box: CopyBox) -> Moves fails Problem {
  check_rank(destination.rank(), @rank())
  @check_box(:source, box.from, box.shape)
  destination.check_box(:destination, box.to, box.shape)
  if not destination.is_safe_to_write() { fail :unsafe_destination }

  Moves {
    source: Walk(@window(box.from, box.shape)),
    destination: Walk(destination.window(box.to, box.shape)),
  }
}

pub Moves is Iterator {
  fn next(edit self) -> Move? {
    if @source.index >= @source.window.size { return none }

    var move = Move { from: @source.offset, to: @destination.offset, size: 0 }
    loop {
      count = min(@source.left, @destination.left)
      move.size += count
      @source.skip(count)
      @destination.skip(count)
      if @source.index >= @source.window.size
          or @source.offset != move.from + move.size
          or @destination.offset != move.to + move.size {
        return move
      }
    }
  }
}

// Copies each element from `storage` to the same coordinates of a layout of the same shape, whose
// storage is `into`.
pub fn Layout.copy_to<T: Copy>(self, destination: Layout, storage: [T], edit into: [T])
    fails Problem {
  from storage

  @copy_box_to(destination, @whole_box(destination), storage, edit into)
}

// Copies a box from this layout's `storage` to another layout, whose storage is `into`. A copy
// that's refused changes nothing.
pub fn Layout.copy_box_to<T: Copy>(
  self,
  destination: Layout,
  box: CopyBox,
  storage: [T],
  edit into: [T],
) fails Problem {
  // Items may borrow, as a Str does.
  from storage

  moves = @box_moves_to(destination, box)
  @check_storage(:source, storage.size)
  destination.check_storage(:destination, into.size)
  for move in moves {
    for step in 0..move.size { into[move.to + step] = storage[move.from + step] }
  }
}

fn Layout.check_storage(self, side: Side, size: Int) fails Problem {
  if size < @storage_size { fail :short_storage(side, @storage_size, size) }
}

fn Layout.whole_box(self, destination: Layout) -> CopyBox fails Problem {
  shape = @shape()
  if destination.shape() != shape { fail :different_shape(shape, destination.shape()) }
  origin = List.filled(shape.size, 0)
  CopyBox { from: origin, to: origin, shape }
}

fn Layout.check_box(self, side: Side, corner: [Int], shape: [Int]) fails Problem {
  check_rank(corner.size, @rank())
  check_rank(shape.size, @rank())
  for axis, size in @shape() {
    if shape[axis] < 0 { fail :negative_size(shape[axis]) }
    if not (0 <= corner[axis] <= size - shape[axis]) {
      fail :box_outside(side, axis, corner[axis], shape[axis], size)
    }
  }
}

fn Layout.window(self, corner: [Int], shape: [Int]) -> Window {
  if shape.has(0) { return windows.empty() }

  axes = @axes()
  Window(@start, List.filled_by(axes.size, at => Span(axes[at].leaves, corner[at], shape[at])))
}
