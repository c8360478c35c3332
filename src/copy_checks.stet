// What a copy is given, and which boxes, destinations and storages it accepts.
part of layouts

// A box of this shape, with one corner at `from` in the source, and at `to` in the destination.
// Each has a number for each axis.
pub data CopyBox { from: List<Int>, to: List<Int>, shape: List<Int> }

// Whether a copy may write to this layout. That's so if it's empty, or if each stride steps past
// all that the smaller ones reach, so these are just the layouts that `index_of` accepts.
pub fn Layout.is_safe_to_write(self) -> Bool {
  claim if result { @never_overlaps() }

  if @size == 0 { return true }

  ladder = ladders.of(@start, @leaves)
  if ladders.is_tangled(ladder.rungs) { return false }
  prove every a in 0..@size {
    every b in 0..@size {
      if @position(a) == @position(b) { a == b }
    }
  } by {
    ladders.one_way_up(ladder.rungs, a, b)
  }

  true
}

// Whether no two elements share an offset.
pub spec fn Layout.never_overlaps(self) -> Bool {
  every a in 0..@size {
    every b in 0..@size {
      if @position(a) == @position(b) { a == b }
    }
  }
}

// Whether a box lies inside both layouts, and the destination is safe to write to.
pub spec fn Layout.can_move(self, destination: Layout, box: CopyBox) -> Bool {
  @has_box(box.from, box.shape)
    and destination.has_box(box.to, box.shape)
    and destination.is_safe_to_write()
}

fn Layout.check_move(self, destination: Layout, box: CopyBox) fails Problem {
  claim succeeds == @can_move(destination, box)
  claim if succeeds { destination.never_overlaps() }

  check_rank(destination.rank(), @rank())
  @check_box(:source, box.from, box.shape)
  destination.check_box(:destination, box.to, box.shape)
  if not destination.is_safe_to_write() { fail :unsafe_destination }
}

fn Layout.check_box(self, side: Side, corner: [Int], shape: [Int]) fails Problem {
  claim succeeds == @has_box(corner, shape)

  check_rank(corner.size, @rank())
  check_rank(shape.size, @rank())
  for axis, leaves in @leaves_by_axis() {
    invariant _rest.is_at(self, axis)
    invariant box_is_inside(corner[..axis], shape[..axis], @dimensions()[..axis])

    size = size_of(leaves)
    if shape[axis] < 0 { fail :negative_size(shape[axis]) }
    if not (0 <= corner[axis] <= size - shape[axis]) {
      fail :box_outside(side, axis, corner[axis], shape[axis], size)
    }
  }
}

fn Layout.check_storage(self, side: Side, size: Int) fails Problem {
  if size < @storage_size { fail :short_storage(side, @storage_size, size) }
}

fn Layout.whole_box(self, destination: Layout) -> CopyBox fails Problem {
  claim succeeds == (@dimensions() == destination.dimensions())
  claim if succeeds {
    @has_box(result.from, result.shape) and destination.has_box(result.to, result.shape)
  }

  claim if succeeds {
    product(result.shape) == @size and every index in 0..@size {
      @position_in(result.from, result.shape, index) == @position(index)
        and destination.position_in(result.to, result.shape, index) == destination.position(index)
    }
  }

  shape = @shape()
  if destination.shape() != shape { fail :different_shape(shape, destination.shape()) }
  origin = List.filled(shape.size, 0)
  prove every index in 0..@size { index_at(point_in(origin, shape, index), shape) == index } by {
    whole_box_keeps_indexes(origin, shape, index)
  }

  CopyBox { from: origin, to: origin, shape }
}
