// Copying elements from one layout into another.
part of layouts

// A box of this shape, with one corner at `from` in the source, and at `to` in the destination.
// Each has a number for each axis.
pub data CopyBox { from: List<Int>, to: List<Int>, shape: List<Int> }

// `size` elements that are next to each other, from the offset `from` in the source's storage and
// from `to` in the destination's.
pub data Move { from: Int, to: Int, size: Int }

// The moves of a copy, in the order of the box's elements. Each is worked out when it's asked for.
pub type Moves { source: Walk, destination: Walk }
  claim @source.window.size == @destination.window.size and @source.index == @destination.index
  claim @source.is_ready() and @destination.is_ready()

// How many elements the moves carry in all, and how many those so far have.
pub spec fn Moves.total(self) -> Int { @source.window.size }

pub spec fn Moves.done(self) -> Int { @source.index }

// Where the element at an index of the box comes from, and where it goes.
pub spec fn Moves.from(self, index: Int) -> Int { @source.window.position(index) }

pub spec fn Moves.to(self, index: Int) -> Int { @destination.window.position(index) }

// Whether these are the moves of this box, however many have been taken.
pub spec fn Moves.are_for(self, source: Layout, destination: Layout, box: CopyBox) -> Bool {
  source.has_box(box.from, box.shape)
    and destination.has_box(box.to, box.shape)
    and @total() == product(box.shape)
    and every index in 0..@total() {
      @from(index) == source.position_in(box.from, box.shape, index)
        and @to(index) == destination.position_in(box.to, box.shape, index)
    }
}

// Whether two are for the same elements, however many moves have been taken.
pub spec fn Moves.are_like(self, other: Moves) -> Bool {
  @source.window == other.source.window and @destination.window == other.destination.window
}

// Whether a move carries the elements from `first` on, and couldn't carry the one after them.
pub spec fn Moves.has_move(self, first: Int, move: Move) -> Bool {
  end = first + move.size
  0 <= first < end <= @total()
    and (every index in first..end {
      @from(index) == move.from + index - first and @to(index) == move.to + index - first
    })
    and (end == @total() or @from(end) != move.from + move.size or @to(end) != move.to + move.size)
}

// Whether a box lies inside both layouts, and the destination is safe to write to.
pub spec fn Layout.can_move(self, destination: Layout, box: CopyBox) -> Bool {
  @has_box(box.from, box.shape)
    and destination.has_box(box.to, box.shape)
    and destination.is_safe_to_write()
}

// The longest moves that copy each element to the same coordinates in a layout of the same shape.
pub fn Layout.moves_to(self, destination: Layout) -> Moves fails Problem {
  claim succeeds == (@dimensions() == destination.dimensions() and destination.is_safe_to_write())
  claim if succeeds {
    result.done() == 0 and result.total() == @size and every index in 0..@size {
      result.from(index) == @position(index) and result.to(index) == destination.position(index)
    }
  }

  @box_moves_to(destination, @whole_box(destination))
}

// The longest moves that copy a box of this layout into another. A box may begin and end anywhere
// in a nested axis, but has to lie inside both layouts.
pub fn Layout.box_moves_to(self, destination: Layout, box: CopyBox) -> Moves fails Problem {
  claim succeeds == @can_move(destination, box)
  claim if succeeds {
    result.are_for(self, destination, box) and result.done() == 0
  }

  // No offset is written twice.
  claim if succeeds {
    every a in 0..result.total() {
      every b in 0..result.total() {
        if result.to(a) == result.to(b) { a == b }
      }
    }
  }

  @check_move(destination, box)
  proof box_never_overlaps(destination, box.to, box.shape)
  @moves_by_index(destination, box)
}

fn Layout.check_move(self, destination: Layout, box: CopyBox) fails Problem {
  claim succeeds == @can_move(destination, box)
  claim if succeeds { destination.never_overlaps() }

  check_rank(destination.rank(), @rank())
  @check_box(:source, box.from, box.shape)
  destination.check_box(:destination, box.to, box.shape)
  if not destination.is_safe_to_write() { fail :unsafe_destination }
}

fn Layout.moves_by_index(self, destination: Layout, box: CopyBox) -> Moves {
  proved require @has_box(box.from, box.shape) and destination.has_box(box.to, box.shape)
  claim result.are_for(self, destination, box) and result.done() == 0

  Moves {
    source: Walk(@window(box.from, box.shape)),
    destination: Walk(destination.window(box.to, box.shape)),
  }
}

pub Moves is Iterator {
  fn next(edit self) -> Move? {
    // This shows a caller's check that a loop over the moves ends.
    claim @source.window.size == old @source.window.size
      and (result is none
        or old @source.index < @source.index and old @source.index < @source.window.size)
    claim @are_like(old self)
    claim (result is none) == ((old self).done() == @total())
    claim if result is some(move) {
      @has_move((old self).done(), move) and @done() == (old self).done() + move.size
    } else {
      @done() == (old self).done()
    }

    if @source.index >= @source.window.size { return none }

    var move = Move { from: @source.offset, to: @destination.offset, size: 0 }
    spec before = self
    loop {
      invariant @source.index == @destination.index and move.size >= 0
      invariant @done() == before.done() + move.size < @total()
      invariant move.from >= 0 and @source.offset == move.from + move.size
      invariant move.to >= 0 and @destination.offset == move.to + move.size

      // The elements so far follow one another in both storages.
      invariant every index in before.done()..@done() {
        before.from(index) == move.from + index - before.done()
          and before.to(index) == move.to + index - before.done()
      }

      decreases @total() - @done()

      count = min(@source.left, @destination.left)
      move.size += count
      @source.skip(count)
      @destination.skip(count)
      if @source.index >= @source.window.size
          or @source.offset != move.from + move.size
          or @destination.offset != move.to + move.size {
        return move
      }
    }
  }
}

// Copies each element from `storage` to the same coordinates of a layout of the same shape, whose
// storage is `into`.
pub fn Layout.copy_to<T: Copy>(self, destination: Layout, storage: [T], edit into: [T])
    fails Problem {
  from storage

  claim succeeds
    == (@dimensions() == destination.dimensions()
      and destination.is_safe_to_write()
      and storage.size >= @storage_size
      and into.size >= destination.storage_size)
  claim if fails { identical(into, old into) }
  claim if succeeds {
    every index in 0..@size {
      identical(into[destination.position(index)], storage[@position(index)])
    }
  }

  claim if succeeds {
    every offset in 0..into.size {
      identical(into[offset], (old into)[offset])
        or any index in 0..@size { destination.position(index) == offset }
    }
  }

  @copy_box_to(destination, @whole_box(destination), storage, edit into)
}

// Copies a box from this layout's `storage` to another layout, whose storage is `into`. A copy
// that's refused changes nothing.
pub fn Layout.copy_box_to<T: Copy>(
  self,
  destination: Layout,
  box: CopyBox,
  storage: [T],
  edit into: [T],
) fails Problem {
  from storage  // Items may borrow, as a Str does.

  claim succeeds
    == (@can_move(destination, box)
      and storage.size >= @storage_size
      and into.size >= destination.storage_size)
  claim if fails { identical(into, old into) }
  claim if succeeds {
    every index in 0..product(box.shape) {
      identical(
        into[destination.position_in(box.to, box.shape, index)],
        storage[@position_in(box.from, box.shape, index)],
      )
    }
  }

  // No other item changes.
  claim if succeeds {
    every offset in 0..into.size {
      identical(into[offset], (old into)[offset]) or any index in 0..product(box.shape) {
        destination.position_in(box.to, box.shape, index) == offset
      }
    }
  }

  @check_move(destination, box)
  @check_storage(:source, storage.size)
  destination.check_storage(:destination, into.size)
  proof box_is_in_storage(self, box.from, box.shape)
  proof box_is_in_storage(destination, box.to, box.shape)
  if @route(destination, box) is some(route) {
    route.apply(storage, edit into)
  } else {
    proof box_never_overlaps(destination, box.to, box.shape)
    @moves_by_index(destination, box).apply(storage, edit into)
  }
}

fn Moves.apply<T: Copy>(take self, storage: [T], edit into: [T]) fails Problem {
  from storage

  spec all = old self

  proved require @done() == 0 and every index in 0..@total() {
    0 <= @from(index) < storage.size and 0 <= @to(index) < into.size
  }

  proved require every later in 0..@total() {
    every earlier in 0..later { @to(earlier) != @to(later) }
  }

  claim succeeds
  claim every index in 0..all.total() { identical(into[all.to(index)], storage[all.from(index)]) }
  claim every offset in 0..into.size {
    identical(into[offset], (old into)[offset])
      or any index in 0..all.total() { all.to(index) == offset }
  }

  spec before = into
  spec var done = 0
  for move in take self {
    invariant _rest.are_like(all) and _rest.done() == done and into.size == before.size
    invariant every index in 0..done { identical(into[all.to(index)], storage[all.from(index)]) }
    invariant every offset in 0..into.size {
      identical(into[offset], before[offset]) or any index in 0..done { all.to(index) == offset }
    }

    prove all.has_move(done, move)
    prove all.from(done) == move.from and all.to(done) == move.to
    prove all.from(done + move.size - 1) == move.from + move.size - 1
    prove all.to(done + move.size - 1) == move.to + move.size - 1
    prove every offset in move.to..move.to + move.size { all.to(done + offset - move.to) == offset }

    // This move writes over nothing that an earlier one wrote.
    prove every index in 0..done { not (move.to <= all.to(index) < move.to + move.size) } by {
      prove if move.to <= all.to(index) < move.to + move.size {
        all.to(done + all.to(index) - move.to) == all.to(index)
      }
    }

    move.apply(storage, edit into)
    spec done += move.size
  }
}

fn Move.apply<T: Copy>(self, storage: [T], edit into: [T]) fails Problem {
  from storage

  claim succeeds
    == (@from >= 0 and @to >= 0 and 0 <= @size <= min(storage.size - @from, into.size - @to))
  claim if succeeds {
    every offset in 0..into.size {
      identical(
        into[offset],
        if @to <= offset < @to + @size {
          storage[@from + offset - @to]
        } else {
          (old into)[offset]
        },
      )
    }
  }

  @check_ends(storage.size, into.size)
  spec before = into
  for step in 0..@size {
    invariant into.size == before.size and every offset in 0..into.size {
      identical(
        into[offset],
        if @to <= offset < @to + step { storage[@from + offset - @to] } else { before[offset] },
      )
    }

    into[@to + step] = storage[@from + step]
  }
}

// The claims show that this never fails in a copy. As in `gather`, it's there because a user's
// release checks a generic function again for its own T, and would be rejected over a guard.
fn Move.check_ends(self, source_size: Size, destination_size: Size) fails Problem {
  if not (@from >= 0 and 0 <= @size <= source_size - @from) {
    fail :out_of_range(@from, source_size)
  }

  if not (@to >= 0 and @size <= destination_size - @to) {
    fail :out_of_range(@to, destination_size)
  }
}

fn Layout.check_storage(self, side: Side, size: Int) fails Problem {
  if size < @storage_size { fail :short_storage(side, @storage_size, size) }
}

fn Layout.whole_box(self, destination: Layout) -> CopyBox fails Problem {
  claim succeeds == (@dimensions() == destination.dimensions())
  claim if succeeds {
    @has_box(result.from, result.shape) and destination.has_box(result.to, result.shape)
  }

  claim if succeeds {
    product(result.shape) == @size and every index in 0..@size {
      @position_in(result.from, result.shape, index) == @position(index)
        and destination.position_in(result.to, result.shape, index) == destination.position(index)
    }
  }

  shape = @shape()
  if destination.shape() != shape { fail :different_shape(shape, destination.shape()) }
  origin = List.filled(shape.size, 0)
  prove every index in 0..@size { index_at(point_in(origin, shape, index), shape) == index } by {
    whole_box_keeps_indexes(origin, shape, index)
  }

  CopyBox { from: origin, to: origin, shape }
}

fn Layout.check_box(self, side: Side, corner: [Int], shape: [Int]) fails Problem {
  claim succeeds == @has_box(corner, shape)

  check_rank(corner.size, @rank())
  check_rank(shape.size, @rank())
  for axis, size in @shape() {
    if shape[axis] < 0 { fail :negative_size(shape[axis]) }
    if not (0 <= corner[axis] <= size - shape[axis]) {
      fail :box_outside(side, axis, corner[axis], shape[axis], size)
    }
  }
}

fn Layout.window(self, corner: [Int], shape: [Int]) -> Window {
  proved require @has_box(corner, shape)
  claim result.size == product(shape)
  claim every index in 0..result.size {
    result.position(index) == @position_in(corner, shape, index)
  }

  if shape.has(0) {
    proof zero_makes_empty(shape)
    return windows.empty()
  }

  var spans = List<Span>(), first = 0
  for at, outline in @outlines {
    invariant first == leaf_total(@outlines[..at])
    invariant are_spans_of(spans, @parts()[..at], corner[..at], shape[..at])

    leaves = @leaves[first..first + outline.leaf_count]
    proof part_fits(self, at)
    prove leaves == @parts()[at].leaves
    spans.push(Span(leaves, corner[at], shape[at]))
    first += leaves.size
  }

  proof spans_fit(spans, @parts(), corner, shape)
  prove every index in 0..product(shape) {
    @start + windows.reached(spans, index) == @position_in(corner, shape, index)
  } by {
    spans_add_up(spans, @parts(), corner, shape, index)
    axes_add_up(@parts(), point_in(corner, shape, index))
  }

  Window(@start, spans)
}
