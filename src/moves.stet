// The moves that would copy a box from one layout into another. They touch no storage.
part of layouts

// `size` elements that are next to each other, from the offset `from` in the source's storage and
// from `to` in the destination's.
pub data Move { from: Int, to: Int, size: Int }

// The moves of a copy, each worked out when it's asked for. Those that a caller gets go with the
// box's last axis fastest. Inside a copy, they may go in the order of a route instead.
pub type Moves { source: Walk, destination: Walk }
  claim @source.window.size == @destination.window.size and @source.index == @destination.index
  claim @source.is_ready() and @destination.is_ready()

// How many elements the moves carry in all, and how many those so far have.
pub spec fn Moves.total(self) -> Int { @source.window.size }

pub spec fn Moves.done(self) -> Int { @source.index }

// Where the element at an index of the box comes from, and where it goes.
pub spec fn Moves.from(self, index: Int) -> Int { @source.window.position(index) }

pub spec fn Moves.to(self, index: Int) -> Int { @destination.window.position(index) }

// Whether these are the moves of this box, however many have been taken.
pub spec fn Moves.are_for(self, source: Layout, destination: Layout, box: CopyBox) -> Bool {
  source.has_box(box.from, box.shape)
    and destination.has_box(box.to, box.shape)
    and @total() == product(box.shape)
    and every index in 0..@total() {
      @from(index) == source.position_in(box.from, box.shape, index)
        and @to(index) == destination.position_in(box.to, box.shape, index)
    }
}

// Whether two are for the same elements, however many moves have been taken.
pub spec fn Moves.are_like(self, other: Moves) -> Bool {
  @source.window == other.source.window and @destination.window == other.destination.window
}

// Whether a move carries the elements from `first` on, and couldn't carry the one after them.
pub spec fn Moves.has_move(self, first: Int, move: Move) -> Bool {
  end = first + move.size
  0 <= first < end <= @total()
    and (every index in first..end {
      @from(index) == move.from + index - first and @to(index) == move.to + index - first
    })
    and (end == @total() or @from(end) != move.from + move.size or @to(end) != move.to + move.size)
}

// The longest moves that copy each element to the same coordinates in a layout of the same shape.
pub fn Layout.moves_to(self, destination: Layout) -> Moves fails Problem {
  claim succeeds == (@dimensions() == destination.dimensions() and destination.is_safe_to_write())
  claim if succeeds {
    result.done() == 0 and result.total() == @size and every index in 0..@size {
      result.from(index) == @position(index) and result.to(index) == destination.position(index)
    }
  }

  @box_moves_to(destination, @whole_box(destination))
}

// The longest moves that copy a box of this layout into another. A box may begin and end anywhere
// in a nested axis, but has to lie inside both layouts.
pub fn Layout.box_moves_to(self, destination: Layout, box: CopyBox) -> Moves fails Problem {
  claim succeeds == @can_move(destination, box)
  claim if succeeds {
    result.are_for(self, destination, box) and result.done() == 0
  }

  // No offset is written twice.
  claim if succeeds {
    every a in 0..result.total() {
      every b in 0..result.total() {
        if result.to(a) == result.to(b) { a == b }
      }
    }
  }

  @check_move(destination, box)
  proof box_never_overlaps(destination, box.to, box.shape)
  @moves_by_index(destination, box)
}

fn Layout.moves_by_index(self, destination: Layout, box: CopyBox) -> Moves {
  proved require @has_box(box.from, box.shape) and destination.has_box(box.to, box.shape)
  claim result.are_for(self, destination, box) and result.done() == 0

  Moves {
    source: Walk(@window(box.from, box.shape)),
    destination: Walk(destination.window(box.to, box.shape)),
  }
}

pub Moves is Iterator {
  fn next(edit self) -> Move? {
    // This shows a caller's check that a loop over the moves ends.
    claim @source.window.size == old @source.window.size
      and (result is none
        or old @source.index < @source.index and old @source.index < @source.window.size)
    claim @are_like(old self)
    claim (result is none) == ((old self).done() == @total())
    claim if result is some(move) {
      @has_move((old self).done(), move) and @done() == (old self).done() + move.size
    } else {
      @done() == (old self).done()
    }

    if @source.index >= @source.window.size { return none }

    var move = Move { from: @source.offset, to: @destination.offset, size: 0 }
    spec before = self
    loop {
      invariant @source.index == @destination.index and move.size >= 0
      invariant @done() == before.done() + move.size < @total()
      invariant move.from >= 0 and @source.offset == move.from + move.size
      invariant move.to >= 0 and @destination.offset == move.to + move.size

      // The elements so far follow one another in both storages.
      invariant every index in before.done()..@done() {
        before.from(index) == move.from + index - before.done()
          and before.to(index) == move.to + index - before.done()
      }

      decreases @total() - @done()

      count = min(@source.left, @destination.left)
      move.size += count
      @source.skip(count)
      @destination.skip(count)
      if @source.index >= @source.window.size
          or @source.offset != move.from + move.size
          or @destination.offset != move.to + move.size {
        return move
      }
    }
  }
}

fn Layout.window(self, corner: [Int], shape: [Int]) -> Window {
  proved require @has_box(corner, shape)
  claim result.size == product(shape)
  claim every index in 0..result.size {
    result.position(index) == @position_in(corner, shape, index)
  }

  if shape.has(0) {
    proof zero_makes_empty(shape)
    return windows.empty()
  }

  var spans = List<Span>()
  spans.reserve(@rank())
  for at, leaves in @leaves_by_axis() {
    invariant _rest.is_at(self, at)
    invariant are_spans_of(spans, @parts()[..at], corner[..at], shape[..at])

    spans.push(Span(leaves, corner[at], shape[at]))
  }

  proof spans_fit(spans, @parts(), corner, shape)
  prove every index in 0..product(shape) {
    @start + reached(spans, index) == @position_in(corner, shape, index)
  } by {
    spans_add_up(spans, @parts(), corner, shape, index)
    axes_add_up(@parts(), point_in(corner, shape, index))
  }

  Window(@start, spans)
}
