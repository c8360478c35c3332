// Copying items from one layout's storage into another's.
part of layouts

// Copies each element from `storage` to the same coordinates of a layout of the same shape, whose
// storage is `into`.
pub fn Layout.copy_to<T: Copy>(self, destination: Layout, storage: [T], edit into: [T])
    fails Problem {
  from storage

  claim succeeds
    == (@dimensions() == destination.dimensions()
      and destination.is_safe_to_write()
      and storage.size >= @storage_size
      and into.size >= destination.storage_size)
  claim if fails { identical(into, old into) }
  claim if succeeds {
    every index in 0..@size {
      identical(into[destination.position(index)], storage[@position(index)])
    }
  }

  claim if succeeds {
    every offset in 0..into.size {
      identical(into[offset], (old into)[offset])
        or any index in 0..@size { destination.position(index) == offset }
    }
  }

  @copy_box_to(destination, @whole_box(destination), storage, edit into)
}

// Copies a box from this layout's `storage` to another layout, whose storage is `into`. A copy
// that's refused changes nothing.
pub fn Layout.copy_box_to<T: Copy>(
  self,
  destination: Layout,
  box: CopyBox,
  storage: [T],
  edit into: [T],
) fails Problem {
  from storage  // Items may borrow, as a Str does.

  claim succeeds
    == (@can_move(destination, box)
      and storage.size >= @storage_size
      and into.size >= destination.storage_size)
  claim if fails { identical(into, old into) }
  claim if succeeds {
    every index in 0..product(box.shape) {
      identical(
        into[destination.position_in(box.to, box.shape, index)],
        storage[@position_in(box.from, box.shape, index)],
      )
    }
  }

  // No other item changes.
  claim if succeeds {
    every offset in 0..into.size {
      identical(into[offset], (old into)[offset]) or any index in 0..product(box.shape) {
        destination.position_in(box.to, box.shape, index) == offset
      }
    }
  }

  @check_move(destination, box)
  @check_storage(:source, storage.size)
  destination.check_storage(:destination, into.size)
  proof box_is_in_storage(self, box.from, box.shape)
  proof box_is_in_storage(destination, box.to, box.shape)
  if @route(destination, box) is some(route) {
    route.apply(storage, edit into)
  } else {
    proof box_never_overlaps(destination, box.to, box.shape)
    @moves_by_index(destination, box).apply(storage, edit into)
  }
}

fn Moves.apply<T: Copy>(take self, storage: [T], edit into: [T]) fails Problem {
  from storage

  spec all = old self

  proved require @done() == 0 and every index in 0..@total() {
    0 <= @from(index) < storage.size and 0 <= @to(index) < into.size
  }

  proved require every later in 0..@total() {
    every earlier in 0..later { @to(earlier) != @to(later) }
  }

  claim succeeds
  claim every index in 0..all.total() { identical(into[all.to(index)], storage[all.from(index)]) }
  claim every offset in 0..into.size {
    identical(into[offset], (old into)[offset])
      or any index in 0..all.total() { all.to(index) == offset }
  }

  spec before = into
  spec var done = 0
  for move in take self {
    invariant _rest.are_like(all) and _rest.done() == done and into.size == before.size
    invariant every index in 0..done { identical(into[all.to(index)], storage[all.from(index)]) }
    invariant every offset in 0..into.size {
      identical(into[offset], before[offset]) or any index in 0..done { all.to(index) == offset }
    }

    prove all.has_move(done, move)
    prove all.from(done) == move.from and all.to(done) == move.to
    prove all.from(done + move.size - 1) == move.from + move.size - 1
    prove all.to(done + move.size - 1) == move.to + move.size - 1
    prove every offset in move.to..move.to + move.size { all.to(done + offset - move.to) == offset }

    // This move writes over nothing that an earlier one wrote.
    prove every index in 0..done { not (move.to <= all.to(index) < move.to + move.size) } by {
      prove if move.to <= all.to(index) < move.to + move.size {
        all.to(done + all.to(index) - move.to) == all.to(index)
      }
    }

    move.apply(storage, edit into)
    spec done += move.size
  }
}

fn Move.apply<T: Copy>(self, storage: [T], edit into: [T]) fails Problem {
  from storage

  claim succeeds
    == (@from >= 0 and @to >= 0 and 0 <= @size <= min(storage.size - @from, into.size - @to))
  claim if succeeds {
    every offset in 0..into.size {
      identical(
        into[offset],
        if @to <= offset < @to + @size {
          storage[@from + offset - @to]
        } else {
          (old into)[offset]
        },
      )
    }
  }

  @check_ends(storage.size, into.size)
  spec before = into
  for step in 0..@size {
    invariant into.size == before.size and every offset in 0..into.size {
      identical(
        into[offset],
        if @to <= offset < @to + step { storage[@from + offset - @to] } else { before[offset] },
      )
    }

    into[@to + step] = storage[@from + step]
  }
}

// The claims show that this never fails in a copy. As in `gather`, it's there because a user's
// release checks a generic function again for its own T, and would be rejected over a guard.
fn Move.check_ends(self, source_size: Size, destination_size: Size) fails Problem {
  if not (@from >= 0 and 0 <= @size <= source_size - @from) {
    fail :out_of_range(@from, source_size)
  }

  if not (@to >= 0 and @size <= destination_size - @to) {
    fail :out_of_range(@to, destination_size)
  }
}
