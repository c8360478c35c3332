// Reading a layout from the side of its storage: which index is at an offset, and which offsets
// are left free.
part of layouts

// The layout that takes each offset back to its index. It's refused unless this one uses each
// offset from 0 to `size - 1` exactly once. For a layout with gaps, see `index_of`.
pub fn Layout.inverse(self) -> Layout fails Problem {
  claim if succeeds { result.size == @size }
  claim if succeeds {
    every index in 0..@size {
      @position(index) < @size and result.position(@position(index)) == index
    }
  }

  if @size == 0 { return self }

  ladder = ladders.of(@start, @leaves)
  if ladder.offset != 0 { fail :not_one_to_one }
  var leaves = List<Leaf>(), covered = 1
  for at, rung in ladder.rungs {
    invariant covered == elements(leaves) and ladders.leads_back(leaves, ladder.rungs[..at])

    if rung.stride != covered { fail :not_one_to_one }
    proof ladders.leads_back_further(leaves, ladder.rungs[..at], rung)
    prove ladder.rungs[..at] + [rung] == ladder.rungs[..at + 1]
    leaves.insert(0, Leaf { size: rung.size, stride: rung.weight })
    covered *= rung.size
  }

  derived(ladder.index, leaves, nesting.unnested(leaves.size))
}

// The index of the element at an offset, or none if no element is there. It's refused unless each
// stride steps past all that the smaller ones reach, as it does in any slice of a packed array.
pub fn Layout.index_of(self, offset: Int) -> Int? fails Problem {
  if @size == 0 { return none }

  ladder = ladders.of(@start, @leaves)
  var reach = 0
  for rung in ladder.rungs {
    if rung.stride <= reach { fail :tangled }
    reach += (rung.size - 1) * rung.stride
  }

  if offset < ladder.offset { return none }
  var rest = offset - ladder.offset, index = ladder.index
  for rung in reverse ladder.rungs {
    steps = rest / rung.stride
    if steps >= rung.size { return none }
    rest %= rung.stride
    index += steps * rung.weight
  }

  if rest == 0 { index } else { none }
}

// Where to put copies of this layout so that they use each offset from 0 to `total - 1` exactly
// once. The places are in rising order.
pub fn Layout.complement(self, total: Int) -> Layout fails Problem {
  if total < 0 { fail :negative_size(total) }

  (gaps, period) = @gaps()
  if total % period != 0 { fail :does_not_divide(period, total) }
  blocks = Leaf { size: total / period, stride: period }
  proof ranges.of_joined([blocks], gaps)
  places = flat.merged([blocks] + gaps)
  unnested(0, flat.at_least_one(places))
}

// The places of the copies that fill this layout's own gaps, and the size of the block they make.
fn Layout.gaps(self) -> (List<Leaf>, Int) fails Problem {
  claim if succeeds { 0 < elements(result.0) <= result.1 }

  if @size == 0 { fail :not_a_tile }
  ladder = ladders.of(@start, @leaves)
  if ladder.offset != 0 { fail :not_a_tile }

  var gaps = List<Leaf>(), period = 1
  for rung in ladder.rungs {
    invariant 0 < elements(gaps) <= period

    if rung.stride == 0 or rung.stride % period != 0 { fail :not_a_tile }
    gap = Leaf { size: rung.stride / period, stride: period }
    proof lemmas.elements_of_joined([gap], gaps)
    gaps.insert(0, gap)
    period = rung.stride.checked_mul(rung.size) else fail :too_large
  }

  (gaps, period)
}
