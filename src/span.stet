// One side of a box: a range of coordinates along one axis, which may be nested.
//
// A *step* counts those coordinates from 0. A *strip* is a range of steps that only the fastest
// leaf tells apart, so that they're evenly spaced. The axis `(2,3):(10,2)` has the offsets 0, 2, 4,
// 10, 12 and 14. Its span of four coordinates from 1 has the strips 2, 4 and 10, 12.
part proofs/span

import ./flat { Count, Leaf, agree, elements, travel }
import ./proofs/lemmas
import ./proofs/ranges { capacity, highest, is_within, lowest }

// `size` coordinates along one axis, beginning at `from`.
pub type Span {
  pub readonly leaves: List<Leaf>,
  pub readonly from: Count,
  pub readonly size: Count,
}
  claim @leaves.size > 0 and @size > 0 and @from + @size <= elements(@leaves)
  claim capacity(@leaves) <= Int.max_value() and ranges.extent(@leaves) < Int.max_value()

// How far a step is from the axis's first element.
pub spec fn Span.at(self, step: Int) -> Int { travel(@leaves, @from + step) }

// Whether each of `count` steps, from `first` on, is the fastest stride past the one before.
pub spec fn Span.has_strip(self, first: Int, count: Int) -> Bool {
  every later in first..first + count {
    @at(later) == @at(first) + (later - first) * @leaves[@leaves.size - 1].stride
  }
}

// How many elements these spans have.
pub spec fn combinations(spans: [Span]) -> Int {
  claim result >= 1

  last = spans.last() else return 1
  combinations(spans[..spans.size - 1]) * last.size
}

// How far the element at an index is from the layout's first one.
pub spec fn reached(spans: [Span], index: Int) -> Int {
  last = spans.last() else return 0
  reached(spans[..spans.size - 1], index / last.size) + last.at(index % last.size)
}

// The least and the most that can be.
pub spec fn least(spans: [Span]) -> Int {
  claim result <= 0

  spans.sum(span => lowest(span.leaves))
}

pub spec fn most(spans: [Span]) -> Int {
  claim result >= 0

  spans.sum(span => highest(span.leaves))
}

// The leaves are merged, so that a strip is as long as it can be.
pub fn Span.new(leaves: [Leaf], from: Count, size: Count) -> Span {
  proved require size > 0 and from + size <= elements(leaves)
  proved require capacity(leaves) <= Int.max_value() and ranges.extent(leaves) < Int.max_value()
  claim result.from == from and result.size == size
  claim agree(result.leaves, leaves) and is_within(0, result.leaves, leaves)

  Span { leaves: flat.at_least_one(flat.merged(leaves)), from, size }
}

// All the steps of one leaf. There's nothing to merge, so this is quicker than `Span.new`.
pub fn Span.of_leaf(leaf: Leaf) -> Span {
  proved require leaf.size > 0 and ranges.extent([leaf]) < Int.max_value()
  claim result.leaves == [leaf] and result.from == 0 and result.size == leaf.size

  Span { leaves: [leaf], from: 0, size: leaf.size }
}

pub fn Span.distance(self, step: Int) -> Int {
  proved require 0 <= step < @size
  claim result == @at(step) and lowest(@leaves) <= result <= highest(@leaves)

  proof ranges.travel_is_in_range(@leaves, @from + step)

  // Most spans have one leaf, which needs no division.
  if @leaves is [leaf] {
    (@from + step) * leaf.stride
  } else {
    flat.distance(@leaves, @from + step)
  }
}

pub fn Span.fastest(self) -> Leaf { @leaves[@leaves.size - 1] }

// How many steps are left in this one's strip, counting itself.
fn Span.strip_size(self, step: Int) -> Int {
  proved require 0 <= step < @size
  claim 1 <= result <= @size - step
  claim @has_strip(step, result)

  min(@size - step, @fastest().size - (@from + step) % @fastest().size)
}

// Whether each step is `stride` past the one before. Strips that don't merge can still line up, as
// the middle two of 0, 2, 3, 5 do for a stride of 1. But three never do, so the loop is short.
pub fn Span.steps_by(self, stride: Int) -> Bool {
  claim if result {
    every step in 0..@size { @at(step) == @at(0) + step * stride }
  }

  var step = 0
  loop {
    invariant every earlier in 0..=step { @at(earlier) == @at(0) + earlier * stride }
    decreases @size - step

    count = @strip_size(step)
    if count > 1 and @fastest().stride != stride { return false }
    step += count
    if step == @size { return true }
    if @distance(step) - @distance(step - 1) != stride { return false }
  }
}

// The same steps with fewer leaves, and how far from the axis's first element those begin. Once the
// fast leaves have `size` elements, the others step at most once, so a leaf of size 2 stands for
// them. A short span would otherwise carry through all of its leaves on every pass.
fn Span.trimmed(take self) -> (Span, Int) {
  claim (old self).is_like(result.0, result.1)

  var cut = @leaves.size - 1, period: Int = @fastest().size
  while period < @size {
    invariant 0 <= cut < @leaves.size and period == elements(@leaves[cut..])
    decreases cut

    prove cut > 0
    cut -= 1
    proof lemmas.elements_of_joined([@leaves[cut]], @leaves[cut + 1..])
    prove [@leaves[cut]] + @leaves[cut + 1..] == @leaves[cut..]
    proof ranges.slice_is_within(@leaves, cut, @leaves.size)
    period *= @leaves[cut].size
  }

  if cut == 0 { return (self, 0) }

  proof lemmas.elements_of_slices(@leaves, cut)
  proof ranges.slice_is_within(@leaves, 0, cut)
  (laps, from) = (@from / period, @from % period)
  here = flat.distance(@leaves[..cut], laps)
  var leaves = copy @leaves[cut..]
  if from + @size > period {
    proof ranges.travel_is_in_range(@leaves[..cut], laps)
    proof ranges.travel_is_in_range(@leaves[..cut], laps + 1)
    leaves.insert(0, Leaf { size: 2, stride: flat.distance(@leaves[..cut], laps + 1) - here })
  }

  proof trimming_keeps_steps(self, @leaves[..cut], @leaves[cut..], leaves)
  (Span { leaves, from, size: @size }, here)
}

// Whether another span has the same steps when it begins at `shift`, and needs no more room.
spec fn Span.is_like(self, other: Span, shift: Int) -> Bool {
  other.size == @size
    and is_within(shift, other.leaves, @leaves)
    and every step in 0..@size { shift + other.at(step) == @at(step) }
}

// Trims each span. One of a single step is left out, since it only moves `start`.
pub fn simplified(take spans: List<Span>, edit start: Int) -> List<Span> {
  proved require start + least(spans) >= 0 and start + most(spans) < Int.max_value()
  claim start + least(result) >= 0 and start + most(result) < Int.max_value()
  claim combinations(result) == combinations(old spans)
  claim every index: Count {
    start + reached(result, index) == old start + reached(old spans, index)
  }

  spec all = spans
  spec first = start
  var kept = List<Span>()
  kept.reserve(spans.size)
  for at, span in take spans {
    invariant start + least(kept) >= first + least(all[..at])
    invariant start + most(kept) <= first + most(all[..at])
    invariant combinations(kept) == combinations(all[..at])
    invariant every index: Count {
      start + reached(kept, index) == first + reached(all[..at], index)
    }

    prove least(all) <= least(all[..at + 1]) and most(all[..at + 1]) <= most(all)
    prove start + lowest(span.leaves) >= 0 and start + highest(span.leaves) < Int.max_value()
    if span.size == 1 {
      start += span.distance(0)
    } else {
      (short, shift) = span.trimmed()
      start += shift
      kept.push(short)
    }
  }

  kept
}
