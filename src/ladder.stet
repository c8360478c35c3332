// A layout's leaves in the order of their strides, which is how they look from its storage.
import ./flat { Count, Leaf, elements, travel }
import ./proofs/lemmas
import ./proofs/ranges { fits, lowest, extent }

// A leaf, walked toward higher offsets. One step adds `stride` to the offset, and `weight` to the
// index.
pub data Rung { size: Count, stride: Count, weight: Int } where size >= 2 and weight != 0

// The leaves that have more than one element, from the smallest stride to the largest, with the
// offset and the index of the lowest element.
pub data Ladder { rungs: List<Rung>, offset: Int, index: Int }

// How many steps up this rung the element at an index is.
pub spec fn Rung.steps(self, index: Int) -> Int {
  claim if index >= 0 { 0 <= result < @size }

  if @weight > 0 { index / @weight % @size } else { @size - 1 - index / -@weight % @size }
}

// What those steps add to the offset.
pub spec fn climbed(rungs: [Rung], index: Int) -> Int {
  rungs.sum(rung => rung.steps(index) * rung.stride)
}

// What they add to the index.
pub spec fn counted(rungs: [Rung], index: Int) -> Int {
  rungs.sum(rung => rung.steps(index) * rung.weight)
}

// How many elements these rungs reach.
pub spec fn combinations(rungs: [Rung]) -> Int {
  claim result >= 1

  last = rungs.last() else return 1
  combinations(rungs[..rungs.size - 1]) * last.size
}

// Whether the ladder leads to each element's offset, and to its index.
pub spec fn Ladder.describes(self, start: Int, leaves: [Leaf]) -> Bool {
  combinations(@rungs) == elements(leaves) and every index: Count {
    start + travel(leaves, index) == @offset + climbed(@rungs, index)
      and index % combinations(@rungs) == @index + counted(@rungs, index)
  }
}

// How much higher the top of these rungs is than their foot.
pub spec fn height(rungs: [Rung]) -> Int { rungs.sum(rung => (rung.size - 1) * rung.stride) }

// The most that they can take from the index, as a negative number, and add to it.
pub spec fn least_count(rungs: [Rung]) -> Int {
  rungs.sum(rung => min((rung.size - 1) * rung.weight, 0))
}

pub spec fn most_count(rungs: [Rung]) -> Int {
  rungs.sum(rung => max((rung.size - 1) * rung.weight, 0))
}

// Whether the ladder covers the same range of offsets and of indexes as the leaves.
pub spec fn Ladder.spans(self, start: Int, leaves: [Leaf]) -> Bool {
  @offset == start + lowest(leaves)
    and height(@rungs) == extent(leaves)
    and @index + least_count(@rungs) == 0
    and @index + most_count(@rungs) == elements(leaves) - 1
}

pub fn of(start: Int, leaves: [Leaf]) -> Ladder {
  proved require elements(leaves) > 0 and fits(start, leaves)
  claim result.describes(start, leaves) and result.spans(start, leaves)

  var ladder = Ladder { rungs: [], offset: start, index: 0 }, weight = 1
  for at, leaf in reverse leaves {
    invariant weight == elements(leaves[at..]) and ladder.describes(start, leaves[at..])
    invariant ladder.spans(start, leaves[at..])

    proof ranges.slice_is_within(leaves, at, leaves.size)
    spec before = ladder
    proof lemmas.elements_of_slices(leaves, at)
    proof lemmas.elements_of_joined([leaf], leaves[at + 1..])
    if leaf.size > 1 { ladder.add(leaf, weight) }
    proof one_more_rung(before, ladder, start, leaf, leaves[at + 1..])
    proof spans_one_more(before, ladder, start, leaf, leaves[at + 1..])

    // Those two lemmas speak of this leaf and the faster ones, which are all that are done.
    prove [leaf] + leaves[at + 1..] == leaves[at..]
    weight *= leaf.size
  }

  spec unsorted = ladder.rungs
  ladder.rungs.sort_by(rung => rung.stride)
  proof order_is_ignored(ladder.rungs, unsorted)
  ladder
}

// Whether some stride doesn't step past all that the rungs below it reach.
pub fn is_tangled(rungs: [Rung]) -> Bool {
  proved require height(rungs) <= Int.max_value()
  claim result == any at in 0..rungs.size { rungs[at].stride <= height(rungs[..at]) }

  var reach = 0
  for rung in rungs {
    if rung.stride <= reach { return true }
    reach += (rung.size - 1) * rung.stride
  }

  false
}

// Adds a leaf whose steps each add `weight` to the index.
fn Ladder.add(edit self, leaf: Leaf, weight: Int) {
  proved require leaf.size > 1 and 0 <= @index < weight and leaf.size * weight <= Int.max_value()
  proved require @offset + min(ranges.reach(leaf), 0) >= 0
  claim is_extended(self, old self, leaf, weight)

  if leaf.stride < 0 {
    @offset += (leaf.size - 1) * leaf.stride
    @index += (leaf.size - 1) * weight
    @rungs.push(Rung { size: leaf.size, stride: -leaf.stride, weight: -weight })
  } else {
    @rungs.push(Rung { size: leaf.size, stride: leaf.stride, weight })
  }
}

spec fn is_extended(ladder: Ladder, before: Ladder, leaf: Leaf, weight: Int) -> Bool {
  rung = ladder.rungs.last() else return false
  back = if leaf.stride < 0 { leaf.size - 1 } else { 0 }
  ladder.rungs == before.rungs + [rung]
    and rung.size == leaf.size
    and rung.stride == max(leaf.stride, -leaf.stride)
    and rung.weight == (if leaf.stride < 0 { -weight } else { weight })
    and ladder.offset == before.offset + back * leaf.stride
    and ladder.index == before.index + back * weight
}

proof fn one_more_rung(before: Ladder, ladder: Ladder, start: Int, leaf: Leaf, fast: [Leaf]) {
  require before.describes(start, fast), leaf.size > 0
  require if leaf.size == 1 {
    ladder == before
  } else {
    is_extended(ladder, before, leaf, elements(fast))
  }

  claim ladder.describes(start, [leaf] + fast)

  lemmas.elements_of_joined([leaf], fast)
  prove combinations(ladder.rungs) == elements(fast) * leaf.size
  prove every index: Count {
    start + travel([leaf] + fast, index) == ladder.offset + climbed(ladder.rungs, index)
      and index % combinations(ladder.rungs) == ladder.index + counted(ladder.rungs, index)
  } by {
    lemmas.travel_of_joined([leaf], fast, index)
    lemmas.divide_twice(index, elements(fast), leaf.size)
  }
}

proof fn spans_one_more(before: Ladder, ladder: Ladder, start: Int, leaf: Leaf, fast: [Leaf]) {
  require before.spans(start, fast), leaf.size > 0
  require if leaf.size == 1 {
    ladder == before
  } else {
    is_extended(ladder, before, leaf, elements(fast))
  }

  claim ladder.spans(start, [leaf] + fast)

  lemmas.elements_of_joined([leaf], fast)
  ranges.of_joined([leaf], fast)
}

proof fn order_is_ignored(a: [Rung], b: [Rung]) {
  require is_permutation(a, b)
  claim every index: Count {
    climbed(a, index) == climbed(b, index) and counted(a, index) == counted(b, index)
  }

  claim combinations(a) == combinations(b) and height(a) == height(b)
  claim least_count(a) == least_count(b) and most_count(a) == most_count(b)
  decreases a.size

  if a.last() is some(last) {
    if b.find(last) is some(at) {
      order_is_ignored(a[..a.size - 1], b.without(at))
      without_rung(b, at)
    }
  }
}

proof fn without_rung(rungs: [Rung], at: Int) {
  require 0 <= at < rungs.size
  claim combinations(rungs) == combinations(rungs.without(at)) * rungs[at].size

  last = rungs.size - 1
  if at < last { without_rung(rungs[..last], at) }
}

// Whether these leaves take each height on the rungs to what was added to the index on the way.
pub spec fn leads_back(leaves: [Leaf], rungs: [Rung]) -> Bool {
  elements(leaves) == combinations(rungs) and every index: Count {
    0 <= climbed(rungs, index) < elements(leaves)
      and travel(leaves, climbed(rungs, index)) == counted(rungs, index)
  }
}

// They still do with a rung that steps just past the others.
pub proof fn leads_back_further(leaves: [Leaf], rungs: [Rung], rung: Rung) {
  require leads_back(leaves, rungs), rung.stride == elements(leaves)

  spec leaf = Leaf { size: rung.size, stride: rung.weight }

  claim leads_back([leaf] + leaves, rungs + [rung])

  lemmas.elements_of_joined([leaf], leaves)
  prove every index: Count {
    0 <= climbed(rungs + [rung], index) < elements([leaf] + leaves)
      and travel([leaf] + leaves, climbed(rungs + [rung], index)) == counted(rungs + [rung], index)
  } by {
    lemmas.travel_of_pair([leaf], leaves, rung.steps(index), climbed(rungs, index))
  }
}

pub proof fn first_combinations(rungs: [Rung], end: Int) {
  require 0 <= end <= rungs.size
  claim combinations(rungs[..end]) <= combinations(rungs)

  if end < rungs.size { first_combinations(rungs[..rungs.size - 1], end) }
}

// Above rungs that can't reach it, a rung's steps are the whole number of its strides in an offset.
pub proof fn steps_are_found(rungs: [Rung], at: Int, index: Int) {
  require 0 <= at < rungs.size, height(rungs[..at]) < rungs[at].stride, index >= 0
  claim climbed(rungs[..at + 1], index) / rungs[at].stride == rungs[at].steps(index)
  claim climbed(rungs[..at + 1], index) % rungs[at].stride == climbed(rungs[..at], index)

  stays_below_the_top(rungs[..at], index)
}

// On rungs that aren't tangled, two elements at one height took the same steps.
pub proof fn one_way_up(rungs: [Rung], a: Int, b: Int) {
  require a >= 0, b >= 0, every at in 0..rungs.size { height(rungs[..at]) < rungs[at].stride }
  claim if climbed(rungs, a) == climbed(rungs, b) { counted(rungs, a) == counted(rungs, b) }

  if rungs.size > 0 {
    last = rungs.size - 1
    one_way_up(rungs[..last], a, b)
    steps_are_found(rungs, last, a)
    steps_are_found(rungs, last, b)
  }
}

pub proof fn stays_below_the_top(rungs: [Rung], index: Int) {
  require index >= 0
  claim 0 <= climbed(rungs, index) <= height(rungs)

  if rungs.size > 0 { stays_below_the_top(rungs[..rungs.size - 1], index) }
}
