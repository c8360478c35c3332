// The range of offsets that some leaves cover, and when that fits in an Int. This is all proof
// code.
//
// A leaf of size 0 is taken as one of size 1 throughout, so that any part of an empty layout can
// still be worked with.
import ../flat { Leaf, agree, elements, same_sizes, travel }
import ./lemmas

// How far a leaf's last element is from its first.
pub spec fn reach(leaf: Leaf) -> Int { max(leaf.size - 1, 0) * leaf.stride }

pub spec fn lowest(leaves: [Leaf]) -> Int {
  claim result <= 0

  leaves.sum(leaf => min(reach(leaf), 0))
}

pub spec fn highest(leaves: [Leaf]) -> Int {
  claim result >= 0

  leaves.sum(leaf => max(reach(leaf), 0))
}

// How far apart the lowest and the highest offset are.
pub spec fn extent(leaves: [Leaf]) -> Int { highest(leaves) - lowest(leaves) }

// The product of the sizes other than 0.
pub spec fn capacity(leaves: [Leaf]) -> Int {
  claim result >= 1
  claim elements(leaves) == 0 or result == elements(leaves)

  last = leaves.last() else return 1
  capacity(leaves[..leaves.size - 1]) * max(last.size, 1)
}

// Whether these make a layout: no offset is negative, and the size and the storage fit in an Int.
pub spec fn fits(start: Int, leaves: [Leaf]) -> Bool {
  capacity(leaves) <= Int.max_value()
    and start + lowest(leaves) >= 0
    and start + highest(leaves) < Int.max_value()
}

// Whether `part`, begun at `shift`, fits wherever `whole` does.
pub spec fn is_within(shift: Int, part: [Leaf], whole: [Leaf]) -> Bool {
  capacity(part) <= capacity(whole)
    and shift + lowest(part) >= lowest(whole)
    and shift + highest(part) <= highest(whole)
}

// The index of an element at the highest offset, or at the lowest.
pub spec fn farthest(leaves: [Leaf], is_upward: Bool) -> Int {
  claim result >= 0

  last = leaves.last() else return 0
  digit = if (last.stride > 0) == is_upward { max(last.size - 1, 0) } else { 0 }
  farthest(leaves[..leaves.size - 1], is_upward) * last.size + digit
}

pub proof fn travel_is_in_range(leaves: [Leaf], index: Int) {
  require index >= 0
  claim lowest(leaves) <= travel(leaves, index) <= highest(leaves)

  if leaves.last() is some(last) and last.size > 0 {
    travel_is_in_range(leaves[..leaves.size - 1], index / last.size)
  }
}

// The range is no wider than it need be.
pub proof fn ends_are_reached(leaves: [Leaf]) {
  require elements(leaves) > 0
  claim farthest(leaves, true) < elements(leaves) and farthest(leaves, false) < elements(leaves)
  claim travel(leaves, farthest(leaves, true)) == highest(leaves)
  claim travel(leaves, farthest(leaves, false)) == lowest(leaves)

  if leaves.last() is some(last) {
    rest = leaves[..leaves.size - 1]
    ends_are_reached(rest)
    lemmas.takes_apart(
      farthest(rest, false),
      last.size,
      if last.stride > 0 { 0 } else { last.size - 1 },
    )
  }
}

pub proof fn agreeing_have_one_range(a: [Leaf], b: [Leaf]) {
  require agree(a, b), 0 < elements(a) <= Int.max_value()
  claim lowest(a) == lowest(b) and highest(a) == highest(b) and capacity(a) == capacity(b)

  ends_are_reached(a)
  ends_are_reached(b)
  travel_is_in_range(a, farthest(b, true))
  travel_is_in_range(a, farthest(b, false))
  travel_is_in_range(b, farthest(a, true))
  travel_is_in_range(b, farthest(a, false))
}

pub proof fn of_joined(slow: [Leaf], fast: [Leaf]) {
  claim capacity(slow + fast) == capacity(slow) * capacity(fast)
  claim capacity(slow) <= capacity(slow + fast) and capacity(fast) <= capacity(slow + fast)
  claim lowest(slow + fast) == lowest(slow) + lowest(fast)
  claim highest(slow + fast) == highest(slow) + highest(fast)

  if fast.size > 0 { of_joined(slow, fast[..fast.size - 1]) }
}

// Leaves can be replaced piece by piece with ones that need no more room.
pub proof fn joined_within(slow: [Leaf], fast: [Leaf], new_slow: [Leaf], new_fast: [Leaf]) {
  require is_within(0, new_slow, slow), is_within(0, new_fast, fast)
  claim is_within(0, new_slow + new_fast, slow + fast)

  of_joined(slow, fast)
  of_joined(new_slow, new_fast)
}

pub proof fn slice_is_within(leaves: [Leaf], from: Int, to: Int) {
  require 0 <= from <= to <= leaves.size
  claim is_within(0, leaves[from..to], leaves)

  of_joined(leaves[..from], leaves[from..to])
  of_joined(leaves[..to], leaves[to..])
}

// One leaf reaches no further than they all do.
pub proof fn of_one(leaves: [Leaf], at: Int) {
  require 0 <= at < leaves.size
  claim lowest(leaves) <= reach(leaves[at]) <= highest(leaves)
  claim elements(leaves) == 0 or leaves[at].size > 0
}

pub proof fn steps_are_in_reach(leaf: Leaf, steps: Int) {
  require 0 <= steps < leaf.size
  claim min(reach(leaf), 0) <= steps * leaf.stride <= max(reach(leaf), 0)
}

pub proof fn same_sizes_same_capacity(a: [Leaf], b: [Leaf]) {
  require same_sizes(a, b)
  claim capacity(a) == capacity(b)

  if a.size > 0 { same_sizes_same_capacity(a[..a.size - 1], b[..b.size - 1]) }
}

// Whether `whole` takes as much room as `a` and `b` do together.
pub spec fn is_made_of(whole: [Leaf], a: [Leaf], b: [Leaf]) -> Bool {
  capacity(whole) == capacity(a) * capacity(b)
    and lowest(whole) == lowest(a) + lowest(b)
    and highest(whole) == highest(a) + highest(b)
}
