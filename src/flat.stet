// The arithmetic of a layout. Nesting never changes an offset, so this works on a flat list of
// leaves, of which the last counts fastest.

import ./proofs/lemmas
import ./proofs/ranges { capacity, highest, is_within, lowest, extent }

pub type Count = Int where it >= 0

// An axis that has no others inside it.
pub data Leaf { size: Count, stride: Int }

// The lowest and the highest offset of some leaves.
pub data Bounds { low: Int, high: Int }

// How many elements these leaves have.
pub spec fn elements(leaves: [Leaf]) -> Int {
  claim result >= 0

  last = leaves.last() else return 1
  elements(leaves[..leaves.size - 1]) * last.size
}

// How far the element at `index` is from the first one. The index is read as a number with a digit
// for each leaf, and each digit is multiplied by its leaf's stride.
pub spec fn travel(leaves: [Leaf], index: Int) -> Int {
  claim if index == 0 { result == 0 }

  last = leaves.last() else return 0
  if last.size == 0 { return 0 }
  travel(leaves[..leaves.size - 1], index / last.size) + index % last.size * last.stride
}

// Whether two lists of leaves describe the same elements in the same order.
pub spec fn agree(a: [Leaf], b: [Leaf]) -> Bool {
  elements(a) == elements(b)
    and (elements(a) == 0 or every index: Count { travel(a, index) == travel(b, index) })
}

pub spec fn same_sizes(a: [Leaf], b: [Leaf]) -> Bool {
  a.size == b.size and every at in 0..a.size { a[at].size == b[at].size }
}

pub spec fn has_sizes(leaves: [Leaf], sizes: [Int]) -> Bool {
  leaves.size == sizes.size and every at in 0..sizes.size { leaves[at].size == sizes[at] }
}

// Returns none if the sizes other than 0 multiply to more than an Int holds. That's so even when
// there are no elements, so that any group of the leaves can be counted later.
pub fn count(leaves: [Leaf]) -> Count? {
  claim if result is some(total) { total == elements(leaves) }
  claim (result is none) == (capacity(leaves) > Int.max_value())

  var product: Count = 1, is_empty = false
  for at, leaf in leaves {
    invariant product == capacity(leaves[..at]) and is_empty == (elements(leaves[..at]) == 0)

    proof ranges.slice_is_within(leaves, 0, at + 1)
    if leaf.size == 0 { is_empty = true } else { product = try product.checked_mul(leaf.size) }
  }

  if is_empty { 0 } else { product }
}

// Works out `travel`, for leaves that have elements.
pub fn distance(leaves: [Leaf], index: Count) -> Int {
  proved require elements(leaves) > 0 and extent(leaves) < Int.max_value()
  claim result == travel(leaves, index)

  var rest = index, total = 0
  for at, leaf in reverse leaves {
    invariant lowest(leaves[at..]) <= total <= highest(leaves[at..])

    proof ranges.of_one(leaves, at)
    proof ranges.slice_is_within(leaves, at, leaves.size)
    proof ranges.steps_are_in_reach(leaf, rest % leaf.size)
    total += rest % leaf.size * leaf.stride
    rest /= leaf.size
  }

  total
}

// Returns none if an offset doesn't fit in an Int. A leaf of size 0 is taken as one of size 1.
pub fn bounds(start: Int, leaves: [Leaf]) -> Bounds? {
  claim if result is some(found) {
    every index: Count { found.low <= start + travel(leaves, index) <= found.high }
  }

  claim if result is some(found) {
    found.low == start + lowest(leaves) and found.high == start + highest(leaves)
  }

  claim if ranges.fits(start, leaves) { result is not none }

  var low = start, high = start
  for at, leaf in leaves {
    invariant low == start + lowest(leaves[..at]) and high == start + highest(leaves[..at])

    reach = try max(leaf.size - 1, 0).checked_mul(leaf.stride)
    if reach < 0 { low = try low.checked_add(reach) } else { high = try high.checked_add(reach) }
  }

  // No element is beyond the lowest or the highest.
  prove every index: Count { low <= start + travel(leaves, index) <= high } by {
    ranges.travel_is_in_range(leaves, index)
  }

  Bounds { low, high }
}

// Gives each size the stride that packs the elements in order, with no gaps. Returns none if there
// are too many for an Int.
pub fn packed(sizes: [Count]) -> List<Leaf>? {
  claim if result is some(leaves) {
    leaves.size == sizes.size and every at in 0..sizes.size { leaves[at].size == sizes[at] }
  }

  claim if result is some(leaves) {
    every index: Count {
      if index < elements(leaves) { travel(leaves, index) == index }
    }
  }

  var leaves = sizes.map(size => Leaf { size, stride: 0 }), stride: Count = 1
  for at, size in reverse sizes {
    invariant elements(leaves[at..]) == 0 or agree([Leaf { size: stride, stride: 1 }], leaves[at..])

    spec fast = leaves[at + 1..]
    leaves[at].stride = stride
    next = try stride.checked_mul(max(size, 1))
    proof lemmas.packs_one_more(leaves[at], fast, next)
    stride = next
  }

  leaves
}

// Drops the leaves of size 1, and joins each leaf with the next if it steps to where that one would
// go next. Leaves with no elements become a single one.
pub fn merged(leaves: [Leaf]) -> List<Leaf> {
  proved require capacity(leaves) <= Int.max_value()
  claim agree(result, leaves) and is_within(0, result, leaves)

  if count(leaves) == 0 { return [Leaf { size: 0, stride: 0 }] }

  var out = List<Leaf>()
  for at, leaf in leaves {
    // What has been merged so far stands for the leaves that were read.
    invariant agree(out, leaves[..at])

    proof lemmas.joined_agree(leaves[..at], [leaf], out, [leaf])
    proof ranges.slice_is_within(leaves, 0, at + 1)
    proof lemmas.elements_of_slices(leaves, at + 1)
    push_merged(edit out, leaf)
  }

  proof ranges.agreeing_have_one_range(out, leaves)
  out
}

fn push_merged(edit leaves: List<Leaf>, leaf: Leaf) {
  proved require 0 < elements(leaves) * leaf.size <= Int.max_value()
  claim agree(leaves, old leaves + [leaf])

  if leaf.size == 1 { return }
  if leaves.last() is some(slow) and leaf.size.checked_mul(leaf.stride) == slow.stride {
    whole = Leaf { size: slow.size * leaf.size, stride: leaf.stride }
    spec rest = leaves[..leaves.size - 1]

    // This is why a merge moves nothing.
    proof lemmas.pair_agrees(slow, leaf, whole)
    proof lemmas.joined_agree(rest, [slow, leaf], rest, [whole])
    leaves[leaves.size - 1] = whole
  } else {
    leaves.push(leaf)
  }
}

// Spells an axis with one element as a leaf, and not as empty brackets.
pub fn at_least_one(take leaves: List<Leaf>) -> List<Leaf> {
  claim agree(result, old leaves) and is_within(0, result, old leaves)

  if leaves.is_empty() { [Leaf { size: 1, stride: 0 }] } else { leaves }
}
