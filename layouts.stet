// Layouts, which map coordinates to offsets in flat storage by a size and a stride for each axis.
//
// An element's index is its number when the elements are counted with the last axis fastest.

pub module

import ./src/flat { elements, travel }
import ./src/problem

pub type Count = flat.Count

pub type Leaf = flat.Leaf
pub type Problem = problem.Problem

pub type Layout {
  // The offset of the element at index 0.
  pub readonly start: Int,
  // The sizes and strides, from the slowest to the fastest.
  pub readonly leaves: List<Leaf>,
  // The number of elements.
  pub readonly size: Count,
  // One more than the highest offset, or 0 if there are no elements.
  pub readonly storage_size: Count,
}
  claim @size == elements(@leaves)
  // Every offset is inside the storage that the layout asks for.
  claim every index in 0..@size { 0 <= @start + travel(@leaves, index) < @storage_size }

Layout is Equal

// The offset at an index, as the claims speak of it. `offset` is proved to return this.
pub spec fn Layout.position(self, index: Int) -> Int { @start + travel(@leaves, index) }

// A layout with these sizes and strides. A stride may be 0, or negative if `start` leaves room.
pub fn Layout.new(sizes: [Int], strides: [Int], start: Int = 0) -> Layout fails Problem {
  if strides.size != sizes.size { fail :wrong_rank(sizes.size, strides.size) }
  counts = checked_sizes(sizes)
  checked(start, List.filled_by(sizes.size, at => Leaf { size: counts[at], stride: strides[at] }))
}

// Packs the elements with no gaps, so that neighbors along the last axis are next to each other.
pub fn row_major(sizes: [Int]) -> Layout fails Problem { checked(0, packed(sizes)) }

// Packs the elements with no gaps, so that neighbors along the first axis are next to each other.
pub fn column_major(sizes: [Int]) -> Layout fails Problem {
  checked(0, packed(sizes.reversed()).reversed())
}

// The offset of the element at an index from 0 to `size - 1`.
pub fn Layout.offset(self, index: Int) -> Int fails Problem {
  claim fails == not (0 <= index < @size)
  claim if succeeds { result == @position(index) and 0 <= result < @storage_size }

  check_index(index, @size)
  @start + flat.distance(@leaves, index)
}

// Every layout is made here, so no later arithmetic on its offsets can overflow.
fn checked(start: Int, take leaves: List<Leaf>) -> Layout fails Problem {
  claim if succeeds { result.start == start and result.leaves == old leaves }

  size = flat.count(leaves) else fail :too_large
  bounds = flat.bounds(start, leaves) else fail :too_large
  if bounds.low < 0 { fail :negative_offset(bounds.low) }
  end = bounds.high.checked_add(1) else fail :too_large
  Layout { start, leaves, size, storage_size: if size == 0 { 0 } else { end } }
}

fn packed(sizes: [Int]) -> List<Leaf> fails Problem {
  flat.packed(checked_sizes(sizes)) else fail :too_large
}

fn checked_sizes(sizes: [Int]) -> List<Count> fails Problem {
  sizes.map(size => Count.of(size) else fail Problem.negative_size(size))
}

fn check_index(index: Int, size: Int) fails Problem {
  if not (0 <= index < size) { fail :out_of_range(index, size) }
}
