// Layouts, which map coordinates to offsets in flat storage by a size and a stride for each axis.
//
// An element's index is its number when the elements are counted with the last axis fastest.

pub module

// A call that can't be answered fails with a `Problem`.
must not panic
must terminate

part src/axes
part src/axis_leaves
part src/composing
part src/copy_checks
part src/copying
part src/inverting
part src/merging
part src/moves
part src/notation
part src/reshaping
part src/routing
part src/runs
part src/shifting
part src/tiling
part src/views

// These have only definitions for claims, and lemmas.
part src/proofs/boxes
part src/proofs/coordinates
part src/proofs/rearranging
part src/proofs/routing
part src/proofs/shifting
part src/proofs/tiling

import scan
import ./src/chain
import ./src/filling
import ./src/flat { agree, elements, has_sizes, travel }
import ./src/ladder as ladders { Ladder, climbed, counted, least_count, most_count }
import ./src/nesting { Mark, Outline, leaf_total }
import ./src/odometer { Wheel }
import ./src/problem
import ./src/proofs/lemmas
import ./src/proofs/ranges { capacity, fits, highest, is_within, lowest }
import ./src/span { Span, combinations, least, most, reached }
import ./src/walk { Walk }
import ./src/window as windows { Window }

pub type Count = flat.Count

pub type Leaf = flat.Leaf
pub type Problem = problem.Problem
pub type Side = problem.Side

pub type Layout {
  // The offset of the element at index 0.
  pub readonly start: Int,
  // The sizes and strides, from the slowest to the fastest.
  pub readonly leaves: List<Leaf>,
  // The number of elements.
  pub readonly size: Count,
  // One more than the highest offset, or 0 if there are no elements.
  pub readonly storage_size: Count,
  // How the leaves are grouped, with an outline for each top-level axis.
  outlines: List<Outline>,
}
  claim leaf_total(@outlines) == @leaves.size
  claim @size == elements(@leaves)
  claim fits(@start, @leaves)
  claim @storage_size == if @size == 0 { 0 } else { @start + highest(@leaves) + 1 }
  // Every offset is inside the storage that the layout asks for.
  claim every index in 0..@size { 0 <= @start + travel(@leaves, index) < @storage_size }

Layout is Equal

// The offset at an index, as the claims speak of it. `offset` is proved to return this.
pub spec fn Layout.position(self, index: Int) -> Int { @start + travel(@leaves, index) }

// Whether two layouts have the same number of elements, and the same offset at every index.
pub spec fn Layout.has_offsets_of(self, other: Layout) -> Bool {
  @size == other.size and every index in 0..@size { @position(index) == other.position(index) }
}

// Some element is in the last place of the storage that a layout asks for.
pub proof fn storage_is_tight(layout: Layout) {
  claim layout.storage_size == 0
    or any index in 0..layout.size { layout.position(index) == layout.storage_size - 1 }

  if layout.size > 0 { ranges.ends_are_reached(layout.leaves) }
}

// A layout with these sizes and strides. A stride may be 0, or negative if `start` leaves room.
pub fn Layout.new(sizes: [Int], strides: [Int], start: Int = 0) -> Layout fails Problem {
  claim if succeeds { result.start == start and has_sizes(result.leaves, sizes) }
  claim if succeeds { result.leaves.map(leaf => leaf.stride) == strides }
  claim if succeeds { result.dimensions() == sizes and strides.size == sizes.size }
  claim if succeeds {
    every point: [Int] {
      if result.has_point(point) { result.position_at(point) == start + dot(point, strides) }
    }
  }

  layout = unnested(start, paired(sizes, strides))
  proof of_unnested(layout)
  prove layout.leaves.map(leaf => leaf.stride) == strides
  prove every point: [Int] {
    if layout.has_point(point) { layout.position_at(point) == start + dot(point, strides) }
  } by {
    leaves_multiply(layout.parts(), layout.leaves, point)
  }

  layout
}

// Packs the elements with no gaps, so that neighbors along the last axis are next to each other.
pub fn row_major(sizes: [Int]) -> Layout fails Problem {
  claim if succeeds { result.start == 0 and has_sizes(result.leaves, sizes) }
  claim if succeeds { result.dimensions() == sizes }
  claim if succeeds {
    every index in 0..result.size { result.position(index) == index }
  }

  unnested(0, packed(sizes))
}

// Packs the elements with no gaps, so that neighbors along the first axis are next to each other.
pub fn column_major(sizes: [Int]) -> Layout fails Problem {
  unnested(0, packed(sizes.reversed()).reversed())
}

// The offset of the element at an index from 0 to `size - 1`.
pub fn Layout.offset(self, index: Int) -> Int fails Problem {
  claim fails == not (0 <= index < @size)
  claim if succeeds { result == @position(index) and 0 <= result < @storage_size }

  check_index(index, @size)
  @start + flat.distance(@leaves, index)
}

// Every layout with new offsets is made here, so no later arithmetic on them can overflow.
fn checked(start: Int, leaves: [Leaf], outlines: [Outline]) -> Layout fails Problem {
  proved require leaf_total(outlines) == leaves.size
  claim succeeds == fits(start, leaves)
  claim if succeeds { result.start == start and result.leaves == leaves }
  claim if succeeds { result.outlines == outlines }

  size = flat.count(leaves) else fail :too_large
  bounds = flat.bounds(start, leaves) else fail :too_large
  if bounds.low < 0 { fail :negative_offset(bounds.low) }
  end = bounds.high.checked_add(1) else fail :too_large
  Layout { start, leaves, size, storage_size: if size == 0 { 0 } else { end }, outlines }
}

// For a layout whose offsets are among those of one that exists already.
fn derived(start: Int, leaves: [Leaf], outlines: [Outline]) -> Layout {
  proved require leaf_total(outlines) == leaves.size and fits(start, leaves)
  claim result.start == start and result.leaves == leaves and result.outlines == outlines

  checked(start, leaves, outlines) catch _ { panic("a view fits wherever its source does") }
}

fn unnested(start: Int, leaves: [Leaf]) -> Layout fails Problem {
  claim succeeds == fits(start, leaves)
  claim if succeeds { result.start == start and result.leaves == leaves }
  claim if succeeds { result.dimensions() == leaves.map(leaf => Int(leaf.size)) }
  claim if succeeds {
    every outline in result.outlines { outline.leaf_count == 1 }
  }

  layout = checked(start, leaves, nesting.unnested(leaves.size))
  proof of_unnested(layout)
  layout
}

fn paired(sizes: [Int], strides: [Int]) -> List<Leaf> fails Problem {
  check_rank(strides.size, sizes.size)
  counts = checked_sizes(sizes)
  List.filled_by(sizes.size, at => Leaf { size: counts[at], stride: strides[at] })
}

fn packed(sizes: [Int]) -> List<Leaf> fails Problem {
  flat.packed(checked_sizes(sizes)) else fail :too_large
}

fn checked_sizes(sizes: [Int]) -> List<Count> fails Problem {
  claim if succeeds { result.size == sizes.size }

  sizes.map(size => Count.of(size) else fail Problem.negative_size(size))
}

fn check_rank(given: Int, expected: Int) fails Problem {
  if given != expected { fail :wrong_rank(expected, given) }
}

fn check_index(index: Int, size: Int) fails Problem {
  if not (0 <= index < size) { fail :out_of_range(index, size) }
}
