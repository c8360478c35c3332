// Applying one layout to the offsets of another.
part of layouts

// The layout whose offset at each index is `self.offset(inner.offset(index))`. It has the shape of
// `inner`, whose leaves are split into nested ones where a single stride won't do. If that isn't
// enough, the leaves inside each axis of `inner` are merged before they're split.
pub fn Layout.compose(self, inner: Layout) -> Layout fails Problem {
  claim if succeeds {
    result.size == inner.size and result.dimensions() == inner.dimensions()
  }

  claim if succeeds {
    every index in 0..inner.size {
      0 <= inner.position(index) < @size
        and result.position(index) == @position(inner.position(index))
    }
  }

  claim if succeeds {
    every point: [Int] {
      if inner.has_point(point) {
        result.position_at(point) == @position(inner.position_at(point))
      }
    }
  }

  // It fits wherever this layout does.
  claim if succeeds {
    capacity(result.leaves) == capacity(inner.leaves)
      and result.start + lowest(result.leaves) >= @start + lowest(@leaves)
      and result.start + highest(result.leaves) <= @start + highest(@leaves)
  }

  if inner.size == 0 { return inner.emptied(@start) }
  if inner.storage_size > @size { fail :out_of_range(inner.storage_size - 1, @size) }

  if @compose_leaves(inner) is some(composed) { return composed }

  // The leaves of `(2,3):(3,1)` can't be cut at every second element, but `6:1` can.
  @compose_leaves(inner.merged_within_axes()) else fail :not_strided
}

// Composes by keeping or splitting each of the inner leaves. Returns none if that won't do.
fn Layout.compose_leaves(self, inner: Layout) -> Layout? {
  proved require inner.size > 0 and inner.storage_size <= @size
  claim if result is some(composed) {
    composed.size == inner.size and composed.dimensions() == inner.dimensions()
  }

  claim if result is some(composed) {
    every index in 0..inner.size { composed.position(index) == @position(inner.position(index)) }
  }

  claim if result is some(composed) {
    composed.start + lowest(composed.leaves) >= @start + lowest(@leaves)
      and composed.start + highest(composed.leaves) <= @start + highest(@leaves)
  }

  outer = flat.merged(@leaves)
  var pieces = List<Leaf>(), counts = List<Size>()
  for at, leaf in inner.leaves {
    // Cutting changes none of the inner offsets.
    invariant agree(pieces, inner.leaves[..at])
    invariant counts.size == at and counts.sum() == pieces.size
    invariant every end in 0..=at {
      elements(pieces[..counts[..end].sum()]) == elements(inner.leaves[..end])
    }

    proof ranges.of_one(inner.leaves, at)
    split = try chain.cut(outer, inner.start, leaf)
    proof lemmas.joined_agree(inner.leaves[..at], [leaf], pieces, split)
    pieces.extend(split)
    counts.push(split.size)
  }

  proof ranges.agreeing_have_one_range(pieces, inner.leaves)
  both = try chain.chain(outer, inner.start, pieces)
  proof lemmas.same_sizes_same_elements(both.leaves, pieces)
  composed = derived(@start + both.start, both.leaves, nesting.refined(inner.outlines, counts))

  // Each axis was cut into pieces with as many elements as it had.
  prove every axis in 0..=inner.outlines.size {
    composed.elements_before(axis) == inner.elements_before(axis)
  } by {
    end = counts[..leaf_total(inner.outlines[..axis])].sum()
    lemmas.same_sizes_same_elements(both.leaves[..end], pieces[..end])
  }

  proof same_breaks_same_shape(inner, composed)
  composed
}

// This layout's shape, for when it has no elements and so no stride matters.
fn Layout.emptied(self, start: Int) -> Layout {
  proved require 0 <= start < Int.max_value()
  claim capacity(result.leaves) == capacity(@leaves) and ranges.extent(result.leaves) == 0
  claim result.size == @size and result.dimensions() == @dimensions()
  claim result.start == start and flat.same_sizes(result.leaves, @leaves)

  leaves = @leaves.map(leaf => Leaf { ..leaf, stride: 0 })
  proof ranges.same_sizes_same_capacity(leaves, @leaves)
  emptied = derived(start, leaves, @outlines)
  proof same_sizes_same_shape(emptied, self)
  emptied
}
