// Applying one layout to the offsets of another.
part of layouts

// The layout whose offset at each index is `self.offset(inner.offset(index))`. It has the shape of
// `inner`, whose leaves are split into nested ones where a single stride won't do.
pub fn Layout.compose(self, inner: Layout) -> Layout fails Problem {
  claim if succeeds { result.size == inner.size }
  claim if succeeds {
    every index in 0..inner.size {
      0 <= inner.position(index) < @size
        and result.position(index) == @position(inner.position(index))
    }
  }

  if inner.size == 0 { return inner.emptied(@start) }
  if inner.storage_size > @size { fail :out_of_range(inner.storage_size - 1, @size) }

  outer = flat.merged(@leaves)
  var pieces = List<Leaf>(), counts = List<Size>()
  for at, leaf in inner.leaves {
    // Cutting changes none of the inner offsets.
    invariant agree(pieces, inner.leaves[..at])
    invariant counts.size == at and counts.sum() == pieces.size

    split = chain.cut(outer, inner.start, leaf) else fail :not_strided
    proof lemmas.joined_agree(inner.leaves[..at], [leaf], pieces, split)
    pieces.extend(split)
    counts.push(split.size)
  }

  both = chain.chain(outer, inner.start, pieces) else fail :not_strided
  proof lemmas.same_sizes_same_elements(both.leaves, pieces)
  derived(@start + both.start, both.leaves, nesting.refined(inner.outlines, counts))
}

// This layout's shape, for when it has no elements and so no stride matters.
fn Layout.emptied(self, start: Int) -> Layout {
  claim result.size == @size

  leaves = @leaves.map(leaf => Leaf { ..leaf, stride: 0 })
  derived(start, leaves, @outlines)
}
