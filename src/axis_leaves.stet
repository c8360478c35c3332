// Cutting a layout's leaves into its top-level axes, without copying them.
//
// `axes` copies each axis's leaves and outline, which is what a view needs. A call that only reads
// the leaves should use `leaves_by_axis`. Small copies would be slower if `shape` and `window`
// called `axes`.
part of layouts

// The leaves of each top-level axis in turn. `leaves` and `outlines` are those still to come.
type AxisLeaves { layout: ProofOnly<Layout>, leaves: [Leaf], outlines: [Outline] }
  claim @outlines.size <= @layout.outlines.size and @outlines == @layout.outlines[@done()..]
  claim @leaves == @layout.leaves[leaf_total(@layout.outlines[..@done()])..]

spec fn AxisLeaves.done(self) -> Int { @layout.outlines.size - @outlines.size }

// Whether this axis of a layout comes next.
spec fn AxisLeaves.is_at(self, layout: Layout, axis: Int) -> Bool {
  @layout == layout and @done() == axis
}

fn Layout.leaves_by_axis(self) -> AxisLeaves {
  AxisLeaves { layout: proof_only(self), leaves: @leaves, outlines: @outlines }
}

AxisLeaves is Iterator {
  fn next(edit self) -> [Leaf]? {
    // This shows that a loop over the axes ends.
    claim result is none or @outlines.size < old @outlines.size
    claim @layout == old @layout and (result is none) == (old @outlines.size == 0)
    claim if result is some(leaves) {
      @done() == (old self).done() + 1
        and leaves == @layout.parts()[@done() - 1].leaves
        and fits(@layout.start, leaves)
    }

    count = (try @outlines.first()).leaf_count
    proof part_fits(@layout, @done())
    leaves = @leaves[..count]
    @leaves = @leaves[count..]
    @outlines = @outlines[1..]
    leaves
  }
}
