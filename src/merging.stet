// Describing the same offsets with fewer leaves.
part of layouts

// The flat layout with the fewest leaves that has this one's offset at every index.
pub fn Layout.merged(self) -> Layout {
  claim result.has_offsets_of(self)

  leaves = flat.merged(@leaves)
  proof if @size > 0 { ranges.agreeing_have_one_range(leaves, @leaves) }
  Layout { ..self, leaves, outlines: nesting.unnested(leaves.size) }
}

// Merges leaves only inside each top-level axis, so that the shape and the coordinates stay.
pub fn Layout.merged_within_axes(self) -> Layout {
  claim result.has_offsets_of(self) and result.dimensions() == @dimensions()
  claim result.storage_size == @storage_size

  var leaves = List<Leaf>(), outlines = List<Outline>()
  outlines.reserve(@rank())
  spec var done: [Axis] = []
  for at, axis in @leaves_by_axis() {
    invariant _rest.is_at(self, at) and leaf_total(outlines) == leaves.size
    invariant agree(leaves, @leaves_before(at)) and is_within(0, leaves, @leaves_before(at))
    invariant leaves == leaves_of(done) and outlines == done.map(axis => axis.outline)
    invariant sizes_of(done) == @dimensions()[..at]

    fewer = flat.at_least_one(flat.merged(axis))
    proof lemmas.joined_agree(@leaves_before(at), axis, leaves, fewer)
    proof ranges.joined_within(@leaves_before(at), axis, leaves, fewer)
    leaves.extend(fewer)
    outlines.push(nesting.group(nesting.unnested(fewer.size)))
    spec done = done + [Axis { leaves: fewer, outline: outlines[at] }]
  }

  proof if @size > 0 { ranges.agreeing_have_one_range(leaves, @leaves) }
  proof split_undoes_joining(done, leaves, outlines)
  Layout { ..self, leaves, outlines }
}

// Whether the elements follow one another in storage, in the order of their indexes.
pub fn Layout.is_contiguous(self) -> Bool {
  claim if result {
    every index in 0..@size { @position(index) == @start + index }
  }

  @size <= 1 or (flat.merged(@leaves) is [only] and only.stride == 1)
}
