// Giving a layout's elements another shape.
part of layouts

pub type Reshape =
  // A view of the same storage.
  | free(view: Layout)
  // The row-major layout that a copy will have, and the runs that make that copy.
  | needs_copy(packed: Layout, runs: Runs)

// Gives the elements another shape, in which each keeps its index. That's free if one stride for
// each new axis reaches them all where they are.
pub fn Layout.reshape(self, shape: [Int]) -> Reshape fails Problem {
  claim if succeeds and result is :free(view) { view.has_offsets_of(self) }
  claim if succeeds and result is :free(view) { has_sizes(view.leaves, shape) }
  claim if succeeds and result is :free(view) {
    view.dimensions() == shape and every point: [Int] {
      if is_inside(point, shape) { view.position_at(point) == @position(index_at(point, shape)) }
    }
  }

  claim if succeeds and result is :needs_copy(packed, runs) {
    runs.layout() == self
      and runs.done() == 0
      and packed.dimensions() == shape
      and packed.size == @size
      and every index in 0..@size { packed.position(index) == index }
  }

  indexes = row_major(shape)
  if indexes.size != @size { fail :different_size(@size, indexes.size) }
  if @size == 0 { return :free(indexes.emptied(@start)) }

  // This is a composition in which no leaf may be cut.
  both =
    chain.chain(flat.merged(@leaves), 0, indexes.leaves) else return :needs_copy(indexes, @runs())
  proof lemmas.same_sizes_same_elements(both.leaves, indexes.leaves)
  view = derived(@start + both.start, both.leaves, indexes.outlines)
  proof same_sizes_same_shape(view, indexes)
  :free(view)
}
