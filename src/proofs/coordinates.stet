// What coordinates mean, for claims to speak of. This is all proof code.
part of layouts

// The size of each top-level axis. `shape` is proved to return this.
pub spec fn Layout.dimensions(self) -> [Int] {
  claim result.size == @outlines.size and product(result) == @size

  proof counts_elements(@parts())

  sizes_of(@parts())
}

// Whether these are the coordinates of an element. `at` is proved to accept just those.
pub spec fn Layout.has_point(self, point: [Int]) -> Bool { is_inside(point, @dimensions()) }

// The offset at some coordinates. `at` is proved to return this.
pub spec fn Layout.position_at(self, point: [Int]) -> Int {
  require @has_point(point)
  claim result == @start + displacement(@parts(), point)
  claim 0 <= index_at(point, @dimensions()) < @size

  proof axes_add_up(@parts(), point)

  @position(index_at(point, @dimensions()))
}

pub spec fn is_inside(point: [Int], shape: [Int]) -> Bool {
  point.size == shape.size and every axis in 0..shape.size { 0 <= point[axis] < shape[axis] }
}

// The index of the element at some coordinates, counting with the last axis fastest.
pub spec fn index_at(point: [Int], shape: [Int]) -> Int {
  require point.size == shape.size

  if shape.size == 0 { return 0 }
  last = shape.size - 1
  index_at(point[..last], shape[..last]) * shape[last] + point[last]
}

pub spec fn product(sizes: [Int]) -> Int {
  last = sizes.last() else return 1
  product(sizes[..sizes.size - 1]) * last
}

// The top-level axes. `axes` is proved to return these.
spec fn Layout.parts(self) -> [Axis] { split(@leaves, @outlines) }

spec fn split(leaves: [Leaf], outlines: [Outline]) -> [Axis] {
  require leaf_total(outlines) == leaves.size
  claim result.size == outlines.size and leaves_of(result) == leaves
  claim every axis in 0..outlines.size {
    result[axis].outline == outlines[axis]
      and result[axis].leaves
        == leaves[leaf_total(outlines[..axis])..leaf_total(outlines[..axis + 1])]
  }

  outline = outlines.last() else return []
  first = leaves.size - outline.leaf_count
  split(leaves[..first], outlines[..outlines.size - 1])
    + [Axis { leaves: leaves[first..], outline }]
}

spec fn leaves_of(axes: [Axis]) -> [Leaf] { axes.flat_map(axis => axis.leaves) }

spec fn sizes_of(axes: [Axis]) -> [Int] { axes.map(axis => elements(axis.leaves)) }

// How far an element is from the first one, as a sum of the distances along each axis.
spec fn displacement(axes: [Axis], point: [Int]) -> Int {
  require point.size == axes.size

  if axes.size == 0 { return 0 }
  last = axes.size - 1
  displacement(axes[..last], point[..last]) + travel(axes[last].leaves, point[last])
}

proof fn counts_elements(axes: [Axis]) {
  claim product(sizes_of(axes)) == elements(leaves_of(axes))

  if axes.last() is some(last) {
    rest = axes[..axes.size - 1]
    counts_elements(rest)
    lemmas.elements_of_joined(leaves_of(rest), last.leaves)
    prove sizes_of(axes)[..rest.size] == sizes_of(rest)
  }
}

// Going along each axis in turn leads to the element whose index those coordinates make.
proof fn axes_add_up(axes: [Axis], point: [Int]) {
  require is_inside(point, sizes_of(axes))
  claim 0 <= index_at(point, sizes_of(axes)) < elements(leaves_of(axes))
  claim travel(leaves_of(axes), index_at(point, sizes_of(axes))) == displacement(axes, point)

  if axes.last() is some(last) {
    rest = axes[..axes.size - 1]
    axes_add_up(rest, point[..rest.size])
    prove sizes_of(axes)[..rest.size] == sizes_of(rest)
    slower = index_at(point[..rest.size], sizes_of(rest))
    lemmas.travel_of_pair(leaves_of(rest), last.leaves, slower, point[rest.size])
  }
}

// Axes that were put together come apart as they were.
proof fn split_undoes_joining(axes: [Axis], leaves: [Leaf], outlines: [Outline]) {
  require leaves == leaves_of(axes), outlines == axes.map(axis => axis.outline)
  claim leaf_total(outlines) == leaves.size and split(leaves, outlines) == axes

  if axes.last() is some(last) {
    rest = axes[..axes.size - 1]
    split_undoes_joining(rest, leaves[..leaves.size - last.leaves.size], outlines[..rest.size])
  }
}

// Where every axis is one leaf, the shape is the leaves' sizes, and each coordinate is multiplied
// by its stride.
proof fn of_unnested(layout: Layout) {
  require every outline in layout.outlines { outline.leaf_count == 1 }
  claim layout.outlines.size == layout.leaves.size
  claim every axis in 0..layout.leaves.size { layout.parts()[axis].leaves == [layout.leaves[axis]] }
  claim layout.dimensions() == layout.leaves.map(leaf => Int(leaf.size))
}

proof fn leaves_multiply(axes: [Axis], leaves: [Leaf], point: [Int]) {
  require leaves.size == axes.size, is_inside(point, sizes_of(axes))
  require every axis in 0..axes.size { axes[axis].leaves == [leaves[axis]] }
  claim displacement(axes, point) == dot(point, leaves.map(leaf => leaf.stride))

  if axes.size > 0 {
    last = axes.size - 1
    leaves_multiply(axes[..last], leaves[..last], point[..last])
  }
}

// The sum of each coordinate times its stride.
pub spec fn dot(point: [Int], strides: [Int]) -> Int {
  require point.size == strides.size

  if point.size == 0 { return 0 }
  last = point.size - 1
  dot(point[..last], strides[..last]) + point[last] * strides[last]
}

// Strides play no part in a shape.
proof fn same_sizes_same_shape(a: Layout, b: Layout) {
  require a.outlines == b.outlines, flat.same_sizes(a.leaves, b.leaves)
  claim a.dimensions() == b.dimensions()

  prove every axis in 0..a.outlines.size { a.dimensions()[axis] == b.dimensions()[axis] } by {
    first = leaf_total(a.outlines[..axis])
    end = leaf_total(a.outlines[..axis + 1])
    lemmas.same_sizes_same_elements(a.leaves[first..end], b.leaves[first..end])
  }
}

// The leaves of the first so many axes.
spec fn Layout.leaves_before(self, axis: Int) -> [Leaf] {
  require 0 <= axis <= @outlines.size

  @leaves[..leaf_total(@outlines[..axis])]
}

// How many elements the first so many axes have between them.
spec fn Layout.elements_before(self, axis: Int) -> Int {
  require 0 <= axis <= @outlines.size

  elements(@leaves_before(axis))
}

proof fn one_more_axis(layout: Layout, axis: Int) {
  require 0 <= axis < layout.outlines.size
  claim layout.elements_before(axis + 1) == layout.elements_before(axis) * layout.dimensions()[axis]
  claim layout.size == 0 or layout.elements_before(axis) > 0

  first = leaf_total(layout.outlines[..axis])
  end = leaf_total(layout.outlines[..axis + 1])
  lemmas.elements_of_slices(layout.leaves[..end], first)
}

// Two layouts have one shape if their axes end after the same numbers of elements.
proof fn same_breaks_same_shape(a: Layout, b: Layout) {
  require a.size > 0, a.outlines.size == b.outlines.size
  require every axis in 0..=a.outlines.size { a.elements_before(axis) == b.elements_before(axis) }
  claim a.dimensions() == b.dimensions()

  prove every axis in 0..a.outlines.size { a.dimensions()[axis] == b.dimensions()[axis] } by {
    one_more_axis(a, axis)
    one_more_axis(b, axis)
  }
}

// The sum of the offsets that each layout has at its own index.
pub spec fn summed(parts: [Layout], indexes: [Int]) -> Int {
  require indexes.size == parts.size

  if parts.size == 0 { return 0 }
  last = parts.size - 1
  summed(parts[..last], indexes[..last]) + parts[last].position(indexes[last])
}

proof fn parts_add_up(parts: [Layout], axes: [Axis], point: [Int]) {
  require axes.size == parts.size, point.size == parts.size
  require every at in 0..parts.size { axes[at].leaves == parts[at].leaves }
  claim summed(parts, point) == parts.sum(part => part.start) + displacement(axes, point)

  if parts.size > 0 {
    last = parts.size - 1
    parts_add_up(parts[..last], axes[..last], point[..last])
  }
}

proof fn part_fits(layout: Layout, axis: Int) {
  require 0 <= axis < layout.outlines.size
  claim fits(layout.start, layout.parts()[axis].leaves)

  ranges.slice_is_within(
    layout.leaves,
    leaf_total(layout.outlines[..axis]),
    leaf_total(layout.outlines[..axis + 1]),
  )
}
