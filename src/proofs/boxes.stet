// What a box of a layout means, for claims to speak of. This is all proof code.
part of layouts

// Whether a box of this shape, from this corner, lies inside the layout.
pub spec fn Layout.has_box(self, corner: [Int], shape: [Int]) -> Bool {
  box_is_inside(corner, shape, @dimensions())
}

pub spec fn box_is_inside(corner: [Int], shape: [Int], sizes: [Int]) -> Bool {
  corner.size == sizes.size and shape.size == sizes.size and every axis in 0..sizes.size {
    corner[axis] >= 0 and shape[axis] >= 0 and corner[axis] + shape[axis] <= sizes[axis]
  }
}

// The coordinates of the element at an index of a box, counting with the last axis fastest.
pub spec fn point_in(corner: [Int], shape: [Int], index: Int) -> [Int] {
  require corner.size == shape.size
  claim result.size == shape.size

  if shape.size == 0 { return [] }
  last = shape.size - 1
  size = max(shape[last], 1)
  point_in(corner[..last], shape[..last], index / size) + [corner[last] + index % size]
}

// That element's offset.
pub spec fn Layout.position_in(self, corner: [Int], shape: [Int], index: Int) -> Int {
  require @has_box(corner, shape)

  @position(index_at(point_in(corner, shape, index), @dimensions()))
}

// Whether `total` pairs of offsets have each element of a box and no others, in any order.
spec fn covers_box(
  total: Int,
  from: fn(Int) -> Int,
  to: fn(Int) -> Int,
  source: Layout,
  destination: Layout,
  box: CopyBox,
) -> Bool {
  source.has_box(box.from, box.shape)
    and destination.has_box(box.to, box.shape)
    and (every index in 0..product(box.shape) {
      any count in 0..total {
        from(count) == source.position_in(box.from, box.shape, index)
          and to(count) == destination.position_in(box.to, box.shape, index)
      }
    })
    and every count in 0..total {
      any index in 0..product(box.shape) {
        from(count) == source.position_in(box.from, box.shape, index)
          and to(count) == destination.position_in(box.to, box.shape, index)
      }
    }
}

// Any coordinates inside a box have an index, whose element is that far from the corner.
pub proof fn box_has_every_point(corner: [Int], shape: [Int], point: [Int]) {
  require corner.size == shape.size, is_inside(point, shape)

  spec index = index_at(point, shape)

  claim 0 <= index < product(shape)
  claim every axis in 0..shape.size {
    point_in(corner, shape, index)[axis] == corner[axis] + point[axis]
  }

  if shape.size > 0 {
    last = shape.size - 1
    box_has_every_point(corner[..last], shape[..last], point[..last])
  }
}

// No index leads outside the box.
pub proof fn box_has_no_other_point(corner: [Int], shape: [Int], index: Int) {
  require corner.size == shape.size, 0 <= index < product(shape)
  require every axis in 0..shape.size { shape[axis] >= 0 }
  claim every axis in 0..shape.size {
    0 <= point_in(corner, shape, index)[axis] - corner[axis] < shape[axis]
  }

  if shape.size > 0 {
    last = shape.size - 1
    box_has_no_other_point(corner[..last], shape[..last], index / shape[last])
  }
}

// A box's indexes are those of different elements of the layout.
proof fn box_has_different_elements(corner: [Int], shape: [Int], sizes: [Int], a: Int, b: Int) {
  require box_is_inside(corner, shape, sizes), 0 <= a < product(shape), 0 <= b < product(shape)

  spec first = index_at(point_in(corner, shape, a), sizes)
  spec second = index_at(point_in(corner, shape, b), sizes)

  claim 0 <= first < product(sizes) and 0 <= second < product(sizes)
  claim if first == second { a == b }

  if shape.size > 0 {
    last = shape.size - 1
    size = shape[last]
    prove size > 0
    box_has_different_elements(corner[..last], shape[..last], sizes[..last], a / size, b / size)
    slow_a = index_at(point_in(corner[..last], shape[..last], a / size), sizes[..last])
    slow_b = index_at(point_in(corner[..last], shape[..last], b / size), sizes[..last])
    prove first == slow_a * sizes[last] + corner[last] + a % size
    prove second == slow_b * sizes[last] + corner[last] + b % size
    lemmas.takes_apart(slow_a, sizes[last], corner[last] + a % size)
    lemmas.takes_apart(slow_b, sizes[last], corner[last] + b % size)
  }
}

// Whether each span takes its part of a box along one of these axes.
spec fn are_spans_of(spans: [Span], axes: [Axis], corner: [Int], shape: [Int]) -> Bool {
  spans.size == axes.size
    and corner.size == axes.size
    and shape.size == axes.size
    and every axis in 0..axes.size {
      spans[axis].from == corner[axis]
        and spans[axis].size == shape[axis]
        and agree(spans[axis].leaves, axes[axis].leaves)
        and is_within(0, spans[axis].leaves, axes[axis].leaves)
    }
}

proof fn spans_fit(spans: [Span], axes: [Axis], corner: [Int], shape: [Int]) {
  require are_spans_of(spans, axes, corner, shape)
  claim combinations(spans) == product(shape)
  claim product(shape) <= elements(leaves_of(axes))
  claim least(spans) >= lowest(leaves_of(axes))
  claim most(spans) <= highest(leaves_of(axes))

  if axes.size > 0 {
    last = axes.size - 1
    prove 0 < shape[last] <= elements(axes[last].leaves)
    spans_fit(spans[..last], axes[..last], corner[..last], shape[..last])
    lemmas.elements_of_joined(leaves_of(axes[..last]), axes[last].leaves)
  }
}

// The spans lead to the element at each index of the box.
proof fn spans_add_up(spans: [Span], axes: [Axis], corner: [Int], shape: [Int], index: Int) {
  require are_spans_of(spans, axes, corner, shape), 0 <= index <= Int.max_value()
  require capacity(leaves_of(axes)) <= Int.max_value()

  spec point = point_in(corner, shape, index)

  claim is_inside(point, sizes_of(axes))
  claim reached(spans, index) == displacement(axes, point)

  if axes.size > 0 {
    last = axes.size - 1
    ranges.of_joined(leaves_of(axes[..last]), axes[last].leaves)
    spans_add_up(spans[..last], axes[..last], corner[..last], shape[..last], index / shape[last])
    prove point[..last] == point_in(corner[..last], shape[..last], index / shape[last])
    prove point[last] == corner[last] + index % shape[last]
    prove 0 <= point[last] < elements(axes[last].leaves) <= Int.max_value()
  }
}

proof fn zero_makes_empty(shape: [Int]) {
  require shape.has(0)
  claim product(shape) == 0

  if shape[shape.size - 1] != 0 { zero_makes_empty(shape[..shape.size - 1]) }
}

// In a layout that's safe to write to, no two elements of a box share an offset.
pub proof fn box_never_overlaps(layout: Layout, corner: [Int], shape: [Int]) {
  require layout.has_box(corner, shape), layout.never_overlaps()
  claim every a in 0..product(shape) {
    every b in 0..product(shape) {
      if layout.position_in(corner, shape, a) == layout.position_in(corner, shape, b) { a == b }
    }
  }

  prove every a in 0..product(shape) {
    every b in 0..product(shape) {
      if layout.position_in(corner, shape, a) == layout.position_in(corner, shape, b) { a == b }
    }
  } by {
    box_has_different_elements(corner, shape, layout.dimensions(), a, b)
  }
}

proof fn box_is_in_storage(layout: Layout, corner: [Int], shape: [Int]) {
  require layout.has_box(corner, shape)
  claim every index in 0..product(shape) {
    0 <= layout.position_in(corner, shape, index) < layout.storage_size
  } by {
    box_has_different_elements(corner, shape, layout.dimensions(), index, index)
  }
}

proof fn whole_box_keeps_indexes(origin: [Int], shape: [Int], index: Int) {
  require origin.size == shape.size,
    every axis in 0..shape.size { origin[axis] == 0 and shape[axis] >= 0 }
  require 0 <= index < product(shape)
  claim index_at(point_in(origin, shape, index), shape) == index

  if shape.size > 0 {
    last = shape.size - 1
    whole_box_keeps_indexes(origin[..last], shape[..last], index / shape[last])
  }
}
