// Taking a layout apart into its axes, and putting axes together.
part of layouts

// One top-level axis, while a layout is being rearranged.
type Axis { leaves: List<Leaf>, outline: Outline }
  claim @outline.leaf_count == @leaves.size

// The number of top-level axes.
pub fn Layout.rank(self) -> Int {
  claim result == @dimensions().size

  @outlines.size
}

// The size of each top-level axis.
pub fn Layout.shape(self) -> List<Int> {
  claim result == @dimensions()

  var sizes = List<Int>()
  sizes.reserve(@rank())
  for at, leaves in @leaves_by_axis() {
    invariant _rest.is_at(self, at) and sizes == @dimensions()[..at]

    sizes.push(size_of(leaves))
  }

  sizes
}

// The offset of the element at one coordinate for each top-level axis. The coordinate of a nested
// axis is an index into it.
pub fn Layout.at(self, coordinates: [Int]) -> Int fails Problem {
  claim succeeds == @has_point(coordinates)
  claim if succeeds {
    result == @position_at(coordinates) and 0 <= result < @storage_size
  }

  check_rank(coordinates.size, @rank())

  // This cuts the leaves by hand, since it may be called for every element, and `leaves_by_axis`
  // would cost about 7% more instructions.
  var offset = @start, first = 0
  for at, coordinate in coordinates {
    invariant first == leaf_total(@outlines[..at])
    invariant is_inside(coordinates[..at], @dimensions()[..at])
    invariant offset == @start + displacement(@parts()[..at], coordinates[..at])
    invariant lowest(@leaves[..first]) <= offset - @start <= highest(@leaves[..first])

    leaves = @leaves[first..first + @outlines[at].leaf_count]
    prove leaves == @parts()[at].leaves
    proof ranges.slice_is_within(@leaves, first, first + leaves.size)
    proof ranges.slice_is_within(@leaves, 0, first + leaves.size)
    proof if coordinate >= 0 { ranges.travel_is_in_range(leaves, coordinate) }
    first += leaves.size

    // Most axes are one leaf, which needs no division.
    if leaves is [leaf] {
      check_index(coordinate, leaf.size)
      offset += coordinate * leaf.stride
    } else {
      check_index(coordinate, size_of(leaves))
      offset += flat.distance(leaves, coordinate)
    }
  }

  prove @has_point(coordinates) and offset == @position_at(coordinates)
  offset
}

// The elements along one axis, with every other coordinate at 0. If that axis is nested, the
// result's axes are its members. It has elements, and asks for storage, even if another axis is
// empty.
pub fn Layout.axis(self, axis: Int) -> Layout fails Problem {
  claim succeeds == (0 <= axis < @dimensions().size)
  claim if succeeds {
    result.start == @start and result.leaves == @parts()[axis].leaves
  }

  check_axis(axis, @rank())
  @axes()[axis].layout(@start)
}

// Makes each of these layouts one axis of a new one, whose offsets are sums of theirs.
pub fn nest(parts: [Layout]) -> Layout fails Problem {
  claim if succeeds { result.dimensions() == parts.map(part => Int(part.size)) }
  claim if succeeds {
    every point: [Int] {
      if result.has_point(point) { result.position_at(point) == summed(parts, point) }
    }
  }

  var start = 0
  for part in parts { start = start.checked_add(part.start) else fail :too_large }
  nested = assembled(start, parts.map(part => part.as_axis()))
  prove every point: [Int] {
    if nested.has_point(point) { nested.position_at(point) == summed(parts, point) }
  } by {
    parts_add_up(parts, nested.parts(), point)
  }

  nested
}

// Nests the axes in `from..to` inside a single axis. No offset changes, and grouping one axis
// changes nothing at all.
pub fn Layout.grouped(self, from: Int, to: Int) -> Layout fails Problem {
  claim succeeds == (0 <= from <= to <= @dimensions().size)
  claim if succeeds { result.has_offsets_of(self) }
  claim if succeeds and to == from + 1 { result == self }

  check_range(from, to, @rank())
  inside = nesting.group(@outlines[from..to])
  Layout { ..self, outlines: @outlines[..from] + [inside] + @outlines[to..] }
}

// Makes every leaf a top-level axis. No offset changes.
pub fn Layout.flattened(self) -> Layout {
  claim result.has_offsets_of(self) and result.dimensions() == @leaves.map(leaf => Int(leaf.size))

  flattened = Layout { ..self, outlines: nesting.unnested(@leaves.size) }
  proof of_unnested(flattened)
  flattened
}

fn Layout.axes(self) -> List<Axis> {
  claim result == @parts()
  claim every axis in 0..result.size { fits(@start, result[axis].leaves) }

  var axes = List<Axis>()
  axes.reserve(@rank())
  for at, leaves in @leaves_by_axis() {
    invariant _rest.is_at(self, at) and axes == @parts()[..at]

    axes.push(Axis { leaves, outline: @outlines[at] })
  }

  axes
}

fn Layout.as_axis(self) -> Axis { Axis { leaves: @leaves, outline: nesting.group(@outlines) } }

fn Axis.layout(self, start: Int) -> Layout {
  proved require fits(start, @leaves)

  derived(start, @leaves, @outline.members())
}

fn assembled(start: Int, axes: [Axis]) -> Layout fails Problem {
  claim succeeds == fits(start, leaves_of(axes))
  claim if succeeds { result.start == start and result.parts() == axes }

  leaves = axes.flat_map(axis => axis.leaves)
  outlines = axes.map(axis => axis.outline)
  proof split_undoes_joining(axes, leaves, outlines)
  checked(start, leaves, outlines)
}

// For axes whose offsets are among those of a layout that exists already.
fn rearranged(start: Int, axes: [Axis]) -> Layout {
  proved require fits(start, leaves_of(axes))
  claim result.start == start and result.parts() == axes

  assembled(start, axes) catch _ { panic("a view fits wherever its source does") }
}

fn size_of(leaves: [Leaf]) -> Int {
  proved require capacity(leaves) <= Int.max_value()
  claim result == elements(leaves)

  flat.count(leaves) else panic("a part of a layout has no more elements than an Int holds")
}

fn check_axis(axis: Int, rank: Int) fails Problem {
  if not (0 <= axis < rank) { fail :no_such_axis(axis, rank) }
}

fn check_range(from: Int, to: Int, size: Int) fails Problem {
  if not (0 <= from <= to <= size) { fail :bad_range(from, to, size) }
}
