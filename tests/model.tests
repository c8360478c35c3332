// Small layouts to test with, and plain lists of offsets to compare them against.
import layouts { Layout, Leaf, Problem, row_major }
import random

pub type SmallSize = Int where 0 <= it <= 4
pub type SmallStride = Int where -12 <= it <= 12
pub data SmallLeaf { size: SmallSize, stride: SmallStride }
pub type SmallLeaves = List<SmallLeaf> where it.size <= 5
pub type Margin = Int where 0 <= it <= 3
pub type Groupings = List<(u8, u8)> where it.size <= 3
pub data Sample { leaves: SmallLeaves, margin: Margin, groupings: Groupings }

// The layout starts just far enough in for its negative strides, plus the margin.
pub fn Sample.layout(self) -> Layout {
  start = @margin + @leaves.sum(leaf => max(leaf.size - 1, 0) * max(-Int(leaf.stride), 0))
  var layout =
    Layout(@leaves.map(leaf => Int(leaf.size)), @leaves.map(leaf => Int(leaf.stride)), start)
  for (a, b) in @groupings {
    (from, to) = pick_range(a, b, layout.rank())
    layout = layout.grouped(from, to)
  }

  layout
}

// Turns two generated numbers into a range within 0..size.
pub fn pick_range(a: u8, b: u8, size: Int) -> (Int, Int) {
  from = Int(a) % (size + 1)
  (from, from + Int(b) % (size - from + 1))
}

// All the coordinates of a shape, in the order of their indexes.
pub fn coordinates_of(shape: [Int]) -> List<List<Int>> {
  var all: List<List<Int>> = [[]]
  for size in shape {
    all = all.flat_map(outer => List.filled_by(size, last => outer + [last]))
  }

  all
}

// Lists the offsets as nested loops would, with no division and none of the package's code.
pub fn listed(layout: Layout) -> List<Int> {
  var offsets: List<Int> = [layout.start]
  for leaf in layout.leaves {
    offsets = offsets.flat_map(base => List.filled_by(leaf.size, step => base + step * leaf.stride))
  }

  offsets
}

// The leaves that give these offsets, by trying the largest size first for the fastest one.
pub fn fewest_leaves(offsets: [Int]) -> List<Leaf>? {
  if offsets.size == 1 { return [Leaf { size: 1, stride: 0 }] }

  stride = offsets[1] - offsets[0]
  for size in reverse 2..=offsets.size {
    if offsets.size % size != 0 { continue }
    firsts = List.filled_by(offsets.size / size, row => offsets[row * size])
    rebuilt = firsts.flat_map(first => List.filled_by(size, step => first + step * stride))
    if rebuilt != offsets { continue }
    if firsts.size == 1 { return [Leaf { size, stride }] }
    if fewest_leaves(firsts) is some(slower) { return slower + [Leaf { size, stride }] }
  }

  none
}

// Whether any sizes and strides give these offsets.
fn is_strided(offsets: [Int]) -> Bool { offsets.is_empty() or fewest_leaves(offsets) is not none }

// Whether some layout with this matrix's shape has the offsets that the matrix picks from a list.
// It would be the sum of a layout for each axis.
pub fn has_composition(offsets: [Int], matrix: Layout) -> Bool {
  wanted = listed(matrix).map(index => offsets[index])
  down = listed(matrix.axis(0)).map(index => offsets[index])
  across = listed(matrix.axis(1)).map(index => offsets[index])
  sums = down.flat_map(first => across.map(offset => first + offset - wanted[0]))
  sums == wanted and is_strided(down) and is_strided(across)
}

// Expects `index_of` to give the index at each offset, and none in each gap.
pub fn expect_found(layout: Layout) {
  offsets = listed(layout)
  for offset in -1..=layout.storage_size { expect layout.index_of(offset) == offsets.find(offset) }
}

pub type Outcome<T> = answer(T) | refusal(Problem)

// How a call ends, as a value that can be compared.
pub fn outcome<T: Owned>(call: fn() -> T fails Problem) -> Outcome<T> {
  answer = call() catch problem { return :refusal(problem) }
  :answer(answer)
}

pub fn counting(size: Int) -> List<Int> { List.filled_by(size, index => index) }

// A layout with the sample's sizes that uses each offset below its size once. The sample's strides
// decide the order of the axes, and which are flipped.
pub fn Sample.shuffled(self) -> Layout {
  var strides = List.filled(@leaves.size, 0), start = 0, next = 1
  for at in counting(@leaves.size).sorted_by(each => Int(@leaves[each].stride).abs()) {
    leaf = @leaves[at]
    strides[at] = if leaf.stride < 0 { -next } else { next }
    if leaf.stride < 0 { start += max(leaf.size - 1, 0) * next }
    next *= max(leaf.size, 1)
  }

  Layout(@leaves.map(leaf => Int(leaf.size)), strides, start)
}

// Some of a shuffled layout's leaves, moved down to offset 0. Copies of it fill that layout's
// storage.
pub fn Sample.tile(self, picks: u8) -> Layout {
  whole = @shuffled()
  kept = counting(whole.rank()).filter(at => (picks >> at) & 1 == 1).map(at => whole.leaves[at])
  start = kept.sum(leaf => max(leaf.size - 1, 0) * max(-leaf.stride, 0))
  Layout(kept.map(leaf => Int(leaf.size)), kept.map(leaf => leaf.stride), start)
}

// Puts each copy at the first free offset, which is the only way to fill it.
pub fn places_by_search(tile: Layout, total: Int) -> List<Int>? {
  var used = List.filled(total, false), places = List<Int>()
  for place in 0..total {
    if used[place] { continue }
    places.push(place)
    for offset in listed(tile) {
      if place + offset >= total or used[place + offset] { return none }
      used[place + offset] = true
    }

    if not used[place] { return none }
  }

  places
}

// A layout with no nested axis, which is never empty.
pub fn draw_small(edit rng: random.Rng, rank: Int, max_size: Int, max_stride: Int) -> Layout {
  var sizes = List<Int>(), strides = List<Int>(), start = rng.below(2)
  for at in 0..rank {
    sizes.push(1 + rng.below(max_size))
    strides.push(rng.below(2 * max_stride + 1) - max_stride)
    start += (sizes[at] - 1) * max(-strides[at], 0)
  }

  Layout(sizes, strides, start)
}

// The same offsets, with the leaves split at random, some of size 1 put in, and any nesting.
pub fn respelled(layout: Layout, edit rng: random.Rng) -> Layout {
  var sizes = List<Int>(), strides = List<Int>()
  for leaf in layout.leaves {
    for piece in row_major(draw_factors(leaf.size, edit rng)).leaves {
      sizes.push(piece.size)
      strides.push(if piece.size == 1 { rng.below(19) - 9 } else { piece.stride * leaf.stride })
    }
  }

  regrouped(Layout(sizes, strides, layout.start), edit rng)
}

// A tile whose copies fill `total` offsets, with its leaves in any order and any nesting.
pub fn draw_tile(total: Int, edit rng: random.Rng) -> Layout {
  var leaves = copy row_major(draw_factors(total, edit rng)).leaves
  rng.shuffle(edit leaves)
  leaves.truncate(1 + rng.below(leaves.size))
  regrouped(Layout(leaves.map(leaf => Int(leaf.size)), leaves.map(leaf => leaf.stride)), edit rng)
}

pub fn divisors(number: Int) -> List<Int> {
  counting(number + 1).filter(n => n > 0 and number % n == 0)
}

pub fn draw_divisor(number: Int, edit rng: random.Rng) -> Int {
  choices = divisors(number)
  choices[rng.below(choices.size)]
}

// One to four sizes that multiply to a positive number. Any of them may be 1.
fn draw_factors(number: Int, edit rng: random.Rng) -> List<Int> {
  var factors: List<Int> = [number]
  for _ in 0..rng.below(4) {
    at = rng.below(factors.size)
    factor = draw_divisor(factors[at], edit rng)
    factors[at] /= factor
    factors.insert(at, factor)
  }

  factors
}

fn regrouped(take layout: Layout, edit rng: random.Rng) -> Layout {
  for _ in 0..rng.below(3) {
    from = rng.below(layout.rank() + 1)
    layout = layout.grouped(from, from + rng.below(layout.rank() - from + 1))
  }

  layout
}
