// A composition keeps the inner layout's nesting wherever it can.
import layouts { Layout, Problem, nest, parse }
import random
import ./model { Sample, counting, draw_small, draw_tile, fewest_leaves, listed, respelled }

test "inner leaves that could merge are left apart" {
  expect parse("24:1").divided(parse("(2,3):(3,1)")) == parse("(4,(2,3)):(6,(3,1))")
  expect parse("24:2").compose(parse("((2,3),4):((3,1),6)")) == parse("((2,3),4):((6,2),12)")
}

test "a leaf that's split becomes a group where it stood" {
  expect parse("(2,2,2):(1,3,9)").compose(parse("((2,4)):((4,1))"))
    == parse("((2,(2,2))):((1,(3,9)))")
}

test "if one axis has to be merged, they all are" {
  expect parse("(2,3,2):(100,1,3)").compose(parse("((1,2),(2,3)):((0,6),(3,1))"))
    == parse("(2,(3,2)):(100,(1,3))")
}

test "carries that only cancel by coincidence don't keep the inner leaves apart" {
  outer = parse("(2,2,3):(3,0,1)")
  expect outer.compose(parse("(3,2):(2,1)+3")) fails :not_strided
  expect outer.compose(parse("((3,2)):((2,1))+3")) == parse("((2,3)):((3,1))")
}

test "a single stride keeps any nesting, even an empty layout's" (sample: Sample) {
  inner = sample.layout()
  expect nesting_of(Layout([inner.storage_size], [3]).compose(inner)) == nesting_of(inner)

  // Copies of this block have evenly spaced slots.
  block = parse("2:1")
  for copies in [block.repeated(inner), block.interleaved(inner)] {
    expect nesting_of(copies.select(inner.rank(), 0)) == nesting_of(inner)
  }
}

test "inner leaves are kept, or else split, or else merged" (seed: u32) {
  var rng = random.new(seed), kept = 0, split = 0, merged = 0
  for _ in 0..500 {
    outer = draw_outer(edit rng)
    inner = draw_inner(outer.size, edit rng)
    if inner.storage_size > outer.size { continue }

    match check_nesting(outer, inner, () => outer.compose(inner)) {
      :kept => kept += 1
      :split => split += 1
      :merged => merged += 1
      :refused => {}
    }
  }

  expect kept > 100 and split > 15 and merged > 2
}

test "after two outer leaves, it's never refused if splitting will do, merged or not" (seed: u32) {
  var rng = random.new(seed), accepted = 0
  for _ in 0..300 {
    outer = respelled(draw_small(edit rng, 2, 8, 4), edit rng)
    axes = List.filled_by(
      1 + rng.below(2),
      _ => draw_small(edit rng, 1 + rng.below(2), 4, 1 + outer.size / 6),
    )
    inner = nest(axes.map(axis => respelled(axis, edit rng)))
    if inner.storage_size > outer.size { continue }

    if check_nesting(outer, inner, () => outer.compose(inner)) != :refused { accepted += 1 }
  }

  expect accepted > 20
}

test "an answer that takes neither may be refused, even after two outer leaves" {
  outer = parse("(4,4):(1,4)")
  inner = parse("((2,3)):((3,6))")
  expect listed(inner).map(index => outer.offset(index)) == listed(parse("((3,2)):((3,9))"))
  expect outer.compose(inner) fails :not_strided
  expect outer.compose(parse("8:2")) == parse("((4,2)):((1,8))")
  expect parse("(6,2):(1,6)").compose(parse("((2,3)):((3,1))")) == parse("((3,2)):((1,6))")
}

test "a tile's leaves are kept, or else split, or else merged" (seed: u32) {
  var rng = random.new(seed), accepted = 0
  for _ in 0..200 {
    outer = draw_outer(edit rng)
    tile = draw_tile(outer.size, edit rng)
    inner = nest([tile.complement(outer.size), tile])
    if check_nesting(outer, inner, () => outer.divided(tile)) != :refused { accepted += 1 }
  }

  expect accepted > 20
}

// What became of a composition's inner leaves.
type Fate = kept | split | merged | refused

// Expects a call to compose two layouts by splitting the inner leaves, or else by merging and then
// splitting them, and to be refused only if neither will do.
fn check_nesting(outer: Layout, inner: Layout, call: fn() -> Layout fails Problem) -> Fate {
  both: Layout? = call() catch :not_strided { none }
  if by_splitting(outer, inner) is some(wanted) {
    expect both == wanted
    return if wanted.leaves.size == inner.leaves.size { :kept } else { :split }
  }

  expect both == by_splitting(outer, inner.merged_within_axes())
  if both is none { :refused } else { :merged }
}

// The composition that splits each inner leaf as little as it can and merges none, if there is one.
// It's worked out from the lists of offsets, and nested by editing the inner layout's text.
fn by_splitting(outer: Layout, inner: Layout) -> Layout? {
  offsets = listed(outer)
  var sizes = List<Text>(), strides = List<Text>()
  for leaf in inner.leaves {
    line = List.filled_by(leaf.size, step => offsets[inner.start + step * leaf.stride])
    pieces = try fewest_leaves(line)
    sizes.push(written(pieces.map(piece => Int(piece.size))))
    strides.push(written(pieces.map(piece => piece.stride)))
  }

  nesting = nesting_of(inner)
  text = "{filled_in(nesting, sizes)}:{filled_in(nesting, strides)}+{offsets[inner.start]}"
  both = parse(text) catch :negative_offset(_) { return none }
  if listed(both) == listed(inner).map(index => offsets[index]) { both } else { none }
}

// The sizes as they're printed, such as "(2,(3,4))". A lone leaf gets brackets too.
fn nesting_of(layout: Layout) -> Text {
  text = "{layout}"
  (sizes, _) = text.cut(':')
  if sizes.starts_with("(") { sizes } else { "({sizes})" }
}

// Replaces each number in a nesting with the next of these.
fn filled_in(nesting: Str, members: [Text]) -> Text {
  var out = "", next = 0
  for at, byte in nesting.bytes {
    if not byte.is_digit() {
      out.push_char(Char(byte))
    } else if not nesting.bytes[at - 1].is_digit() {
      out.add(members[next])
      next += 1
    }
  }

  out
}

fn written(numbers: [Int]) -> Text {
  if numbers is [only] { "{only}" } else { "({numbers.map(number => "{number}").join(",")})" }
}

// No carries can cancel by coincidence, since there are at most two leaves, or else the strides are
// far apart.
fn draw_outer(edit rng: random.Rng) -> Layout {
  if rng.below(2) == 0 { return draw_small(edit rng, 1 + rng.below(2), 12, 30) }

  var strides: List<Int> = [1, 100, 10_000, -1_000_000]
  rng.shuffle(edit strides)
  sizes = List.filled_by(3 + rng.below(2), _ => 1 + rng.below(6))
  Layout(sizes, strides[..sizes.size], 5_000_000)
}

// Each axis has leaves that could merge. A tile's axes are likelier to compose than random ones.
fn draw_inner(total: Int, edit rng: random.Rng) -> Layout {
  plain = if rng.below(2) == 0 {
    draw_tile(total, edit rng)
  } else {
    draw_small(edit rng, 1 + rng.below(3), 6, 1 + total / 8)
  }

  nest(counting(plain.rank()).map(axis => respelled(plain.axis(axis), edit rng)))
    .starting_at(plain.start)
}
