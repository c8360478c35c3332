import layouts { Layout, Leaf, nest, parse, row_major }
import random
import ./model { Sample, coordinates_of, counting, draw_small, has_composition, listed, pick_range }

fn composed(outer: Str, inner: Str) -> Text { "{parse(outer).compose(parse(inner))}" }

// The first three are the examples in CuTe's documentation, with their axes reversed.
test composed {
  "(2,6):(2,8)", "(3,4):(1,3)"      => "(3,(2,2)):(8,(2,24))"
  "20:2", "(4,5):(1,4)"             => "(4,5):(2,8)"
  "(2,10):(4,16)", "(4,5):(5,1)"    => "((2,2),5):((4,80),16)"
  "(4,4):(10,1)", "4:5"             => "4:11"
  "(4,4):(10,1)", "4:3+3"           => "4:9+3"
  "(2,3):(1,2)", "6:-1+5"           => "((2,3)):((-1,-2))+5"
  "(2,3):(1,2)+7", "(4,1):(0,99)+4" => "(4,1):(0,0)+10"
  "(2,3):(1,2)", "(0,50):(1,1)"     => "(0,50):(0,0)"
}

test "a composition that can't be exact is refused" {
  expect composed("(2,3):(1,2)", "4:1") fails :not_strided
  expect composed("6:1", "4:2") fails :out_of_range(6, 6)
  expect composed("0:1", "1:1") fails :out_of_range(0, 0)

  // Each inner leaf composes alone, but together they carry into the next row.
  expect composed("(2,2):(10,1)", "(2,2):(1,1)") fails :not_strided
}

test "an inner axis that just counts up is accepted, however it's nested" {
  outer = parse("(3,2):(1,3)")
  expect outer.compose(row_major([2, 3]).grouped(0, 2)) == outer.grouped(0, 2)
  expect parse("(6,3):(1,6)").divided(row_major([3, 2])) == parse("(3,(2,3)):(2,(1,6))")
  expect parse("2:2").interleaved(row_major([2, 3]).grouped(0, 2)) == parse("((3,2),2):((4,1),2)")
}

test "a composition gives what its parts give in turn" (a: Sample, b: Sample) {
  _ = composes(a.layout(), b.layout())
}

test "so do compositions that are picked to stay in range" (seed: u32) {
  var rng = random.new(seed), accepted = 0
  for _ in 0..300 {
    outer = draw_small(edit rng, 1 + rng.below(4), 6, 30)
    inner = draw_small(edit rng, 1 + rng.below(3), 4, 1 + outer.size / 4)
    if composes(outer, inner) { accepted += 1 }
  }

  expect accepted > 30
}

test "with two outer leaves and no nested inner axis, it's only refused if no layout would do" {
  outer = Layout([each(2, 3, 4), each(2, 3, 4, 6)], each([1, 7], [0, 1], [1, 0], [9, -1]), 5)
  offsets = listed(outer)
  for point in coordinates_of([outer.size, 6, 13, 3, 5]) {
    inner = Layout([point[1] + 1, point[3] + 1], [point[2] - 6, point[4] - 2], point[0]) catch _ {
      continue
    }

    if inner.storage_size > outer.size { continue }
    expect composes(outer, inner) == has_composition(offsets, inner)
  }
}

test "inner layouts with one shape and the same offsets are refused alike" (seed: u32) {
  var rng = random.new(seed), accepted = 0
  for _ in 0..100 {
    outer = draw_small(edit rng, 2 + rng.below(3), 6, 30)
    inner = draw_small(edit rng, 1 + rng.below(2), 12, 2)
    nested = nest(counting(inner.rank()).map(axis => split(inner.leaves[axis], edit rng)))
    same = nested.starting_at(inner.start)
    expect same.shape() == inner.shape() and listed(same) == listed(inner)
    expect composes(outer, same) == composes(outer, inner)
    if composes(outer, inner) { accepted += 1 }
  }

  expect accepted > 5
}

test "a view of the outer layout's own leaves is never refused" (sample: Sample, picks: [u8; 15]) {
  outer = sample.layout()
  var inner = row_major(outer.flattened().shape())
  for axis, size in inner.shape() {
    (from, to) = pick_range(picks[axis], picks[5 + axis], max(size - 1, 0))
    inner = inner.slice(axis, from, min(to + 1, size), 1 + Int(picks[10 + axis]) % 2)
    if picks[10 + axis] % 3 == 0 { inner = inner.flipped(axis) }
  }

  expect composes(outer, inner.permuted(counting(inner.rank()).sorted_by(axis => picks[axis])))
}

expect composed("(2,2,2,2,2):(1,3,9,27,81)", "(2,2,2):(-16,4,1)+18") == "(2,2,2):(-1,9,81)+28"

// One inner leaf is cut as often as it has to be.
expect composed("(2,2,2,2,2):(1,3,9,27,81)", "32:1") == "((2,2,2,2,2)):((1,3,9,27,81))"

test "a line through every element is never refused" (sample: Sample) {
  outer = sample.layout()
  expect composes(outer, row_major([outer.size]))
}

test "huge layouts compose without a visit to their elements" {
  side = 1 << 31
  transposed = Layout([side, side], [1, side])
  expect transposed.compose(transposed) == row_major([side, side])

  most = Int.max_value()
  backward = Layout([most], [-1], most - 1)
  expect backward.compose(backward) == row_major([most])
  expect backward.compose(Layout([1], [Int.min_value()], 3)) == Layout([1], [0], most - 4)
}

// Checks a composition against the lists of offsets, and returns whether it was accepted.
fn composes(outer: Layout, inner: Layout) -> Bool {
  both = outer.compose(inner) catch problem {
    expect problem is :not_strided | :out_of_range(_, _)
    expect (problem is :out_of_range(_, _)) == listed(inner).any(index => index >= outer.size)
    return false
  }

  offsets = listed(outer)
  expect listed(both) == listed(inner).map(index => offsets[index])
  expect both.shape() == inner.shape()
  true
}

// A line with this leaf's steps, as two leaves whose sizes are drawn.
fn split(leaf: Leaf, edit rng: random.Rng) -> Layout {
  fast = Int(leaf.size).gcd(1 + rng.below(12))
  start = max(-leaf.stride, 0) * (leaf.size - 1)
  Layout([leaf.size / fast, fast], [fast * leaf.stride, leaf.stride], start)
}
