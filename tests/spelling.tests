// A refusal never depends on how the outer layout is spelled, and nor does an answer.
import layouts { Layout, nest, parse, row_major }
import random
import ./model { Sample, draw_divisor, draw_small, draw_tile, listed, outcome, respelled }

test "an inner leaf may run across outer leaves that merge" {
  expect parse("(2,3):(3,1)").compose(parse("4:1")) == parse("4:1")
  expect row_major([1080, 1920]).grouped(0, 2).slice(0, 100, 5000) == parse("4900:1+100")
  expect parse("((4,6)):((6,1))").tiled([4]) == parse("(6,4):(4,1)")
  expect parse("(4,6):(6,1)").divided(parse("4:1")) == parse("(6,4):(4,1)")

  // Only the last two leaves merge.
  expect parse("(2,3,4):(100,8,2)").compose(parse("(2,6):(12,1)+3")) == parse("(2,6):(100,2)+6")
}

test "any layout, even an empty one, composes as its merged form does" (a: Sample, b: Sample) {
  outer = a.layout()
  expect outcome(() => outer.compose(b.layout()))
    == outcome(() => outer.merged().compose(b.layout()))
}

test "outer layouts that merge to the same one compose alike" (seed: u32) {
  var rng = random.new(seed), accepted = 0
  for _ in 0..200 {
    (outer, same) = draw_spellings(edit rng)
    inner = draw_small(edit rng, 1 + rng.below(2), 6, 1 + outer.size / 8)
    wanted = outcome(() => outer.compose(inner))
    expect outcome(() => same.compose(inner)) == wanted
    if wanted is :answer(_) { accepted += 1 }
  }

  expect accepted > 20
}

test "outer layouts that merge to the same one are divided alike" (seed: u32) {
  var rng = random.new(seed), accepted = 0
  for _ in 0..200 {
    (outer, same) = draw_spellings(edit rng)
    tile = draw_tile(outer.size, edit rng)
    wanted = outcome(() => outer.divided(tile))
    expect outcome(() => same.divided(tile)) == wanted
    if wanted is :answer(_) { accepted += 1 }
  }

  expect accepted > 20
}

test "axes that merge to the same one are sliced alike" (seed: u32) {
  var rng = random.new(seed), accepted = 0
  for _ in 0..200 {
    (matrix, same) = draw_matrix_spellings(edit rng)
    axis = rng.below(2)
    from = rng.below(matrix.shape()[axis] + 1)
    to = from + rng.below(matrix.shape()[axis] - from + 1)
    step = 1 + rng.below(3)

    // The other axis keeps its own spelling, so it's left out.
    wanted = outcome(() => matrix.slice(axis, from, to, step).axis(axis))
    expect outcome(() => same.slice(axis, from, to, step).axis(axis)) == wanted
    if wanted is :answer(_) { accepted += 1 }
  }

  expect accepted > 20
}

test "axes that merge to the same one are tiled alike" (seed: u32) {
  var rng = random.new(seed), accepted = 0
  for _ in 0..200 {
    (matrix, same) = draw_matrix_spellings(edit rng)
    tile_shape = matrix.shape().map(size => draw_divisor(size, edit rng))
    wanted = outcome(() => matrix.tiled(tile_shape))
    expect outcome(() => same.tiled(tile_shape)) == wanted
    if wanted is :answer(_) { accepted += 1 }
  }

  expect accepted > 20
}

// A merged layout, and another that merges to it.
fn draw_spellings(edit rng: random.Rng) -> (Layout, Layout) {
  merged = draw_small(edit rng, 1 + rng.below(3), 12, 30).merged()
  same = respelled(merged, edit rng)
  expect listed(same) == listed(merged)
  (merged, same)
}

// Two layouts of rank 2, whose axes merge to the same ones.
fn draw_matrix_spellings(edit rng: random.Rng) -> (Layout, Layout) {
  (down, same_down) = draw_spellings(edit rng)
  (across, same_across) = draw_spellings(edit rng)
  (nest([down, across]), nest([same_down, same_across]))
}
