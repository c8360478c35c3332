// The time for a move doesn't grow with the number of leaves or axes. This draws boxes in layouts
// that have very many, and times their moves against those of a layout that has two.
import layouts { CopyBox, Layout, Moves, column_major, nest, row_major }
import random
import ./racing { is_at_most, seconds }

const timed_moves = 200_000

fn main() -> u8 {
  plain = column_major([1 << 30, 2])
  var rng = random.new(26), failures = 0
  for _ in 0..60 {
    layout = draw_layout(edit rng)
    box = draw_centered_box(layout.shape(), edit rng)
    is_quick = is_at_most(3.0, "A move of {box} in {layout}", () => {
      time_for_one(layout.box_moves_to(layout, box)) / time_for_one(plain.moves_to(plain))
    })

    if not is_quick { failures += 1 }
  }

  if failures == 0 { 0 } else { 1 }
}

fn time_for_one(take moves: Moves) -> F64 {
  var count = 0
  took = seconds(() => {
    while count < timed_moves and moves.next() is not none { count += 1 }
  })

  took / F64(count)
}

// Sixty leaves of size 2, which are packed in any order. They're dealt out to a few axes or to
// many, and there may be hundreds of leaves and axes of size 1 among them.
fn draw_layout(edit rng: random.Rng) -> Layout {
  var strides = List.filled_by(60, bit => 1 << bit)
  rng.shuffle(edit strides)
  filler = rng.below(2) * 5
  share = [1, 2, 15, 30][rng.below(4)]
  var axes = List<Layout>()
  for some_strides in strides.chunks(share) {
    sizes = List.filled(share, 2) + List.filled(filler, 1)
    axes.push(Layout(sizes, some_strides + List.filled(filler, 0)))
    axes.grow_by(filler, row_major([1]))
  }

  nest(axes)
}

// After the first axis, a box may be thin. It then lies across the middle, where a step carries
// through every leaf.
fn draw_centered_box(sizes: [Int], edit rng: random.Rng) -> CopyBox {
  var corner = List<Int>(), shape = List<Int>()
  for axis, size in sizes {
    width = if axis == 0 { size } else { min(size, [1, 2, 3, size][rng.below(4)]) }
    corner.push((size - width) / 2)
    shape.push(width)
  }

  CopyBox { from: corner, to: corner, shape }
}
