import random
import ./flat { Leaf }
import ./span { Span }

// This is why the time goes by the number of moves: none is joined from many pieces.
test "no more than four pieces in a row touch" (seed: u32) {
  var rng = random.new(seed)
  for _ in 0..100 {
    spans = List.filled_by(rng.below(4), _ => draw_span(edit rng))
    var walk = Walk(Window(1000, spans)), touching = 0, end = -1
    while walk.left > 0 {
      touching = if walk.offset == end { touching + 1 } else { 1 }
      expect touching <= 4
      end = walk.offset + walk.left
      walk.skip(walk.left)
    }

    expect walk.index == walk.window.size
  }
}

// Small strides often line up, whether or not their leaves merge.
fn draw_span(edit rng: random.Rng) -> Span {
  leaves =
    List.filled_by(rng.below(4), _ => Leaf { size: 1 + rng.below(3), stride: rng.below(7) - 2 })
  size = flat.count(leaves) else panic("three small leaves have few elements")
  from = rng.below(size)
  Span(leaves, from, 1 + rng.below(size - from))
}
