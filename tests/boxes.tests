// Boxes to copy, and their moves as a loop over the coordinates would find them.
import layouts { CopyBox, Layout, Move, nest }
import random
import ./model { coordinates_of, counting, draw_small, listed }
import ./paste { Paste }

pub const blocks = "((2,2),(2,2)):((8,2),(4,1))"

// Each element's offset in the source and in the destination, last axis fastest.
pub fn offset_pairs(paste: Paste) -> List<(Int, Int)> {
  from = listed_box(paste.source, paste.box.from, paste.box.shape)
  to = listed_box(paste.destination, paste.box.to, paste.box.shape)
  counting(from.size).map(index => (from[index], to[index]))
}

pub fn wanted_moves(paste: Paste) -> List<Move> {
  var moves = List<Move>()
  for (from, to) in offset_pairs(paste) {
    if edit moves.last() is some(move)
        and move.from + move.size == from
        and move.to + move.size == to {
      move.size += 1
    } else {
      moves.push(Move { from, to, size: 1 })
    }
  }

  moves
}

fn listed_box(layout: Layout, corner: [Int], shape: [Int]) -> List<Int> {
  offsets = listed(layout)
  sizes = layout.shape()
  coordinates_of(shape).map(point => {
    var index = 0
    for axis, size in sizes { index = index * size + corner[axis] + point[axis] }
    offsets[index]
  })
}

// A copy picks its own order only where no axis is nested, so the tests draw those layouts apart.
pub type Nesting = mixed | unnested

// A box that lies inside two layouts, of which the destination is safe to write to.
pub fn draw_paste(nesting: Nesting, edit rng: random.Rng) -> Paste {
  (source, destination) = match nesting {
    :mixed => draw_mixed_pair(edit rng)
    :unnested => draw_unnested_pair(edit rng)
  }

  Paste { source, destination, box: draw_box(source, destination, edit rng) }
}

// A box that goes to another place in one layout. The two places often overlap.
pub fn draw_shift(nesting: Nesting, edit rng: random.Rng) -> Paste {
  layout = match nesting {
    :mixed => draw_destination(rng.below(4), edit rng)
    :unnested => draw_destination(rng.below(3), edit rng).flattened()
  }

  Paste { source: layout, destination: layout, box: draw_box(layout, layout, edit rng) }
}

fn draw_mixed_pair(edit rng: random.Rng) -> (Layout, Layout) {
  rank = rng.below(4)
  (draw_source(rank, edit rng), draw_destination(rank, edit rng))
}

fn draw_unnested_pair(edit rng: random.Rng) -> (Layout, Layout) {
  destination = draw_destination(rng.below(3), edit rng).flattened()
  if rng.below(2) == 0 { return (destination, destination) }
  (draw_small(edit rng, destination.rank(), 4, 5), destination)
}

fn draw_box(source: Layout, destination: Layout, edit rng: random.Rng) -> CopyBox {
  var box = CopyBox { from: [], to: [], shape: [] }
  for axis in 0..source.rank() {
    (a, b) = (source.shape()[axis], destination.shape()[axis])
    most = min(a, b)
    size = if rng.below(30) == 0 { 0 } else { most - rng.below(2) * rng.below(most) }
    box.from.push(rng.below(a - size + 1))
    box.to.push(rng.below(b - size + 1))
    box.shape.push(size)
  }

  box
}

// Small strides make elements touch where their leaves don't merge.
fn draw_source(rank: Int, edit rng: random.Rng) -> Layout {
  if rng.below(2) == 0 { return draw_destination(rank, edit rng) }
  nest(List.filled_by(rank, _ => draw_small(edit rng, rng.below(4), 3, 4)))
}

// Most leaves are packed in order, and a few are swapped, padded or flipped.
fn draw_destination(rank: Int, edit rng: random.Rng) -> Layout {
  counts = List.filled_by(rank, _ => rng.below(4))
  sizes = List.filled_by(counts.sum(), _ => 1 + rng.below(3))
  var order = counting(sizes.size).reversed()
  for at in 1..sizes.size {
    if rng.below(4) == 0 { order.swap(at, rng.below(at)) }
  }

  var strides = List.filled(sizes.size, 0), start = rng.below(3), reach = 0
  for at in order {
    stride = reach + 1 + rng.below(6) / 5
    strides[at] = if rng.below(6) == 0 { -stride } else { stride }
    if strides[at] < 0 { start += (sizes[at] - 1) * stride }
    reach += (sizes[at] - 1) * stride
  }

  var layout = Layout(sizes, strides, start)
  for axis, count in counts { layout = layout.grouped(axis, axis + count) }
  layout
}
