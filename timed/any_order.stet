// Where no axis is nested, reordering or flipping the axes of both layouts alike leaves a copy
// about as quick. This draws the layouts, the box, the order and the flips.
import layouts { CopyBox, Layout, row_major }
import random
import /tests/paste { Paste }
import ./racing { Copying, is_at_most, time_of }

const shapes: List<List<Int>> = [
  [1 << 20],
  [700, 1500],
  [300_000, 3],
  [500, 700, 3],
  [9, 1, 250, 400],
  [7, 8, 9, 10, 11, 12],
]

fn main() -> u8 {
  storage = List.filled_by(1 << 22, offset => offset)
  var into = List.filled(storage.size, -1), rng = random.new(26), failures = 0
  for shape in shapes {
    for _ in 0..8 {
      plain = draw_plain_paste(shape, edit rng)
      turned = draw_turn(plain, edit rng)
      for way in Copying.all {
        is_quick = is_at_most(2.0, "The copy {way} of {turned}, or else {plain},", () => {
          a = time_of(way, plain, storage, edit into)
          b = time_of(way, turned, storage, edit into)
          max(a / b, b / a)
        })

        if not is_quick { failures += 1 }
      }
    }
  }

  if failures == 0 { 0 } else { 1 }
}

// The destination is row-major. The source may be too, or be padded, transposed or repeat a row.
fn draw_plain_paste(shape: [Int], edit rng: random.Rng) -> Paste {
  destination = row_major(shape)
  var strides = destination.leaves.map(leaf => leaf.stride)
  match rng.below(5) {
    0 => strides = strides.map(stride => 2 * stride)
    1 => strides = layouts.column_major(shape).leaves.map(leaf => leaf.stride)
    2 => strides[0] = 0
    else => {}
  }

  var box = CopyBox { from: [], to: [], shape: [] }
  for size in shape {
    spare = min(rng.below(2), size - 1)
    box.from.push(rng.below(spare + 1))
    box.to.push(rng.below(spare + 1))
    box.shape.push(size - spare)
  }

  Paste { source: Layout(shape, strides), destination, box }
}

fn draw_turn(take paste: Paste, edit rng: random.Rng) -> Paste {
  sizes = paste.source.shape()
  for axis, size in sizes {
    if rng.below(2) == 0 { continue }
    paste.source = paste.source.flipped(axis)
    paste.destination = paste.destination.flipped(axis)
    paste.box.from[axis] = size - paste.box.shape[axis] - paste.box.from[axis]
    paste.box.to[axis] = size - paste.box.shape[axis] - paste.box.to[axis]
  }

  var order = List.filled_by(sizes.size, axis => axis)
  rng.shuffle(edit order)
  box = CopyBox {
    from: order.map(axis => paste.box.from[axis]),
    to: order.map(axis => paste.box.to[axis]),
    shape: order.map(axis => paste.box.shape[axis]),
  }

  Paste {
    source: paste.source.permuted(order),
    destination: paste.destination.permuted(order),
    box,
  }
}
