// Where no axis is nested, reordering or flipping the axes of both layouts alike leaves a copy
// about as quick. This draws the layouts, the box, the order and the flips.
import layouts { CopyBox, Layout, row_major }
import random
import ./racing { Copying, is_at_most, time_of }

const shapes: List<List<Int>> = [
  [1 << 20],
  [700, 1500],
  [300_000, 3],
  [500, 700, 3],
  [9, 1, 250, 400],
  [7, 8, 9, 10, 11, 12],
]

data Job { source: Layout, destination: Layout, box: CopyBox }

fn main() -> u8 {
  storage = List.filled_by(1 << 22, offset => offset)
  var into = List.filled(storage.size, -1), rng = random.new(26), failures = 0
  for shape in shapes {
    for _ in 0..8 {
      plain = draw_job(shape, edit rng)
      turned = draw_turn(plain, edit rng)
      for way in Copying.all {
        is_quick = is_at_most(2.0, "The copy {way} of {turned}, or else {plain},", () => {
          a = time_of(way, plain.source, plain.destination, plain.box, storage, edit into)
          b = time_of(way, turned.source, turned.destination, turned.box, storage, edit into)
          max(a / b, b / a)
        })

        if not is_quick { failures += 1 }
      }
    }
  }

  if failures == 0 { 0 } else { 1 }
}

// The destination is row-major. The source may be too, or be padded, transposed or repeat a row.
fn draw_job(shape: [Int], edit rng: random.Rng) -> Job {
  destination = row_major(shape)
  var strides = destination.leaves.map(leaf => leaf.stride)
  match rng.below(5) {
    0 => strides = strides.map(stride => 2 * stride)
    1 => strides = layouts.column_major(shape).leaves.map(leaf => leaf.stride)
    2 => strides[0] = 0
    else => {}
  }

  var box = CopyBox { from: [], to: [], shape: [] }
  for size in shape {
    spare = min(rng.below(2), size - 1)
    box.from.push(rng.below(spare + 1))
    box.to.push(rng.below(spare + 1))
    box.shape.push(size - spare)
  }

  Job { source: Layout(shape, strides), destination, box }
}

fn draw_turn(take job: Job, edit rng: random.Rng) -> Job {
  sizes = job.source.shape()
  for axis, size in sizes {
    if rng.below(2) == 0 { continue }
    job.source = job.source.flipped(axis)
    job.destination = job.destination.flipped(axis)
    job.box.from[axis] = size - job.box.shape[axis] - job.box.from[axis]
    job.box.to[axis] = size - job.box.shape[axis] - job.box.to[axis]
  }

  var order = List.filled_by(sizes.size, axis => axis)
  rng.shuffle(edit order)
  box = CopyBox {
    from: order.map(axis => job.box.from[axis]),
    to: order.map(axis => job.box.to[axis]),
    shape: order.map(axis => job.box.shape[axis]),
  }

  Job { source: job.source.permuted(order), destination: job.destination.permuted(order), box }
}
