// Layouts that are too large to list. A call may refuse them, but mustn't panic or wrap around.
import layouts { CopyBox, Layout, nest, parse }
import random

const numbers = [0, 1, 1, 2, 2, 3, 4, 6, 1 << 30, 1 << 31, 3 << 30, 1 << 32, 1 << 61, 1 << 62]

test "huge layouts give exact answers or are refused" (seed: u32) {
  var rng = random.new(seed), accepted = 0
  for _ in 0..200 {
    (a, b) = (draw_huge(edit rng), draw_huge(edit rng))
    if check_composition(a, b, edit rng) { accepted += 1 }
    for view in views(a, b, edit rng) { check_alone(view, edit rng) }
  }

  expect accepted > 10
}

test "the first moves of a huge box are exact, and as long as they can be" (seed: u32) {
  var rng = random.new(seed), accepted = 0
  for _ in 0..200 {
    (a, b) = (draw_huge(edit rng), draw_huge(edit rng))
    if not b.is_safe_to_write() { continue }
    check_moves(if a.rank() == b.rank() { a } else { b }, b, edit rng)
    accepted += 1
  }

  expect accepted > 10
}

fn check_moves(source: Layout, destination: Layout, edit rng: random.Rng) {
  var box = CopyBox { from: [], to: [], shape: [] }
  for axis in 0..source.rank() {
    (a, b) = (source.shape()[axis], destination.shape()[axis])
    size = min(min(a, b), number(edit rng))
    box.from.push(min(a - size, number(edit rng)))
    box.to.push(min(b - size, number(edit rng)))
    box.shape.push(size)
  }

  total = layouts.row_major(box.shape).size
  var moves = source.box_moves_to(destination, box), done = 0
  for _ in 0..5 {
    move = moves.next() else {
      expect done == total
      return
    }

    for step in [0, move.size - 1, rng.below(move.size)] {
      expect offsets_at(source, destination, box, done + step) == (move.from + step, move.to + step)
    }

    done += move.size
    expect done == total
      or offsets_at(source, destination, box, done) != (move.from + move.size, move.to + move.size)
  }
}

// Where the element at an index of the box comes from, and where it goes.
fn offsets_at(source: Layout, destination: Layout, box: CopyBox, index: Int) -> (Int, Int) {
  var from = copy box.from, to = copy box.to, rest = index
  for axis, size in reverse box.shape {
    from[axis] += rest % size
    to[axis] += rest % size
    rest /= size
  }

  (source.at(from), destination.at(to))
}

fn check_composition(outer: Layout, inner: Layout, edit rng: random.Rng) -> Bool {
  both = outer.compose(inner) catch _ { return false }
  for index in some_indexes(inner, edit rng) {
    expect both.offset(index) == outer.offset(inner.offset(index))
  }

  true
}

fn check_alone(layout: Layout, edit rng: random.Rng) {
  expect parse("{layout}") == layout
  for index in some_indexes(layout, edit rng) {
    offset = layout.offset(index)
    expect layout.merged().offset(index) == offset
    expect layout.merged_within_axes().offset(index) == offset
    expect layout.runs().first()?.offset == layout.start
    expect (layout.index_of(offset) catch :tangled { continue }) == index
  }
}

// The results of those calls that weren't refused.
fn views(a: Layout, b: Layout, edit rng: random.Rng) -> List<Layout> {
  var results: List<Layout> = [a]
  for call in 0..12 {
    (x, y, z) = (number(edit rng), number(edit rng), number(edit rng))
    result = match call {
      0 => a.slice(0, min(x, y), max(x, y), z)
      1 => a.select(0, x)
      2 => a.flipped(0).transposed()
      3 => a.inverse()
      4 => a.complement(x)
      5 => a.tiled([x, y, z].first_items(a.rank()))
      6 => a.divided(b)
      7 => a.repeated(b)
      8 => a.interleaved(b)
      9 => a.blocked(b)
      10 => nest([a, b]).slice(0, 0, x, y)
      else => if a.reshape(a.shape().reversed()) is :free(view) { view } else { a }
    } catch _ {
      continue
    }

    results.push(result)
  }

  results
}

fn some_indexes(layout: Layout, edit rng: random.Rng) -> List<Int> {
  if layout.size == 0 { [] } else { [0, layout.size - 1, rng.below(layout.size)] }
}

fn draw_huge(edit rng: random.Rng) -> Layout {
  loop {
    rank = rng.below(4)
    sizes = List.filled_by(rank, _ => number(edit rng))
    strides = List.filled_by(rank, _ => match rng.below(8) {
      0 => -number(edit rng)
      1 => -number(edit rng) - 1
      else => number(edit rng)
    })

    start = if rng.below(2) == 0 { 0 } else { number(edit rng) }
    layout = Layout(sizes, strides, start) catch _ { continue }
    return layout.grouped(0, rng.below(rank + 1))
  }
}

fn number(edit rng: random.Rng) -> Int {
  if rng.below(8) == 0 { Int.max_value() - rng.below(3) } else { numbers[rng.below(numbers.size)] }
}
