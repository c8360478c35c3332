import layouts { CopyBox, Layout, Move, Moves, nest, parse, row_major }
import random
import ./boxes { blocks, draw_paste, offset_pairs, wanted_moves }
import ./model { Sample, respelled }
import ./paste { Paste }

fn moves(source: Str, from: [Int], destination: Str, to: [Int], shape: [Int]) -> Moves {
  parse(source).box_moves_to(parse(destination), CopyBox { from, to, shape })
}

fn triple(move: Move) -> (Int, Int, Int) { (move.from, move.to, move.size) }

fn whole(source: Str, destination: Str) -> List<(Int, Int, Int)> {
  parse(source).moves_to(parse(destination)).map(triple)
}

expect whole("(2,4):(6,1)+7", "(2,4):(5,1)+1") == [(7, 1, 4), (13, 6, 4)]

expect whole("(4,4):(4,1)", blocks)
  == [(0, 0, 2), (2, 4, 2), (4, 2, 2), (6, 6, 4), (10, 12, 2), (12, 10, 2), (14, 14, 2)]

expect whole("(2,3):(0,-1)+2", "(2,3):(1,2)")
  == [(2, 0, 1), (1, 2, 1), (0, 4, 1), (2, 1, 1), (1, 3, 1), (0, 5, 1)]

// A copy would take these in the order of their storage, but moves go with the last axis fastest.
expect whole("(2,3):(1,2)", "(2,3):(1,2)") == [0, 2, 4, 1, 3, 5].map(offset => (offset, offset, 1))

// Moves only go upward, even between rows that are flipped alike.
expect whole("(2,3):(3,-1)+2", "(2,3):(3,-1)+2")
  == [2, 1, 0, 5, 4, 3].map(offset => (offset, offset, 1))

expect whole("():()+2", "():()+1") == [(2, 1, 1)]
expect whole("(0,3):(1,1)", "(0,3):(0,0)") == []

test "a whole copy needs one shape, and a safe destination" {
  expect whole("(2,3):(3,1)", "(3,2):(2,1)") fails :different_shape([2, 3], [3, 2])
  expect whole("(2,3):(3,1)", "(2,4):(4,1)") fails :different_shape([2, 3], [2, 4])
  expect whole("(2,3):(3,1)", "((2,3)):((3,1))") fails :different_shape([2, 3], [6])
  expect whole("(0,3):(3,1)", "(0,2):(2,1)") fails :different_shape([0, 3], [0, 2])
  expect whole("(2,3):(3,1)", "(2,3):(2,1)") fails :unsafe_destination
}

test "a whole copy into a row-major layout has the source's runs" (sample: Sample) {
  for layout in [sample.layout(), sample.shuffled()] {
    expect layout.moves_to(row_major(layout.shape())).list()
      == layout.runs().map(run => Move { from: run.offset, to: run.index, size: run.size })
  }
}

test "a whole copy goes by coordinates, however each side is nested" (sample: Sample, seed: u32) {
  var rng = random.new(seed)
  source = sample.layout()
  if source.size == 0 { return }

  shape = source.shape()
  packed = layouts.column_major(shape)
  destination = nest(List.filled_by(shape.size, axis => respelled(packed.axis(axis), edit rng)))
  origin = List.filled(shape.size, 0)
  paste = Paste { source, destination, box: CopyBox { from: origin, to: origin, shape } }
  expect source.moves_to(destination).list() == wanted_moves(paste)
}

test "a box may begin and end inside a block" {
  expect moves(blocks, [1, 0], "(3,4):(4,1)", [0, 1], [3, 3]).map(triple)
    == [(2, 1, 2), (6, 3, 1), (8, 5, 2), (12, 7, 1), (10, 9, 2), (14, 11, 1)]
}

test "a frame's moves into blocks go on across the end of a row" {
  stored = "((68,16),(120,16)):((30720,16),(256,1))"
  all = moves("(1080,1920):(1920,1)", [0, 0], stored, [0, 0], [1080, 1920]).map(triple)
  expect all.size == 129_533
  expect all.count(move => move.2 == 32) == 67 and all.count(move => move.2 == 16) == 129_466
  expect all[..2] == [(0, 0, 16), (16, 256, 16)] and all.last() == (2_073_584, 2_088_816, 16)
}

test "moves have every element of the box once, and none could be longer" (seed: u32) {
  var rng = random.new(seed)
  for _ in 0..20 {
    paste = draw_paste(:mixed, edit rng)
    expect paste.source.box_moves_to(paste.destination, paste.box).list() == wanted_moves(paste)
    expect Set.of(offset_pairs(paste).map(pair => pair.1)).size == offset_pairs(paste).size
  }
}

test "a destination that isn't safe is refused, whatever the box" {
  destination = each("(2,3):(0,1)", "(2,3):(2,1)", "(3,2):(2,3)")
  size = each(0, 1)
  expect moves("(2,3):(3,1)", [0, 0], destination, [0, 0], [size, size]) fails :unsafe_destination
}

test "a box has to lie inside both layouts, even if it's empty" {
  grid = "(2,3):(3,1)"
  most = Int.max_value()
  least = Int.min_value()
  expect moves(grid, [2, 0], grid, [0, 0], [0, 3]).count() == 0
  expect moves("(0,3):(0,0)", [0, 1], "(2,0):(0,0)", [1, 0], [0, 0]).count() == 0
  expect moves(grid, [2, 0], grid, [0, 0], [1, 3]) fails :box_outside(:source, 0, 2, 1, 2)
  expect moves(grid, [3, 0], grid, [0, 0], [0, 3]) fails :box_outside(:source, 0, 3, 0, 2)
  expect moves(grid, [0, 0], grid, [0, 1], [0, 3]) fails :box_outside(:destination, 1, 1, 3, 3)
  expect moves(grid, [0, -1], grid, [0, 0], [1, 1]) fails :box_outside(:source, 1, -1, 1, 3)
  expect moves(grid, [0, most], grid, [0, 0], [1, 1]) fails :box_outside(:source, 1, _, 1, 3)
  expect moves(grid, [0, 0], grid, [least, 0], [1, 1]) fails :box_outside(:destination, 0, _, 1, 2)
  expect moves(grid, [0, 0], grid, [0, 0], [most, most]) fails :box_outside(:source, 0, 0, _, 2)
  expect moves(grid, [1, 1], grid, [1, 1], [0, -1]) fails :negative_size(-1)
}

test "the layouts, the corners and the shape need one rank" {
  grid = "(2,3):(3,1)"
  expect moves(grid, [0], grid, [0, 0], [1]) fails :wrong_rank(2, 1)
  expect moves(grid, [0, 0], grid, [0, 0], [1]) fails :wrong_rank(2, 1)
  expect moves(grid, [0, 0], grid, [0, 0, 0], [1, 1]) fails :wrong_rank(2, 3)
  expect moves(grid, [0, 0], "6:1", [0], [1, 1]) fails :wrong_rank(2, 1)
}

test "the moves of a huge box come at once" {
  huge = "(1000000,1000000):(1000000,1)"
  expect moves(huge, [5, 0], huge, [0, 0], [999_990, 1_000_000]).map(triple)
    == [(5_000_000, 0, 999_990_000_000)]

  var narrower = moves(huge, [5, 0], huge, [0, 0], [999_990, 999_999])
  expect narrower.next().map(triple) == (5_000_000, 0, 999_999)
  expect narrower.next().map(triple) == (6_000_000, 1_000_000, 999_999)
}

test "a long move comes at once, however its layouts are nested" {
  long = 1 << 40

  // The two sides split their axis in ways that have no factor in common.
  expect moves("(({long},3)):((3,1))", [1], "(({long},5)):((5,1))", [2], [2 * long]).map(triple)
    == [(1, 2, 2 * long)]

  // The box has an axis of size 1, and lies inside one block.
  stored = "((2,{long}),3,(2,4)):(({8 * long},4),{16 * long},({4 * long},1))"
  expect moves(stored, [1, 1, 4], "({long},1,4):(4,0,1)", [0, 0, 0], [long - 1, 1, 4]).map(triple)
    == [(20 * long + 4, 0, 4 * long - 4)]

  // Each row is the middle two of 0, 2, 3, 5, which only touch by coincidence.
  expect moves("({long},(2,2)):(2,(3,2))", [0, 1], "({long},2):(2,1)", [0, 0], [long, 2])
      .map(triple)
    == [(2, 0, 2 * long)]

  // So do the two strips of each row here, in a layout that's flipped.
  flipped = "({long},(2,(2,4))):(8,(0,(-4,1)))+4"
  expect moves(flipped, [0, 4], "({long},8):(8,1)", [0, 0], [long, 8]).map(triple)
    == [(0, 0, 8 * long)]
}

// A walk joins the rows along one axis by itself. So it takes three axes to show that a window's
// row takes in more than the last.
test "a long move comes at once, however many axes it crosses" {
  three = "(1099511627776,2,2):(4,2,1)"
  expect first_three(three, three) == [(0, 0, 4_398_046_511_104)]

  many = row_major(List.filled(60, 2))
  expect many.moves_to(many).map(triple) == [(0, 0, 1 << 60)]
}

test "long moves come at once on either side of a gap in an axis" {
  long = 1 << 40
  width = each(1, 4)
  half = long * width
  halves = "((2,{long}),{width}):(({2 * half},{width}),1)"
  packed = "({2 * long},{width}):({width},1)"
  expect first_three(halves, packed) == [(0, 0, half), (2 * half, half, half)]
  expect first_three(packed, halves) == [(0, 0, half), (half, 2 * half, half)]
}

// A thorough run also tries damaged texts, and such a layout can have trillions of moves.
fn first_three(source: Str, destination: Str) -> List<(Int, Int, Int)> {
  var rest = parse(source).moves_to(parse(destination)), found = List<(Int, Int, Int)>()
  while found.size < 3 and rest.next() is some(move) { found.push(triple(move)) }
  found
}

test "a thin box may lie anywhere in an axis with many leaves" (seed: u32) {
  var rng = random.new(seed)
  sizes = List.filled_by(7, _ => 2 + rng.below(2))
  across = layouts.column_major(sizes)
  layout = nest([Layout([3], [across.size]), across])
  for _ in 0..5 {
    width = 1 + rng.below(9)
    corners = List.filled_by(2, _ => rng.below(across.size - width + 1))
    box = CopyBox { from: [0, corners[0]], to: [1, corners[1]], shape: [2, width] }
    paste = Paste { source: layout, destination: layout, box }
    expect layout.box_moves_to(layout, box).list() == wanted_moves(paste)
  }
}
