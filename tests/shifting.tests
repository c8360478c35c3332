import layouts { CopyBox, Layout, parse, row_major }
import random
import ./boxes { Nesting, blocks, draw_shift, offset_pairs }
import ./model { Sample, coordinates_of, counting, outcome }
import ./paste { Paste }

const grid = "(4,6):(6,1)"
const alphabet = "abcdefghijklmnopqrstuvwx"

// Also expects that a copy that's refused changes nothing.
fn shifted(layout: Str, shape: [Int], from: [Int], to: [Int], letters: Str = alphabet) -> Text {
  var storage = copy letters.bytes
  parse(layout).copy_box_within(CopyBox { from, to, shape }, edit storage) catch problem {
    expect storage == letters.bytes
    fail problem
  }

  storage.utf8_lossy()
}

expect shifted(grid, [2, 2], [0, 0], [2, 3]) == "abcdefghijklmnoabrstughx"
expect shifted(grid, [2, 3], [2, 3], [0, 0]) == "pqrdefvwxjklmnopqrstuvwx"
expect shifted(grid, [4, 2], [0, 0], [0, 4]) == "abcdabghijghmnopmnstuvst"
expect shifted(blocks, [1, 3], [0, 0], [3, 1], "abefcdghijmnklop") == "abefcdghijmaklbc"
expect shifted("(2,3):(-5,1)+6", [1, 2], [0, 1], [1, 0], "abcdefghij") == "ahidefghij"
expect shifted("():()+1", [], [], [], "abc") == "abc"

test "an empty box changes nothing" {
  expect shifted(grid, [0, 6], [4, 0], [0, 0]) == alphabet
  expect shifted(grid, [0, 6], [0, 0], [4, 0]) == alphabet
  expect shifted("(0,3):(0,0)", [0, 1], [0, 0], [0, 2], "") == ""
}

test "a box that isn't inside the layout is refused, and so is short storage" {
  expect shifted(grid, [2, 2], [0, 0], [3, 3]) fails :box_outside(:destination, 0, 3, 2, 4)
  expect shifted(grid, [1, 1], [-1, 0], [2, 3]) fails :box_outside(:source, 0, -1, 1, 4)
  expect shifted(grid, [1], [0], [2]) fails :wrong_rank(2, 1)
  expect shifted(grid, [1, 1], [0, 0], [1, 1], alphabet[..23]) fails :short_storage(:source, 24, 23)
}

test "a layout that isn't safe to write to is refused, whatever the box" {
  size = each(0, 1)
  expect shifted("(2,3):(0,1)", [size, size], [0, 0], [0, 2], "abc") fails :unsafe_destination
}

test "a box that overlaps its new place isn't smeared" {
  expect shifted(grid, [1, 5], [0, 0], [0, 1]) == "aabcdeghijklmnopqrstuvwx"
  expect shifted(grid, [1, 5], [0, 1], [0, 0]) == "bcdeffghijklmnopqrstuvwx"
  expect shifted(grid, [3, 6], [0, 0], [1, 0]) == "abcdefabcdefghijklmnopqr"
  expect shifted(grid, [3, 2], [0, 1], [1, 0]) == "abcdefbcijklhiopqrnouvwx"
  expect shifted(grid, [3, 2], [1, 0], [0, 1]) == "aghdefgmnjklmstpqrstuvwx"
  expect shifted(grid, [4, 6], [0, 0], [0, 0]) == alphabet

  // These go to later coordinates, but not always to higher offsets.
  expect shifted("5:-1+4", [4], [0], [1], "abcde") == "bcdee"
  expect shifted("((2,3)):((1,2))", [5], [0], [1], "abcdef") == "aeabcd"
}

test "nor is one in a column-major or a mirrored picture" {
  expect shifted("(3,4):(1,3)", [2, 3], [0, 1], [1, 0], "abcdefghijkl") == "adedghgjkjkl"
  expect shifted("(3,4):(1,3)", [2, 3], [1, 0], [0, 1], "abcdefghijkl") == "abcbcfefihil"
  expect shifted("(2,4):(4,-1)+3", [2, 3], [0, 0], [0, 1], "abcdefgh") == "bcddfghh"
}

test "nor is one in a flipped layout with gaps, or with three axes" {
  expect shifted("(2,3):(8,-2)+5", [2, 2], [0, 0], [0, 1], "abcdefghijklmn") == "adcfefghilknmn"
  expect shifted("(2,3):(8,-2)+5", [2, 2], [0, 1], [0, 0], "abcdefghijklmn") == "abcbedghijkjml"
  expect shifted("(3,2,3):(1,-3,6)+3", [2, 2, 2], [0, 0, 1], [1, 0, 0], "abcdefghijklmnopqr")
    == "aghdjkgmnjpqmnopqr"
}

// Each element's item is read from storage that no copy has touched.
fn check_shift(shift: Paste, storage_size: Int) {
  before = counting(storage_size)
  var storage = copy before, wanted = copy before
  for (from, to) in offset_pairs(shift) { wanted[to] = before[from] }
  shift.source.copy_box_within(shift.box, edit storage)
  expect storage == wanted
}

test "each element gets what its source held beforehand, and no other item changes" (seed: u32) {
  var rng = random.new(seed)
  for nesting in Nesting.all {
    for _ in 0..20 {
      shift = draw_shift(nesting, edit rng)
      check_shift(shift, shift.source.storage_size + rng.below(2))
    }
  }
}

test "that's so for every box in a few small pictures" {
  layout = parse(each(blocks, "(3,4):(1,3)", "(3,4):(-5,1)+11", "((2,2),3):((1,-6),2)+6"))
  sizes = layout.shape()
  for shape in coordinates_of(sizes.map(size => size + 1)) {
    corners = coordinates_of([sizes[0] - shape[0] + 1, sizes[1] - shape[1] + 1])
    for from in corners {
      for to in corners {
        box = CopyBox { from, to, shape }
        check_shift(Paste { source: layout, destination: layout, box }, layout.storage_size)
      }
    }
  }
}

test "it answers as the box copy does with one layout on both sides" (sample: Sample, seed: u32) {
  var rng = random.new(seed)
  for layout in [sample.layout(), sample.shuffled()] {
    for _ in 0..10 {
      box = CopyBox {
        from: draw_numbers(layout, edit rng),
        to: draw_numbers(layout, edit rng),
        shape: draw_numbers(layout, edit rng),
      }

      before = counting(max(layout.storage_size - rng.below(5) / 4, 0))
      var storage = copy before, wanted = copy before
      expect outcome(() => layout.copy_box_within(box, edit storage))
        == outcome(() => layout.copy_box_to(layout, box, before, edit wanted))
      expect storage == wanted
    }
  }
}

// A number for each axis, up to about half of its size. Now and then one is wild, or missing.
fn draw_numbers(layout: Layout, edit rng: random.Rng) -> List<Int> {
  wild = [-1, 5, Int.min_value(), Int.max_value()]
  var numbers = layout.shape().map(size => {
    if rng.below(30) == 0 { wild[rng.below(wild.size)] } else { rng.below((size + 1) / 2 + 1) }
  })

  if rng.below(30) == 0 { _ = numbers.pop() }
  numbers
}

test "any kind of item can be shifted, even one that borrows" {
  row = row_major([4])
  var texts: List<Text> = ["a", "b", "c", "d"]
  line = texts.join(" ")
  row.copy_box_within(CopyBox { from: [0], to: [1], shape: [3] }, edit texts)
  expect texts == ["a", "a", "b", "c"]
  row.copy_box_within(CopyBox { from: [0], to: [0], shape: [4] }, edit texts)
  expect texts == ["a", "a", "b", "c"]

  var borrowed = line.words().list()
  row.copy_box_within(CopyBox { from: [1], to: [0], shape: [3] }, edit borrowed)
  expect borrowed == ["b", "c", "d", "d"]
}
