import layouts { CopyBox, parse, row_major }
import random
import ./boxes { Nesting, blocks, draw_paste, offset_pairs }
import ./model { counting }

fn dots(count: Int) -> List<u8> { List.filled(count, u8('.')) }

fn copied(source: Str, destination: Str, letters: Str, size: Int) -> Text {
  var into = dots(size)
  parse(source).copy_to(parse(destination), letters.bytes, edit into)
  into.utf8_lossy()
}

expect copied("(2,4):(6,1)+7", "(2,4):(5,1)+1", "abcdefghijklmnopqrstuvwx", 11) == ".hijk.nopq."
expect copied("(4,4):(4,1)", blocks, "abcdefghijklmnop", 16) == "abefcdghijmnklop"
expect copied("(2,3):(0,-1)+2", "(2,3):(1,2)", "abc", 6) == "ccbbaa"
expect copied("():()+2", "():()+1", "abc", 3) == ".c."
expect copied("(0,3):(3,1)", "(0,3):(0,0)", "", 0) == ""

test "three axes may be in any order, flipped or repeated" {
  expect copied("(2,2,3):(6,3,1)", "(2,2,3):(2,1,4)", "abcdefghijkl", 12) == "adgjbehkcfil"
  expect copied("(2,2,3):(6,3,1)", "(2,2,3):(8,4,-1)+2", "abcdefghijkl", 16) == "cba.fed.ihg.lkj."
  expect copied("(2,2,3):(2,1,0)", "(2,2,3):(6,-3,1)+3", "abcd", 12) == "bbbaaadddccc"
}

test "an axis of size 1 may have any stride, or no leaves" {
  least = Int.min_value()
  expect copied("(1,3):({least},1)", "(1,3):({least},-1)+2", "abc", 3) == "cba"
  expect copied("(3,()):(1,())", "(3,1):(-1,5)+2", "abc", 3) == "cba"
}

test "a box is copied out of blocks" {
  var into = dots(12)
  box = CopyBox { from: [1, 0], to: [0, 1], shape: [3, 3] }
  parse(blocks).copy_box_to(row_major([3, 4]), box, "abefcdghijmnklop".bytes, edit into)
  expect into.utf8_lossy() == ".efg.ijk.mno"
}

test "a box is copied between column-major layouts" {
  var into = dots(12)
  box = CopyBox { from: [1, 1], to: [0, 1], shape: [2, 2] }
  parse("(3,4):(1,3)").copy_box_to(parse("(4,3):(1,4)"), box, "abcdefghijkl".bytes, edit into)
  expect into.utf8_lossy() == "....ef..hi.."
}

test "a frame that's stored in blocks leaves their last eight rows alone" {
  stored = parse("((68,16),(120,16)):((30720,16),(256,1))")
  frame = counting(1080 * 1920)
  var into = List.filled(stored.storage_size, -1)
  box = CopyBox { from: [0, 0], to: [0, 0], shape: [1080, 1920] }
  row_major([1080, 1920]).copy_box_to(stored, box, frame, edit into)
  expect stored.gather(into) == frame + List.filled(15_360, -1)
}

test "a crop of blocks may not be safe to write to, but a box in the whole picture is" {
  picture = parse("((4,16),(4,16)):((1024,16),(256,1))")
  crop = picture.slice(0, 8, 40)
  patch = row_major([32, 64])
  items = counting(patch.size)
  var into = List.filled(picture.storage_size, -1)
  expect not crop.is_safe_to_write()
  expect patch.copy_to(crop, items, edit into) fails :unsafe_destination

  box = CopyBox { from: [0, 0], to: [8, 0], shape: [32, 64] }
  patch.copy_box_to(picture, box, items, edit into)
  expect into[128] == 0 and into[2943] == 2047 and crop.gather(into) == items
}

test "a copy fills the destination's box, and changes no other item" (seed: u32) {
  var rng = random.new(seed)
  for nesting in Nesting.all {
    for _ in 0..20 {
      paste = draw_paste(nesting, edit rng)
      storage = counting(paste.source.storage_size + rng.below(2))
      var into = counting(paste.destination.storage_size + rng.below(2)).map(at => -1 - at)
      var wanted = copy into
      for (from, to) in offset_pairs(paste) { wanted[to] = storage[from] }
      paste.source.copy_box_to(paste.destination, paste.box, storage, edit into)
      expect into == wanted
    }
  }
}

test "any kind of item can be copied, even one that borrows" {
  square = row_major([2, 2])
  words: List<Text> = ["a", "b", "c", "d"]
  var texts = List.filled(4, Text())
  square.copy_to(square.transposed(), words, edit texts)
  expect texts == ["a", "c", "b", "d"]

  line = words.join(" ")
  var borrowed: List<Str> = ["", "", "", ""]
  square.copy_to(square.flipped(0), line.words().list(), edit borrowed)
  expect borrowed == ["c", "d", "a", "b"]
}

// Copies a box from `(2,3):(3,1)`, and expects that no item changes, whether or not it's refused.
fn copy_nothing(destination: Str, box: CopyBox, letters: Str = "abcdef", size: Int = 12) {
  var into = dots(size)
  row_major([2, 3]).copy_box_to(parse(destination), box, letters.bytes, edit into) catch problem {
    expect into == dots(size)
    fail problem
  }

  expect into == dots(size)
}

fn box_from(from: [Int], shape: [Int]) -> CopyBox { CopyBox { from, to: [0, 0], shape } }

test "an empty box changes nothing, and nor does one that's refused" {
  grid = "(2,3):(3,1)"
  copy_nothing(grid, box_from([2, 0], [0, 3]))
  expect copy_nothing(grid, box_from([2, 0], [1, 3])) fails :box_outside(:source, 0, 2, 1, 2)
  expect copy_nothing(grid, box_from([0, each(-1, Int.max_value())], [1, 1])) fails :box_outside(
    :source,
    1,
    _,
    1,
    3,
  )
  expect copy_nothing(grid, box_from([0], [1])) fails :wrong_rank(2, 1)
}

test "short storage and an unsafe destination are refused, whatever the box" {
  size = each(0, 1)
  box = box_from([0, 0], [size, size])
  expect copy_nothing("(2,3):(3,1)", box, letters: "abcde") fails :short_storage(:source, 6, 5)
  expect copy_nothing("(2,3):(3,1)", box, size: 5) fails :short_storage(:destination, 6, 5)
  expect copy_nothing(
    each("(2,3):(0,1)", "(2,3):(2,1)", "(3,2):(2,3)"),
    box,
  ) fails :unsafe_destination
}

test "a copy with several things wrong gives the first reason" {
  expect copy_one([2, 0], "(2,3):(0,1)", [0, 3]) fails :box_outside(:source, 0, 2, 1, 2)
  expect copy_one([0, 0], "(2,3):(0,1)", [0, 3]) fails :box_outside(:destination, 1, 3, 1, 3)
  expect copy_one([0, 0], "(2,3):(0,1)", [0, 0]) fails :unsafe_destination
  expect copy_one([0, 0], "(2,3):(3,1)", [0, 0]) fails :short_storage(:source, 6, 1)
  expect copied("(2,3):(3,1)", "(3,2):(0,1)", "a", 1) fails :different_shape([2, 3], [3, 2])
}

// Tries to copy one element, with only one item in each storage.
fn copy_one(from: [Int], destination: Str, to: [Int]) {
  copy_nothing(destination, CopyBox { from, to, shape: [1, 1] }, letters: "a", size: 1)
}

test "a whole copy into another shape is refused, and changes nothing" {
  var into = dots(6)
  expect row_major([2, 3])
    .copy_to(row_major([3, 2]), "abcdef".bytes, edit into) fails :different_shape([2, 3], [3, 2])
  expect into == dots(6)
}
