// A copy picks its own order. This times transposing copies, where that order could be the worse
// one, against carrying out the moves in the order that was given.
import layouts { Layout, column_major, row_major }
import ./racing { is_at_most, seconds }

const shapes: List<List<Int>> = [
  [2160, 3840],
  [2048, 2100],
  [500_000, 16],
  [2_000_000, 3],
  [1000, 1500, 3],
]

fn main() -> u8 {
  storage = List.filled_by(2160 * 3840, offset => offset)
  var into = List.filled(storage.size, -1), failures = 0
  for shape in shapes + shapes.map(each => each.reversed()) {
    (rows, columns) = (row_major(shape), column_major(shape))
    for (source, destination) in [(rows, columns), (columns, rows)] {
      is_quick = is_at_most(2.0, "Copying {source} to {destination}", () => {
        seconds(() => source.copy_to(destination, storage, edit into))
          / seconds(() => copy_by_moves(source, destination, storage, edit into))
      })

      if not is_quick { failures += 1 }
    }
  }

  if failures == 0 { 0 } else { 1 }
}

fn copy_by_moves(source: Layout, destination: Layout, storage: [Int], edit into: [Int]) {
  for move in source.moves_to(destination) {
    for step in 0..move.size { into[move.to + step] = storage[move.from + step] }
  }
}
