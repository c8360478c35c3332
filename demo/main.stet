// A tour of the package, on a picture whose pixels are letters.
import layouts { CopyBox, Layout, row_major }

const pixels = "abcdefghijklmnopqrstuvwx"

fn main() {
  picture = row_major([4, 6])
  show("A picture", picture)

  crop = picture.slice(0, 1, 3).slice(1, 1, 5)
  show("Cropped", crop)

  turned = crop.flipped(0).transposed()
  show("Cropped and turned", turned)
  show("The last tile of 2 by 3", picture.tiled([2, 3]).select(0, 1).select(0, 1))

  // Storing the picture in blocks of 2 by 2 takes nested axes.
  blocks = row_major([2, 2]).blocked(row_major([2, 3]))
  show("The same storage, read as blocks", blocks)

  // A box needn't line up with the blocks.
  paste(picture, blocks, CopyBox { from: [1, 1], to: [2, 1], shape: [2, 4] })

  reshape(crop, [2, 2, 2])
  reshape(crop, [8])
}

fn show(title: Str, view: Layout, storage: [u8] = pixels.bytes) {
  Console.print("{title}: {view}")
  for row in 0..view.shape()[0] {
    Console.print("  {view.select(0, row).gather(storage).utf8_lossy()}")
  }
}

fn paste(source: Layout, destination: Layout, box: CopyBox) {
  var canvas = List.filled(destination.storage_size, u8('.'))
  source.copy_box_to(destination, box, pixels.bytes, edit canvas)
  show("The crop, pasted into empty blocks", destination, canvas)
  Console.print("That took these moves:")
  for move in source.box_moves_to(destination, box) {
    Console.print("  {move.size} from offset {move.from} to {move.to}")
  }
}

fn reshape(layout: Layout, shape: [Int]) {
  match layout.reshape(shape) {
    :free(view) => Console.print("Reshaping {layout} to {shape} is free: {view}")
    :needs_copy(_, runs) => {
      Console.print("Reshaping {layout} to {shape} needs a copy:")
      for run in runs {
        Console.print("  {run.size} from offset {run.offset} to {run.index}")
      }
    }
  }
}
