// A tour of the package, on a picture whose pixels are letters.
import layouts { Layout, row_major }

const pixels = "abcdefghijklmnopqrstuvwx"

fn main() {
  picture = row_major([4, 6])
  show("A picture", picture)

  crop = picture.slice(0, 1, 3).slice(1, 1, 5)
  show("Cropped", crop)

  turned = crop.flipped(0).transposed()
  show("Cropped and turned", turned)
  show("The last tile of 2 by 3", picture.tiled([2, 3]).select(0, 1).select(0, 1))

  // Storing the picture in blocks of 2 by 2 takes nested axes.
  blocks = row_major([2, 2]).blocked(row_major([2, 3]))
  show("The same storage, read as blocks", blocks)

  reshape(crop, [2, 2, 2])
  reshape(crop, [8])
}

fn show(title: Str, view: Layout) {
  Console.print("{title}: {view}")
  for row in 0..view.shape()[0] {
    Console.print("  {view.select(0, row).gather(pixels.bytes).utf8_lossy()}")
  }
}

fn reshape(layout: Layout, shape: [Int]) {
  match layout.reshape(shape) {
    :free(view) => Console.print("Reshaping {layout} to {shape} is free: {view}")
    :needs_copy(_, runs) => {
      Console.print("Reshaping {layout} to {shape} needs a copy:")
      for run in runs {
        Console.print("  {run.size} from offset {run.offset} to {run.index}")
      }
    }
  }
}
