# layouts

A Stet package for strided layouts: nested sizes and strides that map coordinates to offsets in flat storage. Layouts are values that you can slice, transpose, compose, invert, merge, tile and repeat, without touching any data. A reshape tells you whether it needs a copy, and gives you the longest runs for making one.

Add it to a project with `stet add PATH/TO/THIS/FOLDER local/layouts`. demo/main.stet is a longer tour.

```stet
import local/layouts

fn main() {
  image = layouts.row_major([4, 6])
  crop = image.slice(0, 1, 3).slice(1, 1, 5)  // Rows 1..3, columns 1..5.
  Console.print("{crop}")                     // (2,4):(6,1)+7
  Console.print("{crop.at([1, 2])}")          // 15

  // The crop's first two rows and columns, with their axes swapped.
  corner = crop.compose(layouts.parse("(2,2):(1,4)"))
  Console.print("{corner}")  // (2,2):(1,6)+7

  match crop.reshape([8]) {
    :free(view) => Console.print("use {view}")
    :needs_copy(_, runs) => for run in runs {
      // 4 from 7 to 0, and then 4 from 13 to 4.
      Console.print("{run.size} from {run.offset} to {run.index}")
    }
  }
}
```

## How to read a layout
`(2,4):(6,1)+7` has sizes 2 and 4, strides 6 and 1, and starts at offset 7, so the element at `[1, 2]` is at 7 + 1×6 + 2×1. Strides count elements, and may be 0 or negative. An element's *index* is its number when they're counted with the **last axis fastest**.

An axis may be nested. `(2,(3,4)):(100,(1,3))` has the shape `[2, 12]`, and its second coordinate is an index into `(3,4):(1,3)`. An axis with nothing inside it is a *leaf*.

| To | Call |
|-|-|
| Make one | `row_major(sizes)`, `column_major(sizes)`, `Layout(sizes, strides, start)`, `parse(text)`, `nest(layouts)` |
| Look at it | `size`, `storage_size`, `start`, `leaves`, `rank()`, `shape()`, `axis(n)`, `is_contiguous()` |
| Find an offset | `at(coordinates)`, `offset(index)` |
| Take a view | `slice(axis, from, to, step)`, `select(axis, coordinate)`, `flipped(axis)`, `transposed()`, `permuted(order)`, `starting_at(start)` |
| Regroup or merge axes | `grouped(from, to)`, `flattened()`, `merged()`, `merged_within_axes()` |
| Compose | `outer.compose(inner)`, which gives `outer.offset(inner.offset(index))` |
| Invert | `inverse()` for a layout with no gaps, `index_of(offset)` for one with gaps |
| Divide into tiles | `tiled(tile_shape)`, `divided(tile)`, `complement(total)` |
| Repeat | `repeated(pattern)`, `blocked(pattern)`, `interleaved(pattern)` |
| Reshape and copy | `reshape(shape)`, `runs()`, `gather(storage)` |

A call that's refused fails with a `Problem`, which prints its reason. Only `gather` and a loop over `runs()` take longer for more elements.

## What's proved
These hold for every call that returns. That valid calls do return, without a panic or a needless refusal, is only tested.
- A composed layout has, at every index, exactly the offset that its two parts give in turn.
- Merging, grouping and flattening axes change neither the number of elements nor the offset at any index.
- A reshape that's called free has the sizes that were asked for, and every element's offset is what it was.
- `offset` accepts just the indexes below `size`, and its answer is at least 0 and below `storage_size`.

## What's checked as it runs
- Each call of `inverse` checks that its answer takes every offset back to its index, and would panic if it didn't.
- Arithmetic never wraps. A layout whose size or storage doesn't fit in an Int is refused.

## What's only tested
The rest is compared with plain lists of offsets on generated layouts, and tried near the limits of an Int:
- `at` agrees with `offset`, `storage_size` is no larger than it need be, and each result has the shape that it should.
- A reshape needs a copy only if no strides would do. Its runs have every element once, and none could be longer.
- Slices, transposes, tiles, repeats, complements, `index_of` and `gather` give the right elements.
- Merging joins all the leaves that it can, and a printed layout reads back the same.
