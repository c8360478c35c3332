# layouts

Pictures, matrices and buffers keep their elements in flat storage. A *layout* says where each element is, by a size and a stride, or step, for each axis. This Stet package makes layouts values that you can slice, transpose, compose, invert, merge, tile and repeat, without touching any data. It also tells you whether a reshape needs a copy, and copies items from one layout to another.

Add it to a project with `stet add PATH/TO/THIS/FOLDER local/layouts`. That proves again that nothing in it panics, which takes about a minute the first time. Your first release also proves a few of its claims again.

This program crops a picture, and looks up one pixel of the crop:

```stet
import local/layouts

fn main() {
  // a b c d
  // e f g h
  // i j k l
  pixels = "abcdefghijkl".bytes
  picture = layouts.row_major([3, 4])

  crop = picture.slice(0, 1, 3).slice(1, 2, 4)     // Rows 1 and 2, and columns 2 and 3.
  Console.print("{crop}")                          // (2,2):(4,1)+6
  Console.print("{crop.at([1, 0])}")               // 10, which is where k is.
  Console.print(crop.gather(pixels).utf8_lossy())  // ghkl
}
```

demo/main.stet is a longer tour.

## How to read a layout
`(2,2):(4,1)+6` has sizes 2 and 2, strides 4 and 1, and starts at offset 6, so the element at `[1, 0]` is at 6 + 1×4 + 0×1. Strides count elements, and may be 0 or negative. An element's *index* is its number when they're counted with the **last axis fastest**, as in C and NumPy.

An axis may be nested. `(2,(3,4)):(100,(1,3))` has the shape `[2, 12]`, and its second coordinate is an index into `(3,4):(1,3)`. An axis with nothing inside it is a *leaf*.

## The calls
| To | Call |
|-|-|
| Make one | `row_major(sizes)`, `column_major(sizes)`, `Layout(sizes, strides, start)`, `parse(text)`, `nest(layouts)` |
| Look at it | `size`, `storage_size`, `start`, `leaves`, `rank()`, `shape()`, `axis(n)`, `is_contiguous()` |
| Find an offset | `at(coordinates)`, `offset(index)` |
| Take a view | `slice(axis, from, to, step)`, `select(axis, coordinate)`, `flipped(axis)`, `transposed()`, `permuted(order)`, `starting_at(start)` |
| Regroup or merge axes | `grouped(from, to)`, `flattened()`, `merged()`, `merged_within_axes()` |
| Compose | `outer.compose(inner)`, which gives `outer.offset(inner.offset(index))` |
| Invert | `inverse()` for a layout with no gaps, `index_of(offset)` for one with gaps, if its strides don't cross |
| Divide into tiles | `tiled(tile_shape)`, `divided(tile)`, `complement(total)` |
| Repeat | `repeated(pattern)`, `blocked(pattern)`, `interleaved(pattern)` |
| Reshape and copy | `reshape(shape)`, `runs()`, `gather(storage)` |
| Copy into another layout | `copy_to(destination, storage, edit into)`, `copy_box_to(destination, box, storage, edit into)`, `is_safe_to_write()` |
| Get that copy's moves, with no storage | `moves_to(destination)`, `box_moves_to(destination, box)` |
| Copy within one storage | `copy_box_within(box, edit storage)` |

A call that's refused fails with a `Problem`, which prints its reason. NOTES.md has the rules for odd cases, such as empty layouts.

Only `gather`, a copy and a loop over runs or moves take longer for more elements. **`gather` makes room for `size` items however small the storage is,** so check the size of a layout that comes from outside.

## Composing and reshaping
A composition uses the offsets of an inner layout as indexes into an outer one. A reshape is either a view of the same storage, or gives you the longest runs for making a copy.

```stet
import local/layouts

fn main() {
  crop = layouts.parse("(2,2):(4,1)+6")  // Its offsets are 6, 7, 10 and 11.

  diagonal = crop.compose(layouts.parse("2:3"))  // The crop's indexes 0 and 3.
  Console.print("{diagonal}")                    // 2:5+6

  match crop.reshape([4]) {
    :free(view) => Console.print("use {view}")
    :needs_copy(_, runs) => for run in runs {
      // 2 from 6 to 0, and then 2 from 10 to 2.
      Console.print("{run.size} from {run.offset} to {run.index}")
    }
  }
}
```

If the outer layout merges to at most two leaves, a composition is never refused when keeping or splitting the inner leaves will do, as they are or merged within every axis. **Any other composition or division may be refused, even if it has an answer.** `(4,4):(1,4)` composed with `((2,3)):((3,6))` is, though by coincidence it equals `((3,2)):((3,9))`. A slice or a tile of a nested axis is a composition too.

## Copying between layouts
`copy_to` copies a whole layout into another of the same shape, however each is nested. Equally many elements aren't enough. `copy_box_to` copies just a `CopyBox`, which has a corner in the source (`from`), one in the destination (`to`) and a `shape`.

```stet
import local/layouts

fn main() {
  patch = layouts.row_major([2, 2])
  canvas = layouts.row_major([2, 4])
  var pixels = List.filled(canvas.storage_size, u8('.'))

  box = layouts.CopyBox { from: [0, 0], to: [0, 1], shape: [2, 2] }
  patch.copy_box_to(canvas, box, "abcd".bytes, edit pixels)

  // .ab.
  // .cd.
  for row in pixels.chunks(4) { Console.print(row.utf8_lossy()) }
}
```

A box has to lie inside both layouts, and may begin and end anywhere in a nested axis. Each storage has to be as long as its layout asks for, even if the box is small.

Where no axis is nested, a copy goes in the order of the destination's storage. So it's about as quick between column-major or mirrored layouts as between row-major ones. Reordering or flipping the axes of both layouts alike makes little difference to any copy, even within one storage.

To carry out a copy yourself, ask for its moves. A `Move` is `size` items, from the offset `from` to the offset `to`. Moves come one at a time, always with the last axis fastest, and each is as long as it can be. Their time goes by the number of moves, however many elements, leaves or axes there are.

### Which layouts can be written to
Any layout may be a source, so a stride of 0 repeats a row or fills a box. A destination has to be *safe to write to*, even for an empty box: it's empty, or each stride steps past all that the smaller ones reach, ignoring signs and leaves of size 1. **That turns away a few layouts whose strides cross without overlapping,** such as `(3,2):(2,3)`, and some slices of nested axes. `index_of` refuses just the same layouts.

A plain crop of a blocked picture can be one of those. `((4,16),(4,16)):((1024,16),(256,1))` is 64 by 64, in blocks of 16 by 16. Its rows 8..40 can be sliced, but not then copied into, though none of their elements overlap. **Copy a box into the whole picture instead,** as with `CopyBox { from: [0, 0], to: [8, 0], shape: [32, 64] }`.

### Two frames in one list
**Picking both storages from one list by computed indexes duplicates the source on every call,** with no warning. Given `frames[i % 2]` and `edit frames[1 - i % 2]`, Stet can't tell that they differ, so it copies the whole frame before the package is called. Use `edit_two`, which copies nothing:

```stet
fn alternate(screen: layouts.Layout, box: layouts.CopyBox, edit frames: [List<Int>]) {
  for i in 0..100 {
    frames.edit_two(i % 2, 1 - i % 2, (shown, next) => {
      screen.copy_box_to(screen, box, shown, edit next)
    })
  }
}
```

Fixed indexes are quick too, so you can also copy from `frames[0]` to `edit frames[1]`, and then call `frames.swap(0, 1)`.

## Copying within one storage
`copy_box_within` copies a box to another place in the same layout and storage, as when you stamp a tile or scroll.

```stet
import local/layouts

fn main() {
  line = layouts.row_major([5])
  var letters = copy "abc..".bytes

  one_to_the_right = layouts.CopyBox { from: [0], to: [1], shape: [3] }
  line.copy_box_within(one_to_the_right, edit letters)
  Console.print(letters.utf8_lossy())  // aabc.
}
```

It accepts just what `copy_box_to` would with that layout and storage on both sides, but duplicates neither the storage nor the box. Its time goes by the box, and its memory grows with neither.

**The two places may overlap.** Each element still gets the item that its source held before the copy, because the moves are carried out from last to first where that's needed. Carrying out those of `box_moves_to` yourself, in their own order and in one storage, can smear the box.

## What's proved
**No call panics, wraps around or loops forever,** short of running out of memory. A layout whose size or storage doesn't fit in an Int is refused.

`gather` and the copies are proved for items that are Ints. Other types go through the same code.

These rules are proved, and so is that their calls accept just the arguments that make sense:
- `offset` takes the indexes below `size`, and `at` the coordinates inside `shape()`. The two agree, with the last axis fastest. Every offset is at least 0 and below `storage_size`, which is no larger than it need be.
- `select`, `flipped`, `transposed` and `permuted` have the shape that they should, and the right element at every coordinate.
- Merging, grouping and flattening change neither the number of elements nor the offset at any index. `merged_within_axes` keeps the shape too. Grouping one axis gives a layout that equals the one that it came from.
- The runs have every element once, in order and at its offset, and none could be longer at either end.
- `gather` returns each element's item, in the order of their indexes.
- Moves and copies need a box that lies inside both layouts, or for a whole copy, two layouts of one shape. `is_safe_to_write` has to be true of the destination, and a copy's storages have to be long enough. Nothing else is refused. That `is_safe_to_write` is true wherever it should be is only tested.
- The moves carry every element of the box once and in order, from its offset in the source to its offset in the destination. None could be longer without changing that order, and no offset is written twice.
- After a copy, each element of the destination's box holds its source element's item. No other item has changed, and a refused copy changes nothing.
- `copy_box_within` accepts just what `copy_box_to` does with that layout and storage on both sides. Each element of the destination's box then holds what its source held beforehand, even where the boxes overlap. No other item has changed, and a refused copy changes nothing.

These rules are proved for any call that isn't refused. Which calls are refused is only tested. Some are refused although an answer exists, and this page and NOTES.md say which may be.
- `Layout(sizes, strides, start)` has that shape, and each offset is the start plus the coordinates times the strides. In `row_major(sizes)`, each offset is its index.
- A composed layout has the inner one's shape. At every index and every coordinate, it has exactly the offset that its two parts give in turn.
- A reshape that's called free has the shape that was asked for, and every element's offset is what it was. One that needs a copy gives a packed layout of that shape, and all of the runs.
- `slice`, `tiled`, `nest`, `repeated` and `blocked` have the shape that they should, and the right element at every coordinate. Tiles leave no element out, and show none twice.
- Copies of a tile at its `complement` use each offset below the total once. `divided` has a tile at each of those places, with its elements in the tile's own order.
- `interleaved` puts a whole copy in each slot that the pattern picks, and different slots never overlap.
- An inverse takes every offset back to its index, and `index_of` finds the index of any offset that an element has.
- If `is_contiguous` is true, the offsets count up by one.
- If `is_safe_to_write` is true, no two elements share an offset. It's true of just the layouts that `index_of` accepts.

## What's only tested
The rest is compared with plain lists of offsets on small generated layouts. Near the limits of an Int, answers are checked, but few refusals are.
- Valid calls in the second list above aren't refused, apart from those that this page or NOTES.md says may be, and a refusal gives the right reason.
- If the outer layout merges to at most two leaves, a composition isn't refused when keeping or splitting the inner leaves will do, as they are or merged within every axis.
- Outer layouts that merge to the same one compose and divide alike, with the same answer or the same refusal. Axes that merge to the same one are sliced and tiled alike.
- A composition is nested as its inner layout is, with a group for each leaf that had to be split. The inner leaves are merged only if the call would otherwise be refused.
- A reshape needs a copy only if no strides would do.
- A complement's places are in rising order, which decides how `divided` numbers its tiles, and `interleaved` its slots.
- `index_of` is none where no element is, and `is_contiguous` is true wherever it could be.
- `is_safe_to_write` is true just where each stride steps past the smaller ones, or the layout is empty.
- The time for moves goes by their number, however many leaves or axes there are, and a whole copy into a row-major layout has the source's runs.
- Where no axis is nested, reordering or flipping both layouts alike at most doubles a copy's time.
- `copy_box_within` gives the same reason for a refusal as `copy_box_to`, and small copies in a large picture are quick. Its memory was only measured by hand.
- Merging joins all the leaves that it can.
- `column_major` has the right strides, `grouped` and `axis` have the right shapes, and the other results are nested as they should be below their top-level axes.
- `parse` reads what it's given, and a printed layout reads back the same.

## For maintainers
A change has to pass the gate, which is `stet prove --thorough` and then `stet test --thorough --scripts`. NOTES.md has the rules that it must keep.

### Where the code is
layouts.stet is the public module, and its parts and private modules are in src/. Each file begins by saying what it holds. Those in src/proofs/ have only definitions for claims, and lemmas. The proofs/found/ at the top is Stet's own record of long searches.

To learn how a copy works, read span, window, odometer, dial and walk, which find a box's offsets in one layout. Then read copy_checks, moves, copying, routing and shifting.

Each claim is at the top of its function, and proved.stet has those that take several calls. They speak of `position`, `position_at` and `dimensions`, which `offset`, `at` and `shape` are proved to return.

### Where the checks are
| Folder | What it holds | Does the gate run it? |
|-|-|-|
| tests/ | The tests of the public calls. Their slow models and generators are in model.tests and boxes.tests. A private module's own tests are beside it in src/. | Yes |
| timed/ | Programs that fail if a call is too slow. They share racing.stet. | Yes, through test/timed.sh |
| test/ | The scripts that `stet test --scripts` runs. Stet would run a program here unoptimized and beside the others, so the timed ones stay out. | Yes |
| slow/ | Scripts that add the package to a new project, as a user would. | No |

slow/adding.sh checks that nothing is warned of, and releases this page's examples. slow/strict_user.sh releases a program that says `must not panic` and calls every function. A user's release can fail where the gate passes, so run both from the project's top after a change to `gather`, a copy, a claim, a proof or an example.
