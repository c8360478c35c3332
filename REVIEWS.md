# Reviews

All that these reviews found or asked has been settled. The slow copies are fixed, and README.md warns of two frames in one list. The refusals, the one order of moves and a `gather` that runs out of memory stay, as README.md and NOTES.md say.

## 2027-01-07, at 2efb5ba
One minor bug, which is a needless refusal. I found no wrong offset, lost item or panic.

### What I tried
I added the package to a new project, and called it from there.
- 1.4 million calls on small layouts, against a separate model in Python. The layouts were nested, flipped, broadcast, gapped and empty. Each refused composition, slice or tiling was searched for an answer.
- 677,000 more compositions that were known to have an answer, all with an outer layout of two leaves.
- 877,000 calls near the limits of an Int, checking which are refused. Odd notation, 200,000 levels of brackets, and 200,000 axes.
- `copy_box_within` on Ints, bytes, Text, Str and lists, with overlapping boxes, against the model and `copy_box_to`.
- Its time and memory in a 4320 by 7680 picture of Ints, in six layouts. 10,000 small copies took 18 to 630 ms. The peak was 253 MB, which is the picture.

### Bugs
**1. A composition that has an answer can be refused when the outer layout has only two leaves.** NOTES.md allows such a refusal only for "an outer layout that merges to three or more leaves", and README.md said that NOTES.md lists them all. SPEC.md does allow a refusal. Each of these fails with `:not_strided`:

| Call | The indexes | Their offsets in the outer layout | The right answer |
|-|-|-|-|
| `(4,4):(1,4)`, a transposed matrix, composed with `((2,3)):((3,6))` | 0, 6, 12, 3, 9, 15 | 0, 9, 3, 12, 6, 15 | `((3,2)):((3,9))` |
| `(4,2):(0,1)`, a repeated row, composed with `((2,3)):((1,3))` | 0, 3, 6, 1, 4, 7 | 0, 1, 0, 1, 0, 1 | `((3,2)):((0,1))` |
| `(2,3):(-1,1)+1` divided by `(3,2):(2,-1)+1` | 1, 0, 3, 2, 5, 4 | 2, 1, 0, 3, 2, 1 | `(1,(2,3)):(0,(1,-1))+2` |

It's rare: 8 of the 200,000 random compositions. I saw it only where an inner axis is nested.

### For the owner to decide
README.md or NOTES.md names each of these gaps, so they aren't bugs.
- **Should a copy be quick between two layouts that are column-major, or flipped alike?** Today it has a move for each element. Shifting the whole picture by one pixel took 57 ms in row-major order, 0.6 s with its rows reversed and 3.2 s in column-major order.
- **Should a caller be able to get the moves in an order that's safe within one storage?** In `(3,2):(2,1)`, the box [2,1] from [0,0] to [1,0] has the moves 0 to 2 and then 2 to 4. Carried out in one storage, they lose the item at 2. Only `copy_box_within` orders them safely.
- **Should `gather` refuse a size that can't be held?** On `4611686018427387904:0`, with one item of storage, it ends the program as out of memory. That matters if layouts are parsed from outside text.
- **Should these be answered?** `(3,2):(2,3)` is refused as a destination and by `index_of`, though no two of its elements share an offset. `(6,2,3):(3,0,1)` composed with `3:7+4` is refused, though it equals `3:4+1`. The empty `(0,(6,2)):(24,(4,1))` can't be tiled by [1,3], though there's no offset to get wrong.

## 2027-01-07, at 74eb987
A second review of the same code, which looked where the first didn't. One minor bug, which is a slow copy. I found no wrong offset, lost item or panic. The first review's bug is still open.

### What I tried
- 780,000 calls in chains of up to eight, each on the last one's result, against a separate model in Python. They began with blocked, Z-order and padded layouts of up to 3,000 elements. Nine were refused though they had an answer, all by the coincidence that NOTES.md allows.
- The moves of 169,000 small boxes that cross block edges, in nested layouts of up to 2^58 elements.
- `gather` and both box copies on 16 more types of item, such as Bools, arrays, empty records, Maps, Frozen values and borrowed slices. That included a box copied onto itself, and `copy_box_to` from a storage into part of itself.
- The time of `copy_box_within` with its storage in a record, a Map, a list or a slice, and with items that are Text. It was at most 28 ms for 1,000 copies.
- Whole copies of mirrored, planar, Z-order and many-axis layouts, against `gather`, for answers and times.
- Being a user: both scripts in slow/, `stet prove deps`, a release under `must not panic` with nine types of item, and one with a user's own claims about copies of bytes. The package's tests as JavaScript and as Wasm. All of these passed.

### Bugs
**1. A copy from a layout with many small leaves takes minutes, where `gather` takes seconds to do the same.** README.md says that the time for moves goes by their number, and that a whole copy into a row-major layout has the source's runs. So the two should take about as long, but each move gets slower as the layout gets more leaves or axes. The items come out right.

These are the times of `source.gather(storage)` and `source.copy_to(row_major(source.shape()), storage, edit into)`, on bytes, in a release:

| The source | `gather` | `copy_to` |
|-|-|-|
| A picture in Z-order, 8192 by 8192 | 0.4 s | 6.6 s |
| The same, 16384 by 16384 | 1.6 s | 32 s |
| The same, 32768 by 32768 | 7.8 s | 146 s |
| 26 axes of size 2 in row-major order, with the last two swapped | 0.4 s | 12 s |
| The same, after `grouped(0, 24)`, which has the same moves | 0.4 s | 2.1 s |
| 30 such axes, not grouped | 7.4 s | 238 s |

The Z-order picture is `row_major([2, 2])`, with `.blocked(row_major([2, 2]))` applied 12, 13 or 14 times. Copying into these layouts is as slow as copying out, and `gather` can't stand in for that. It's minor, since it takes about a billion elements to reach minutes.

### For the owner to decide
- **Should a plain crop of a blocked picture be safe to write to?** README.md says that "some slices of nested axes" aren't, so this isn't a bug, but it takes no odd strides. `((4,16),(4,16)):((1024,16),(256,1))` is 64 by 64, in blocks of 16 by 16. Its rows 8..24 are safe, but its rows 8..40 can be sliced and are then refused as a destination. The reason given is that their "axes overlap or cross in storage". A box copy into the whole picture is accepted.
- **Should README.md warn about copying between two frames in one list?** With `frames[i % 2].pixels` as the source and `edit frames[1 - i % 2].pixels` as the destination, 100 calls of `copy_box_to` on a 20 by 80 box took 3.3 s, in 2160 by 3840 pictures of Ints. With `frames[0]` and `frames[1]` they took 0.5 ms. It seems that Stet duplicates the source at the call, with no warning, so this isn't the package's doing. But it's the cost that the last ticket was about.
