# Reviews

## 2027-01-07, at 2efb5ba
One minor bug, which is a needless refusal. I found no wrong offset, lost item or panic.

### What I tried
I added the package to a new project, and called it from there.
- 1.4 million calls on small layouts, against a separate model in Python. The layouts were nested, flipped, broadcast, gapped and empty. Each refused composition, slice or tiling was searched for an answer.
- 677,000 more compositions that were known to have an answer, all with an outer layout of two leaves.
- 877,000 calls near the limits of an Int, checking which are refused. Odd notation, 200,000 levels of brackets, and 200,000 axes.
- `copy_box_within` on Ints, bytes, Text, Str and lists, with overlapping boxes, against the model and `copy_box_to`.
- Its time and memory in a 4320 by 7680 picture of Ints, in six layouts. 10,000 small copies took 18 to 630 ms. The peak was 253 MB, which is the picture.

### Bugs
**1. A composition that has an answer can be refused when the outer layout has only two leaves.** NOTES.md allows such a refusal only for "an outer layout that merges to three or more leaves", and README.md said that NOTES.md lists them all. SPEC.md does allow a refusal. Each of these fails with `:not_strided`:

| Call | The indexes | Their offsets in the outer layout | The right answer |
|-|-|-|-|
| `(4,4):(1,4)`, a transposed matrix, composed with `((2,3)):((3,6))` | 0, 6, 12, 3, 9, 15 | 0, 9, 3, 12, 6, 15 | `((3,2)):((3,9))` |
| `(4,2):(0,1)`, a repeated row, composed with `((2,3)):((1,3))` | 0, 3, 6, 1, 4, 7 | 0, 1, 0, 1, 0, 1 | `((3,2)):((0,1))` |
| `(2,3):(-1,1)+1` divided by `(3,2):(2,-1)+1` | 1, 0, 3, 2, 5, 4 | 2, 1, 0, 3, 2, 1 | `(1,(2,3)):(0,(1,-1))+2` |

It's rare: 8 of the 200,000 random compositions. I saw it only where an inner axis is nested.

### For the owner to decide
README.md or NOTES.md names each of these gaps, so they aren't bugs.
- **Should a copy be quick between two layouts that are column-major, or flipped alike?** Today it has a move for each element. Shifting the whole picture by one pixel took 57 ms in row-major order, 0.6 s with its rows reversed and 3.2 s in column-major order.
- **Should a caller be able to get the moves in an order that's safe within one storage?** In `(3,2):(2,1)`, the box [2,1] from [0,0] to [1,0] has the moves 0 to 2 and then 2 to 4. Carried out in one storage, they lose the item at 2. Only `copy_box_within` orders them safely.
- **Should `gather` refuse a size that can't be held?** On `4611686018427387904:0`, with one item of storage, it ends the program as out of memory. That matters if layouts are parsed from outside text.
- **Should these be answered?** `(3,2):(2,3)` is refused as a destination and by `index_of`, though no two of its elements share an offset. `(6,2,3):(3,0,1)` composed with `3:7+4` is refused, though it equals `3:4+1`. The empty `(0,(6,2)):(24,(4,1))` can't be tiled by [1,3], though there's no offset to get wrong.
