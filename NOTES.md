# Notes

## Open questions
None.

## Rules that must always hold
1. A composed layout gives exactly the offset that applying its two parts in turn would give, or the composition is refused.
2. Merging axes never changes any offset.
3. A reshape is called free only if every element stays where it is, and it's never said to need a copy when it doesn't.
4. No offset is negative, wraps around, or lies beyond the storage that its layout asks for.
5. The runs of a copy move every element once, to the right place, and no run could be longer.
6. An inverse takes every offset back to the index that it came from.
7. Slices, transposes and tiles show the elements that were asked for, and tiles leave none out and show none twice.
8. No call panics or loops forever, short of running out of memory. One that can't be answered fails with a `Problem`.
9. A refusal never depends on how the outer layout is spelled. Two outer layouts that merge to the same one accept the same inner layouts. That goes for `divided` too, and for each axis that is sliced or tiled.
10. A composition keeps the inner layout's nesting wherever it can. If keeping or splitting the inner leaves will do, the result is nested as the inner layout is, except that a leaf that was split becomes a group. The inner leaves are merged only if the call would otherwise be refused, as it may be when carries only cancel by coincidence, and then those of every axis are.
11. Grouping one axis changes nothing. The result equals the layout that it came from.
12. After a copy, between layouts or within one, each element of the destination's box holds the item that its source element held beforehand. That's so even where the two boxes overlap. No other item has changed, and a refused copy changes nothing.
13. The moves of a box carry every element of it once, last axis fastest, and none could be longer.
14. No copy writes an offset twice. A destination that isn't safe to write to is refused, whatever the box, even an empty one.
15. A copy within one storage accepts just what the box copy accepts with that layout and storage on both sides, and is refused with the same `Problem`, so a storage that's too short is called the source's. Its time goes by the box, however large the storage is, and its memory grows with neither.
16. Moves are worked out one at a time. Their time goes by the number of moves, and not of elements, leaves or axes, in a copy or by themselves. Their memory grows with neither the moves nor the elements.
17. Where no axis is nested, reordering or flipping the axes of both layouts alike, with the box to match, leaves each copy about as quick. Twice the time is fine.
18. If the outer layout merges to at most two leaves, a composition is never refused when keeping or splitting the inner leaves will do, as they are or merged within every axis. Any other composition, or a division, may miss an answer, such as one that's only there by coincidence:
    - `(4,4):(1,4)` composed with `((2,3)):((3,6))` is refused, though it equals `((3,2)):((3,9))`.
    - `(6,2,3):(3,0,1)` composed with `3:7+4` is refused, though its carries cancel and it equals `3:4+1`.
    - `(2,2,3):(3,0,1)` composed with `((3,2)):((2,1))+3` has its inner leaves merged and split anew, to `((2,3)):((3,1))`, though `((3,2)):((2,1))` has the same offsets.

## Other rules
- A size may be 0. Such a layout has no elements and needs no storage, but is refused if it would be with each 0 read as 1.
- An empty layout's other axes keep their elements, so `row_major([0, 6]).axis(1)` has 6. Its nested axes are refused as any others are, even though the slice or the tile would be empty.
- `==` compares sizes, strides, start and nesting. Two layouts with the same offsets may differ.
- In what a composition, a slice, a tiling or a free reshape works out, a leaf of size 1 has stride 0. So does every leaf of an empty composition or reshape.
- An inner layout's offsets have to be indexes of the outer one. The outer layout isn't extended past its size.
- CuTe's examples carry over with the axes reversed at every level.
- A slice's range has to lie within its axis, and its step has to be positive. Nothing is clamped or counted from the end.
- A free reshape has one stride for each axis that was asked for. One that only a nested axis could express needs a copy.
- `tiled` refuses a tile that doesn't divide its axis. Slice off the ragged edge first.
- A tile for `divided`, `complement` or `interleaved` has to have an element at offset 0, and its largest stride times that leaf's size has to fit in an Int.
- `interleaved` may refuse copies whose whole block wouldn't fit in an Int, as with `2:4611686018427387904`, even if those that were asked for would.
- Runs and moves only go upward through storage. So a flipped row has one for each element, even in a copy to a row that's flipped alike.
- Even an empty box has to lie inside both layouts, so its corner may be at an axis's end but not past it. No box is clamped.
