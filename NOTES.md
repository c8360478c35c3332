# Notes

## Open questions
- **Which axis counts fastest?** SPEC.md doesn't say. Here it's the last, as in C, NumPy and most image libraries. CuTe counts the first axis fastest, so its examples carry over with the axes reversed at every level.
- **Is a reshape free if only a nested axis can express it?** Here it isn't. A free reshape has one stride for each axis that was asked for, so it can be handed to any other array library. Composing with a row-major layout gives the nested view, where there is one.
- **What if a tile doesn't divide its axis?** It's refused, since rounding up would give offsets outside the layout. Slice off the ragged edge first.

## Rules that must always hold
1. A composed layout gives exactly the offset that applying its two parts in turn would give, or the composition is refused.
2. Merging axes never changes any offset.
3. A reshape is called free only if every element stays where it is, and it's never said to need a copy when it doesn't.
4. No offset is negative, wraps around, or lies beyond the storage that its layout asks for.
5. The runs of a copy move every element once, to the right place, and no run could be longer.
6. An inverse takes every offset back to the index that it came from.
7. Slices, transposes and tiles show the elements that were asked for, and tiles leave none out and show none twice.
