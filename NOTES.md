# Notes

## Open questions
- **Which axis counts fastest?** SPEC.md doesn't say. Here it's the last, as in C, NumPy and most image libraries. CuTe counts the first axis fastest, so its examples carry over with the axes reversed at every level.
- **Is a reshape free if only a nested axis can express it?** Here it isn't. A free reshape has one stride for each axis that was asked for, so it can be handed to any other array library. Composing with a row-major layout gives the nested view, where there is one.
- **What if a tile doesn't divide its axis?** It's refused, since rounding up would give offsets outside the layout. Slice off the ragged edge first.
- **Must a composition succeed whenever some layout would do?** SPEC.md allows a refusal. If the outer layout merges to at most two leaves, a composition is refused only if no layout that keeps or splits the inner leaves would do, even once they're merged within their axes. With more, two carries can cancel by a coincidence of strides, as when `(5,3,3):(23,10,1)` after `5:4` happens to equal `5:11`. Those are refused too, since finding them in general means a visit to every element. A stride of 0 between two packed leaves is the likeliest cause, as when `(6,2,3):(3,0,1)` after `3:7+4` equals `3:4+1`.
- **Should `index_of` answer whenever no two elements share an offset?** It refuses a layout whose strides cross, such as `(3,2):(2,3)`, which a slice of a nested axis can be. Answering for all of them would take a search, whose time grows with the number of elements.
- **Should an empty layout's axes have elements?** Here they do, so that code acts alike on a batch of 0 and a batch of 1. So `row_major([0, 6]).axis(1)` asks for 6 places, though its source needs none, and an uneven slice or tile of a nested axis is refused though it would be empty. The alternative is to refuse that `axis` and accept those slices.

## Rules that must always hold
1. A composed layout gives exactly the offset that applying its two parts in turn would give, or the composition is refused.
2. Merging axes never changes any offset.
3. A reshape is called free only if every element stays where it is, and it's never said to need a copy when it doesn't.
4. No offset is negative, wraps around, or lies beyond the storage that its layout asks for.
5. The runs of a copy move every element once, to the right place, and no run could be longer.
6. An inverse takes every offset back to the index that it came from.
7. Slices, transposes and tiles show the elements that were asked for, and tiles leave none out and show none twice.
8. No call panics or loops forever, short of running out of memory. One that can't be answered fails with a `Problem`.

## Other rules
- An inner layout's offsets have to be indexes of the outer one. The outer layout isn't extended past its size.
- A size may be 0. Such a layout has no elements and needs no storage, but is refused if it would be with each 0 read as 1.
- `==` compares sizes, strides, start and nesting. Two layouts with the same offsets may differ.
- In what a composition, a slice, a tiling or a free reshape works out, a leaf of size 1 has stride 0. So does every leaf of an empty composition or reshape.
- A slice's range has to lie within its axis, and its step has to be positive. Nothing is clamped or counted from the end.
- A slice or a tile of a nested axis is a composition, and can be refused like one.
- A tile for `divided`, `complement` or `interleaved` has to have an element at offset 0, and its largest stride times that leaf's size has to fit in an Int.
- Runs go upward through storage, so a flipped row is copied an element at a time.
