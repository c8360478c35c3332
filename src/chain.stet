// The heart of composition: using the offsets of inner leaves as indexes into outer ones.
//
// An index into the outer leaves is a number with a digit for each of them. As long as no step of
// an inner leaf carries from one digit to the next, each step moves every digit by a fixed amount,
// and so moves the offset by a fixed stride. `cut` splits an inner leaf where it would carry, and
// `chain` works out the strides, or refuses if a carry is left.
import ./flat { Count, Leaf, agree, elements, same_sizes, travel }
import ./proofs/lemmas
import ./proofs/ranges { fits, highest, lowest, extent }

pub data Chained { start: Int, leaves: List<Leaf> }

// Returns leaves with the inner sizes, whose offsets are the outer ones at the inner offsets. The
// inner offsets have to be indexes of the outer leaves, which should be merged.
pub fn chain(outer: [Leaf], start: Count, inner: [Leaf]) -> Chained? {
  proved require elements(outer) > 0 and extent(outer) < Int.max_value()
  proved require elements(inner) > 0 and fits(start, inner)
  claim terminates
  claim if result is some(both) {
    same_sizes(both.leaves, inner) and every index: Count {
      both.start + travel(both.leaves, index) == travel(outer, start + travel(inner, index))
    }
  }

  claim if result is some(both) {
    lowest(outer) <= both.start + lowest(both.leaves)
      and both.start + highest(both.leaves) <= highest(outer)
  }

  var offset = 0, leaves = inner.map(leaf => Leaf { ..leaf, stride: 0 })
  var rest_start = start, rest = copy inner
  proof lemmas.travel_is_linear(leaves, 0, inner, 0, inner)
  proof every_leaf_can_step(start, inner)
  for at, fastest in reverse outer {
    // `offset` and `leaves` cover the digits that are done, and `rest` indexes the other leaves.
    invariant same_sizes(leaves, inner) and same_sizes(rest, inner)
    invariant every index: Count {
      rest_start + travel(rest, index) >= 0
        and offset + travel(leaves, index) + travel(outer[..at], rest_start + travel(rest, index))
          == travel(outer, start + travel(inner, index))
    }

    invariant every leaf in rest { can_step(rest_start, leaf) }
    invariant lowest(outer[at..]) <= offset <= highest(outer[at..])
    invariant every leaf in leaves { -extent(outer[at..]) <= leaf.stride <= extent(outer[at..]) }

    proof ranges.of_one(outer, at)
    proof ranges.slice_is_within(outer, at, outer.size)

    // Each inner offset is taken apart into its last digit and the number that the others make.
    radix = fastest.size
    digit =
      rest.map(leaf => Leaf { ..leaf, stride: step(rest_start, leaf) % radix - rest_start % radix })
    others =
      rest.map(leaf => Leaf { ..leaf, stride: step(rest_start, leaf) / radix - rest_start / radix })
    range = try flat.bounds(rest_start % radix, digit)
    if range.low < 0 or range.high >= radix { return none }

    prove every leaf in digit {
      -extent([fastest]) <= leaf.stride * fastest.stride <= extent([fastest])
    }

    prove extent(outer[at..]) == extent([fastest]) + extent(outer[at + 1..])
    further = List.filled_by(inner.size, n => Leaf {
      size: inner[n].size,
      stride: leaves[n].stride + digit[n].stride * fastest.stride,
    })

    proof lemmas.travel_is_linear(rest, radix, others, 1, digit)
    proof lemmas.travel_is_linear(further, 1, leaves, fastest.stride, digit)
    proof ranges.steps_are_in_reach(fastest, rest_start % radix)
    offset += rest_start % radix * fastest.stride
    leaves = further
    rest_start /= radix
    rest = others
  }

  proof stays_in_range(offset, leaves, outer, start, inner)
  Chained { start: offset, leaves }
}

// Splits an inner leaf into pieces, none of which carries when it's walked alone from `start`.
// Returns none if a carry comes at a point that doesn't divide the leaf evenly.
pub fn cut(outer: [Leaf], start: Count, leaf: Leaf) -> List<Leaf>? {
  proved require elements(outer) > 0 and leaf.size > 0 and fits(start, [leaf])
  claim terminates
  claim if result is some(pieces) { agree(pieces, [leaf]) }

  var rest = leaf, pieces = List<Leaf>()
  loop {
    // The pieces that were cut off, and what remains, still make the whole leaf.
    invariant agree([rest] + pieces, [leaf])
    invariant rest.size > 0 and fits(start, [rest])
    decreases rest.size

    size = straight_run(outer, start, rest)
    if size >= rest.size { return [rest] + pieces }
    if size < 2 or rest.size % size != 0 { return none }

    proof ranges.steps_are_in_reach(rest, rest.size - size)
    fast = Leaf { size, stride: rest.stride }
    slow = Leaf { size: rest.size / size, stride: rest.stride * size }
    proof lemmas.pair_agrees(slow, fast, rest)
    proof lemmas.joined_agree([rest], pieces, [slow, fast], pieces)
    pieces = [fast] + pieces
    rest = slow
  }
}

// How many of a leaf's elements come before the first carry.
fn straight_run(outer: [Leaf], start: Count, leaf: Leaf) -> Int {
  proved require elements(outer) > 0 and can_step(start, leaf)

  var run: Int = leaf.size, here = start, next = step(start, leaf)
  for at, each in reverse outer {
    proof ranges.of_one(outer, at)
    digit = here % each.size
    change = next % each.size - digit
    if change != 0 {
      room = if change > 0 { each.size - 1 - digit } else { digit }
      run = min(run, room / change.abs() + 1)
    }

    here /= each.size
    next /= each.size
  }

  run
}

// Where one step along a leaf leads. A leaf of size 1 takes no step, and may have any stride.
fn step(start: Count, leaf: Leaf) -> Count {
  proved require can_step(start, leaf)

  if leaf.size == 1 { start } else { start + leaf.stride }
}

spec fn can_step(start: Int, leaf: Leaf) -> Bool {
  leaf.size == 1 or 0 <= start + leaf.stride <= Int.max_value()
}

proof fn every_leaf_can_step(start: Int, leaves: [Leaf]) {
  require elements(leaves) > 0, fits(start, leaves)
  claim every at in 0..leaves.size { can_step(start, leaves[at]) } by {
    ranges.of_one(leaves, at)
    if leaves[at].size > 1 { ranges.steps_are_in_reach(leaves[at], 1) }
  }

  claim every index: Count { start + travel(leaves, index) >= 0 } by {
    ranges.travel_is_in_range(leaves, index)
  }
}

// Leaves whose offsets are all among the outer ones have no wider a range.
proof fn stays_in_range(offset: Int, leaves: [Leaf], outer: [Leaf], start: Int, inner: [Leaf]) {
  require elements(inner) > 0, fits(start, inner), same_sizes(leaves, inner)
  require every index: Count {
    offset + travel(leaves, index) == travel(outer, start + travel(inner, index))
  }

  claim lowest(outer) <= offset + lowest(leaves) and offset + highest(leaves) <= highest(outer)

  lemmas.same_sizes_same_elements(leaves, inner)
  ranges.ends_are_reached(leaves)
  ranges.travel_is_in_range(outer, start + travel(inner, ranges.farthest(leaves, true)))
  ranges.travel_is_in_range(outer, start + travel(inner, ranges.farthest(leaves, false)))
}
