// Visiting the elements of some leaves in order, without a division for each one.
import ./flat { Count, Leaf, elements, travel }
import ./proofs/ranges { fits }

// One digit of an index: how many steps have been taken along a leaf.
pub data Wheel { leaf: Leaf, turns: Int = 0 }

pub spec fn leaves_on(wheels: [Wheel]) -> [Leaf] { wheels.map(wheel => wheel.leaf) }

pub spec fn is_set(wheels: [Wheel]) -> Bool {
  every wheel in wheels { 0 <= wheel.turns < wheel.leaf.size }
}

// The index that the wheels show.
pub spec fn reading(wheels: [Wheel]) -> Int {
  last = wheels.last() else return 0
  reading(wheels[..wheels.size - 1]) * last.leaf.size + last.turns
}

// How far that element is from the first one.
pub spec fn moved(wheels: [Wheel]) -> Int { wheels.sum(wheel => wheel.turns * wheel.leaf.stride) }

// Sets a wheel for each leaf at the first element.
pub fn wheels_for(leaves: [Leaf]) -> List<Wheel> {
  claim leaves_on(result) == leaves and reading(result) == 0 and moved(result) == 0
  claim elements(leaves) == 0 or is_set(result)

  wheels = leaves.map(leaf => Wheel { leaf })
  proof begins_at_zero(wheels)
  wheels
}

// Sets a wheel for each leaf at the element with this index.
pub fn wheels_at(leaves: [Leaf], index: Count) -> List<Wheel> {
  proved require index < elements(leaves)
  claim leaves_on(result) == leaves and is_set(result) and reading(result) == index

  var wheels = wheels_for(leaves), rest = index
  for at in reverse 0..wheels.size {
    invariant leaves_on(wheels) == leaves and is_set(wheels)
    invariant 0 <= rest < elements(leaves[..at]) and index == continued(rest, wheels[at..])

    wheels[at].turns = rest % leaves[at].size
    rest /= leaves[at].size
  }

  proof continues_from_zero(wheels, 0)
  wheels
}

// The index that these wheels show, if slower ones show `first`.
spec fn continued(first: Int, wheels: [Wheel]) -> Int {
  slowest = wheels.first() else return first
  continued(first * slowest.leaf.size + slowest.turns, wheels[1..])
}

proof fn continues_from_zero(wheels: [Wheel], at: Int) {
  require 0 <= at <= wheels.size
  claim continued(reading(wheels[..at]), wheels[at..]) == reading(wheels)
  decreases wheels.size - at

  if at < wheels.size { continues_from_zero(wheels, at + 1) }
}

// Turns the wheels to what others show.
pub fn set_like(edit wheels: [Wheel], others: [Wheel]) {
  proved require leaves_on(wheels) == leaves_on(others)
  claim wheels == others

  for at in 0..wheels.size { wheels[at].turns = others[at].turns }
}

// Goes on to the next element, or from the last to the first, and keeps `offset` in step.
pub fn turn(edit wheels: [Wheel], edit offset: Int) {
  proved require is_set(wheels) and fits(offset - moved(wheels), leaves_on(wheels))
  claim leaves_on(wheels) == leaves_on(old wheels) and is_set(wheels)
  claim offset - moved(wheels) == old offset - moved(old wheels)
  claim reading(wheels) == reading(old wheels) + 1
    or reading(old wheels) + 1 == elements(leaves_on(wheels))

  spec before = wheels
  spec start = offset - moved(wheels)
  proof counts_up(before)
  for at, edit wheel in reverse wheels {
    invariant wheels.size == before.size and wheels[..at] == before[..at]
    invariant turned(before) == turned(before[..at]) + wheels[at..]
    invariant offset == start + moved(wheels)
    invariant is_set(wheels) and leaves_on(wheels) == leaves_on(before)

    proof may_turn_to(wheels, at, 0)
    proof if wheels[at].turns + 1 < wheels[at].leaf.size {
      may_turn_to(wheels, at, wheels[at].turns + 1)
    }

    proof may_turn_to(wheels, at, wheels[at].turns)
    if wheel.turns + 1 < wheel.leaf.size {
      wheel.turns += 1
      offset += wheel.leaf.stride
      prove wheels == turned(before)
      return
    }

    offset -= wheel.turns * wheel.leaf.stride
    wheel.turns = 0
  }

  prove wheels == turned(before)
}

spec fn turned(wheels: [Wheel]) -> [Wheel] {
  claim result.size == wheels.size

  last = wheels.last() else return []
  rest = wheels[..wheels.size - 1]
  if last.turns + 1 < last.leaf.size {
    rest + [Wheel { ..last, turns: last.turns + 1 }]
  } else {
    turned(rest) + [Wheel { ..last, turns: 0 }]
  }
}

proof fn counts_up(wheels: [Wheel]) {
  require is_set(wheels)
  claim leaves_on(turned(wheels)) == leaves_on(wheels) and is_set(turned(wheels))
  claim reading(turned(wheels)) == reading(wheels) + 1
    or reading(wheels) + 1 == elements(leaves_on(wheels))

  if wheels.size > 0 {
    rest = wheels[..wheels.size - 1]
    counts_up(rest)
    prove leaves_on(wheels)[..rest.size] == leaves_on(rest)
  }
}

// The wheels have moved as far as the element that they show.
pub proof fn shows_an_element(wheels: [Wheel]) {
  require is_set(wheels)
  claim 0 <= reading(wheels) < elements(leaves_on(wheels))
  claim moved(wheels) == travel(leaves_on(wheels), reading(wheels))

  if wheels.last() is some(last) {
    rest = wheels[..wheels.size - 1]
    shows_an_element(rest)
    prove leaves_on(wheels)[..rest.size] == leaves_on(rest)
  }
}

// Whatever one wheel is turned to, the offset stays in the leaves' range.
proof fn may_turn_to(wheels: [Wheel], at: Int, turns: Int) {
  require is_set(wheels), 0 <= at < wheels.size, 0 <= turns < wheels[at].leaf.size

  spec low = ranges.lowest(leaves_on(wheels))
  spec high = ranges.highest(leaves_on(wheels))

  claim low <= moved(wheels) + (turns - wheels[at].turns) * wheels[at].leaf.stride <= high

  after = wheels.with_item_at(at, Wheel { ..wheels[at], turns })
  shows_an_element(after)
  ranges.travel_is_in_range(leaves_on(after), reading(after))
}

proof fn begins_at_zero(wheels: [Wheel]) {
  require every wheel in wheels { wheel.turns == 0 }
  claim reading(wheels) == 0 and moved(wheels) == 0
  claim elements(leaves_on(wheels)) == 0 or is_set(wheels)

  if wheels.size > 0 {
    rest = wheels[..wheels.size - 1]
    begins_at_zero(rest)
  }
}
