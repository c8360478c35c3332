// Where copies of a tile go, so that they use each offset once.
import ./flat { Count, Leaf, elements, travel }
import ./ladder { Rung, climbed, combinations, counted }
import ./problem { Problem }
import ./proofs/lemmas

// The places of the copies that fill the gaps between these rungs, and the size of the block that
// they make.
pub fn gaps(rungs: [Rung]) -> (List<Leaf>, Int) fails Problem {
  claim if succeeds { result.1 > 0 and fills(result.0, rungs, result.1) }

  var places = List<Leaf>(), period = 1
  for at, rung in rungs {
    // The places so far, with the rungs below this one, fill a block of `period` offsets.
    invariant period > 0 and fills(places, rungs[..at], period)

    if rung.stride == 0 or rung.stride % period != 0 { fail :not_a_tile }
    gap = Leaf { size: rung.stride / period, stride: period }
    proof fills_with_copies(places, rungs[..at], gap)
    places.insert(0, gap)
    proof fills_with_rung(places, rungs[..at], rung)
    period = rung.stride.checked_mul(rung.size) else fail :too_large
  }

  (places, period)
}

// Whether copies of the rungs at these places use each offset below `total` once.
pub spec fn fills(places: [Leaf], rungs: [Rung], total: Int) -> Bool {
  elements(places) * combinations(rungs) == total and every a in 0..elements(places) {
    every i: Count {
      0 <= spot(places, rungs, a, i) < total and every b in 0..elements(places) {
        every j: Count {
          if spot(places, rungs, a, i) == spot(places, rungs, b, j) {
            a == b and counted(rungs, i) == counted(rungs, j)
          }
        }
      }
    }
  }
}

// The offset of an element in one of the copies.
pub spec fn spot(places: [Leaf], rungs: [Rung], place: Int, index: Int) -> Int {
  travel(places, place) + climbed(rungs, index)
}

// Full blocks that are laid end to end make a full block.
pub proof fn fills_with_copies(places: [Leaf], rungs: [Rung], blocks: Leaf) {
  require fills(places, rungs, blocks.stride)

  spec more = [blocks] + places

  claim fills(more, rungs, blocks.size * blocks.stride)

  count = elements(places)
  lemmas.elements_of_joined([blocks], places)
  prove every a in 0..elements(more) {
    every i: Count {
      0 <= spot(more, rungs, a, i) < blocks.size * blocks.stride
        and spot(more, rungs, a, i) / blocks.stride == a / count
        and spot(more, rungs, a, i) % blocks.stride == spot(places, rungs, a % count, i)
    }
  } by {
    lemmas.travel_of_pair([blocks], places, a / count, a % count)
    lemmas.takes_apart(a / count, blocks.stride, spot(places, rungs, a % count, i))
  }
}

// So do those that a rung of the tile steps over.
proof fn fills_with_rung(places: [Leaf], rungs: [Rung], rung: Rung) {
  require fills(places, rungs, rung.stride)

  spec more = rungs + [rung]

  claim fills(places, more, rung.stride * rung.size)

  prove every a in 0..elements(places) {
    every i: Count {
      0 <= spot(places, more, a, i) < rung.stride * rung.size
        and spot(places, more, a, i) / rung.stride == rung.steps(i)
        and spot(places, more, a, i) % rung.stride == spot(places, rungs, a, i)
    }
  } by {
    lemmas.takes_apart(rung.steps(i), rung.stride, spot(places, rungs, a, i))
  }
}
