// Comparing the times of two jobs, on a machine that may be busy.
import layouts { CopyBox, Layout, Problem, row_major }

const rounds = 5

pub type Copying = whole | boxed | within

// Whether `ratio` comes out at most `limit` in some round. A busy moment can spoil one round, but
// a job that's too slow loses them all.
pub fn is_at_most(limit: F64, title: Str, ratio: fn() -> F64 fails Problem) -> Bool {
  var least = F64.infinity()
  for _ in 0..rounds {
    least = min(least, ratio())
    if least <= limit { return true }
  }

  Console.print("{title} took {least.to_fixed(1)} times as long, and the limit is {limit}")
  false
}

pub fn seconds(job: fn() fails Problem) -> F64 {
  began = Clock.monotonic()
  job()
  (Clock.monotonic() - began).float_seconds()
}

// A whole copy has no use for the box, nor has one within the destination for the source.
pub fn time_of(
  way: Copying,
  source: Layout,
  destination: Layout,
  box: CopyBox,
  storage: [Int],
  edit into: [Int],
) -> F64 {
  seconds(() => match way {
    :whole => source.copy_to(destination, storage, edit into)
    :boxed => source.copy_box_to(destination, box, storage, edit into)
    :within => destination.copy_box_within(box, edit into)
  })
}

// A square picture in Z-order, each of whose axes has this many leaves of size 2.
pub fn z_order(levels: Int) -> Layout {
  var picture = row_major([2, 2])
  for _ in 1..levels { picture = picture.blocked(row_major([2, 2])) }
  picture
}
