// Comparing the times of two jobs, on a machine that may be busy.
import layouts { Problem }
import /tests/paste { Paste }

const rounds = 5

pub type Copying = whole | boxed | within

// Whether `ratio` comes out at most `limit` in some round. A busy moment can spoil one round, but
// a job that's too slow loses them all.
pub fn is_at_most(limit: F64, title: Str, ratio: fn() -> F64 fails Problem) -> Bool {
  var least = F64.infinity()
  for _ in 0..rounds {
    least = min(least, ratio())
    if least <= limit { return true }
  }

  Console.print("{title} took {least.to_fixed(1)} times as long, and the limit is {limit}")
  false
}

pub fn seconds(job: fn() fails Problem) -> F64 {
  began = Clock.monotonic()
  job()
  (Clock.monotonic() - began).float_seconds()
}

// A whole copy has no use for the box, nor has one within the destination for the source.
pub fn time_of(way: Copying, paste: Paste, storage: [Int], edit into: [Int]) -> F64 {
  seconds(() => match way {
    :whole => paste.source.copy_to(paste.destination, storage, edit into)
    :boxed => paste.source.copy_box_to(paste.destination, paste.box, storage, edit into)
    :within => paste.destination.copy_box_within(paste.box, edit into)
  })
}
