// Going from row to row of a box, without a division or a visit to every leaf.
//
// A *dial* counts the steps of one span (span.stet), with a wheel (odometer.stet) for each of its
// leaves. Most steps turn only the last wheel of the last dial, and a wheel or a dial turns about
// half as often as the one after it, or less.
import ./flat { Count }
import ./odometer { Wheel, is_set, leaves_on }
import ./proofs/ranges { fits, highest, lowest }
import ./span { Span, combinations, least, most, reached, row_is_in_range }

// One of a span's steps.
pub type Dial {
  pub readonly span: ProofOnly<Span>,
  size: Count,
  pub readonly step: Count = 0,
  wheels: List<Wheel>,
  // The wheels at the first step, and how far the last step is from there.
  first_wheels: List<Wheel>,
  reach: Int,
}
  claim @step < @size and @size == @span.size
  claim shows(@wheels, @span, @step) and shows(@first_wheels, @span, 0)
  claim @reach == @span.at(@size - 1) - @span.at(0)

spec fn shows(wheels: [Wheel], span: Span, step: Int) -> Bool {
  leaves_on(wheels) == span.leaves
    and is_set(wheels)
    and odometer.reading(wheels) == span.from + step
}

// Whether there's a dial for each of these spans.
pub spec fn are_for(dials: [Dial], spans: [Span]) -> Bool {
  dials.size == spans.size and every at in 0..dials.size { dials[at].span == spans[at] }
}

// The row that the dials show.
pub spec fn reading(dials: [Dial]) -> Int {
  claim result >= 0

  last = dials.last() else return 0
  reading(dials[..dials.size - 1]) * last.span.size + last.step
}

// How far that row is from the layout's first element.
spec fn moved(dials: [Dial]) -> Int { dials.sum(dial => dial.span.at(dial.step)) }

// Sets a dial for each span at the first row.
pub fn dials_for(spans: [Span]) -> List<Dial> {
  claim are_for(result, spans) and reading(result) == 0

  dials = spans.map(span => Dial(span))

  // Every dial is at its first step. This takes a long search without the lemma.
  proof begins_at_zero(dials)
  dials
}

fn Dial.new(span: Span) -> Dial {
  claim result.span == span and result.step == 0

  wheels = odometer.wheels_at(span.leaves, span.from)
  reach = span.distance(span.size - 1) - span.distance(0)
  Dial { span: proof_only(span), size: span.size, wheels, first_wheels: wheels, reach }
}

// Goes on to the next row, and keeps `offset` in step.
pub inline fn turn(edit dials: [Dial], edit offset: Int, spans: [Span]) {
  spec start = old offset - reached(spans, reading(old dials))

  proved require are_for(dials, spans) and reading(dials) + 1 < combinations(spans)
  proved require offset - reached(spans, reading(dials)) + least(spans) >= 0
  proved require offset - reached(spans, reading(dials)) + most(spans) < Int.max_value()
  claim are_for(dials, spans) and reading(dials) == reading(old dials) + 1
  claim offset == start + reached(spans, reading(dials))

  spec before = dials
  for at in reverse 0..dials.size {
    invariant are_for(dials, spans) and offset == start + moved(dials)

    // The faster dials have gone back to their first steps, and the slower ones haven't moved.
    invariant have_wrapped(dials, before, at) and dials[..at] == before[..at]

    proof has_room(dials, spans, at)
    if dials[at].turn(edit offset) {
      proof counts_up(dials, before, spans, at)
      proof shows_a_row(dials, spans)
      return
    }
  }

  proof shows_the_last_row(dials, before, spans)
}

// Goes on to the next step, or else returns false and goes back to the first.
inline fn Dial.turn(edit self, edit offset: Int) -> Bool {
  proved require fits(offset - @span.at(@step), @span.leaves)
  claim @span == old @span and offset - @span.at(@step) == old offset - @span.at(old @step)
  claim result == (old @step + 1 < @span.size) and @step == if result { old @step + 1 } else { 0 }

  proof odometer.shows_an_element(@wheels)
  if @step + 1 < @size {
    @step += 1
    odometer.turn(edit @wheels, edit offset)
    proof odometer.shows_an_element(@wheels)
    return true
  }

  proof ranges.travel_is_in_range(@span.leaves, @span.from)
  offset -= @reach
  @step = 0
  odometer.set_like(edit @wheels, @first_wheels)
  false
}

// Passes the steps that only the fastest leaf tells from this one, and returns how many there were.
pub fn Dial.finish_strip(edit self) -> Count {
  claim @span == old @span and @step == old @step + result
  claim @span.has_strip(old @step, result + 1)

  edit fastest = @wheels[@wheels.size - 1]
  count = min(@size - 1 - @step, fastest.leaf.size - 1 - fastest.turns)
  proof @span.strip_is_straight(@step, count + 1)
  fastest.turns += count
  @step += count
  count
}

// Whether the dials from `first` on have gone from their last step back to their first.
spec fn have_wrapped(dials: [Dial], before: [Dial], first: Int) -> Bool {
  dials.size == before.size and 0 <= first and every at in first..dials.size {
    dials[at].step == 0 and before[at].step == before[at].span.size - 1
  }
}

proof fn counts_up(dials: [Dial], before: [Dial], spans: [Span], at: Int) {
  require are_for(dials, spans), are_for(before, spans), 0 <= at < dials.size
  require have_wrapped(dials, before, at + 1), dials[..at] == before[..at]
  require dials[at].step == before[at].step + 1
  claim reading(dials) == reading(before) + 1

  last = dials.size - 1
  if at < last { counts_up(dials[..last], before[..last], spans[..last], at) }
}

proof fn shows_the_last_row(dials: [Dial], before: [Dial], spans: [Span]) {
  require are_for(before, spans), have_wrapped(dials, before, 0)
  claim reading(before) + 1 == combinations(spans)

  last = dials.size - 1
  if last >= 0 {
    shows_the_last_row(dials[..last], before[..last], spans[..last])
  }
}

// The dials have moved as far as the row that they show.
pub proof fn shows_a_row(dials: [Dial], spans: [Span]) {
  require are_for(dials, spans)
  claim reading(dials) < combinations(spans) and moved(dials) == reached(spans, reading(dials))

  if dials.last() is some(last) {
    rest = dials[..dials.size - 1]
    shows_a_row(rest, spans[..rest.size])
  }
}

// Wherever one dial goes, the offset stays in the spans' range.
proof fn has_room(dials: [Dial], spans: [Span], at: Int) {
  require are_for(dials, spans), 0 <= at < dials.size

  spec others = moved(dials) - spans[at].at(dials[at].step)

  claim least(spans) <= others + lowest(spans[at].leaves)
  claim others + highest(spans[at].leaves) <= most(spans)

  last = dials.size - 1
  if at < last {
    has_room(dials[..last], spans[..last], at)
    ranges.travel_is_in_range(spans[last].leaves, spans[last].from + dials[last].step)
  } else {
    shows_a_row(dials[..last], spans[..last])
    row_is_in_range(spans[..last], reading(dials[..last]))
  }
}

proof fn begins_at_zero(dials: [Dial]) {
  require every dial in dials { dial.step == 0 }
  claim reading(dials) == 0

  if dials.size > 0 { begins_at_zero(dials[..dials.size - 1]) }
}
