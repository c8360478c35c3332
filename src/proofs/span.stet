// Facts about strips, trimming and lists of spans. This is all proof code.
part of span

pub proof fn Span.strip_is_straight(self, step: Int, count: Int) {
  require step >= 0, (@from + step) % @fastest().size + count <= @fastest().size
  claim @has_strip(step, count)
}

proof fn trimming_keeps_steps(span: Span, slow: [Leaf], fast: [Leaf], leaves: [Leaf]) {
  require span.leaves == slow + fast, span.size <= elements(fast)

  spec period = elements(fast)
  spec laps = span.from / period
  spec from = span.from % period
  spec here = travel(slow, laps)

  require if from + span.size <= period {
    leaves == fast
  } else {
    leaves.size > 0
      and leaves[1..] == fast
      and leaves[0].size == 2
      and leaves[0].stride == travel(slow, laps + 1) - here
  }

  claim from + span.size <= elements(leaves) and is_within(here, leaves, span.leaves)
  claim every step in 0..span.size { here + travel(leaves, from + step) == span.at(step) } by {
    lemmas.travel_of_joined(slow, fast, span.from + step)
    lemmas.travel_wraps(fast, laps, from + step)
    if from + step < period {
      lemmas.takes_apart(laps, period, from + step)
    } else {
      lemmas.takes_apart(laps + 1, period, from + step - period)
      lemmas.takes_apart(1, period, from + step - period)
    }

    if from + span.size > period {
      prove leaves == [leaves[0]] + fast
      lemmas.travel_of_joined([leaves[0]], fast, from + step)
    }
  }

  lemmas.elements_of_joined(slow, fast)
  ranges.of_joined(slow, fast)
  ranges.travel_is_in_range(slow, laps)
  if from + span.size > period {
    prove leaves == [leaves[0]] + fast
    prove elements(slow) >= 2
    lemmas.elements_of_joined([leaves[0]], fast)
    ranges.of_joined([leaves[0]], fast)
    ranges.travel_is_in_range(slow, laps + 1)
  }
}

pub proof fn row_is_in_range(spans: [Span], row: Int) {
  require row >= 0
  claim least(spans) <= reached(spans, row) <= most(spans)

  if spans.last() is some(last) {
    row_is_in_range(spans[..spans.size - 1], row / last.size)
    ranges.travel_is_in_range(last.leaves, last.from + row % last.size)
  }
}

pub proof fn first_combinations(spans: [Span], end: Int) {
  require 0 <= end <= spans.size
  claim combinations(spans[..end]) <= combinations(spans)

  if end < spans.size { first_combinations(spans[..spans.size - 1], end) }
}
