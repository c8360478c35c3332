import layouts { Layout, Problem, parse }
import ./model { outcome }

fn reason(call: fn() -> Layout fails Problem) -> Text? {
  if outcome(call) is :refusal(problem) { "{problem}" } else { none }
}

test "a refusal prints its reason" {
  expect reason(() => parse("3:-2+3")) == "the layout would reach offset -1, before its storage"
  expect reason(() => parse("(2,3):(3,1)").permuted([1, 1])) == "axis 1 is listed twice"
  expect reason(() => parse("6:1").slice(0, 0, 6, 0))
    == "expected a number of at least 1, but got 0"
}
