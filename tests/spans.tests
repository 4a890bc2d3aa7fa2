// A number's rate only prices differences as wide as its pairs span.
import comparables { Declined, Fact, History }
import ./samples { april_first, hours_history }

// Its rate is 0, from three pairs, with a span of 1,000.
const flat: List<(Text, Int, Int)> = [
  ("A", 9000, 500),
  ("B", 9000, 1500),
  ("C", 9000, 700),
  ("D", 9000, 1300),
  ("E", 9000, 900),
  ("F", 9000, 1100),
]

fn refusal(history: History, subject: [Fact]) -> Declined {
  found = history.estimate(subject, april_first) catch Declined(why) { return why }
  panic("it should decline, and gave {found.value}")
}

test "it declines a subject that's far outside a rate's evidence" {
  why = refusal(hours_history(100, flat), [:number(1_000_000)])
  expect "{why}"
    == "too few close cases: 0 of the 3 needed (0 too far, 0 with a difference that has no rate, "
      + "6 with a difference wider than its rate's span)"
}

test "a rate prices a difference as wide as its span, and not one unit wider" {
  history = hours_history(100, flat)
  found = history.estimate([:number(2100)], april_first)
  expect found.value == 9000
  expect found.comparables.map(each => each.case.id) == ["F", "D", "B"]
  expect found.set_aside.map(each => each.case.id) == ["A", "C", "E"]

  why = refusal(history, [:number(2101)])
  expect (why.close, why.needed) == (2, 3)
  expect why.set_aside.map(each => each.case.id) == ["A", "C", "E", "F"]
}

test "a case that's in no pair doesn't widen the span, in an estimate or in a trial" {
  history = hours_history(100, flat + [("G", 3000, 50_000)])
  found = history.estimate([:number(1000)], april_first)
  expect (found.low, found.value, found.high) == (9000, 9000, 9000)
  expect found.comparables.map(each => each.case.id) == ["F", "E", "D", "C", "B"]
  expect found.runners_up.map(each => each.case.id) == ["A"]
  expect found.set_aside.map(each => each.case.id) == ["G"]

  backtest = history.backtest(april_first)
  expect backtest.trials.size == 7 and backtest.estimated() == 0
}
