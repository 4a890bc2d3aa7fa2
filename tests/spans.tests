// A number's rate only prices differences as wide as its pairs span.
import comparables { Case, Feature, History, Obstacle }
import ./samples { april_first, flat_sales, hours_history, refusal }
import ./worlds { largest }

test "it declines a subject that's far outside a rate's evidence" {
  why = refusal(hours_history(100, flat_sales), [:number(1_000_000)])
  expect why.set_aside.map(each => each.obstacle) == List.filled(6, :beyond_span("hours"))
  expect "{why}"
    == "too few close cases: 0 of the 3 needed (0 too far, 0 with a difference that has no rate, "
      + "6 with a difference wider than its rate's span)\n  needs a rate for hours (6 cases)"
}

test "a rate prices a difference as wide as its span, and not one unit wider" {
  history = hours_history(100, flat_sales)
  found = history.estimate([:number(2100)], april_first)
  expect found.value == 9000
  expect found.comparables.map(each => each.case.id) == ["B", "D", "F"]
  expect found.set_aside.map(each => each.case.id) == ["A", "C", "E"]

  why = refusal(history, [:number(2101)])
  expect (why.close, why.needed) == (2, 3)
  expect why.set_aside.map(each => each.case.id) == ["A", "C", "E", "F"]
}

test "a case that's in no pair doesn't widen the span, in an estimate or in a trial" {
  history = hours_history(100, flat_sales + [("G", 3000, 50_000)])
  found = history.estimate([:number(1000)], april_first)
  expect (found.low, found.value, found.high) == (9000, 9000, 9000)
  expect found.comparables.map(each => each.case.id) == ["F", "E", "D", "C", "B"]
  expect found.runners_up.map(each => each.case.id) == ["A"]
  expect found.set_aside.map(each => (each.case.id, each.obstacle))
    == [("G", :beyond_span("hours"))]
  expect found.comparables[0].adjustments[0].rate?.span == 1000

  backtest = history.backtest(april_first)
  expect backtest.trials.size == 7 and backtest.estimated() == 0
}

test "the span is as wide downward as upward" {
  history = hours_history(100, flat_sales)
  found = history.estimate([:number(-100)], april_first)
  expect found.comparables.map(each => each.case.id) == ["A", "C", "E"]
  expect refusal(history, [:number(-101)]).close == 2
}

test "the first feature that rules a case out gives its reason" {
  (hours, cab) = (Feature.number("hours", tolerance: 100), Feature.category("cab"))
  past = hours_history(100, flat_sales).cases
  hours_first = History.new([hours, cab], past.map(case => Case {
    ..case.value,
    facts: [case.facts[0], :category("open")],
  }))

  too_wide = refusal(hours_first, [:number(1_000_000), :category("closed")])
  expect too_wide.set_aside.map(each => each.obstacle) == List.filled(6, :beyond_span("hours"))

  cab_first = History.new([cab, hours], past.map(case => Case {
    ..case.value,
    facts: [:category("open"), case.facts[0]],
  }))

  unpriced = refusal(cab_first, [:category("closed"), :number(1_000_000)])
  expect unpriced.set_aside.map(each => each.obstacle) == List.filled(6, :no_rate("cab"))
  expect "{unpriced}"
    == "too few close cases: 0 of the 3 needed (0 too far, 6 with a difference that has no rate)"
      + "\n  needs a rate for cab: open to closed (6 cases)\n  needs a rate for hours (6 cases)"
}

test "the span comes before a price that's over the largest value" {
  // The rate is 10^18 an hour, and the span is 3.
  history = hours_history(0, [
    ("A", 0, 0),
    ("B", largest, 1),
    ("C", 0, 1),
    ("D", largest, 2),
    ("E", 0, 2),
    ("F", largest, 3),
  ])

  why = refusal(history, [:number(5)])
  expect why.set_aside.map(each => each.obstacle)
    == List.filled(3, Obstacle.beyond_span("hours")) + List.filled(3, Obstacle.too_far)
  expect "{why}".ends_with(
    "(3 too far, 0 with a difference that has no rate, "
      + "3 with a difference wider than its rate's span)\n  needs a rate for hours (3 cases)"
  )
}
