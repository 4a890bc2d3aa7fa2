// Of cases that need the same adjustment, the one with the least unpriced gap comes first.
import comparables { Case, Feature, Figures, History, Options }
import ./samples { april_first, day, hours_history, ids }

// No two differ by more than a tolerance of 1,000, so there's no rate.
const one_match: List<(Text, Int, Int)> = [
  ("A", 9000, 500),
  ("B", 7800, 1100),
  ("C", 7800, 1100),
  ("D", 7800, 1100),
  ("E", 7800, 1100),
  ("F", 7800, 1100),
]

test "an exact match comes before newer cases with an unpriced difference" {
  found = hours_history(1000, one_match).estimate([:number(500)], april_first)
  expect (found.low, found.value, found.high) == (7800, 8040, 9000)
  expect ids(found.comparables) == ["A", "F", "E", "D", "C"]
  expect found.weights == [100, 100, 100, 100, 100]
  expect ids(found.runners_up) == ["B"]
}

test "a trial takes the exact match too" {
  trials = hours_history(1000, one_match + [("G", 9000, 500)]).backtest(april_first).trials
  expect trials[6].outcome == :estimated(Figures { value: 8040, low: 7800, high: 9000 })
}

test "an unpriced gap is rounded up to a whole percent of its tolerance" {
  sales: List<(Text, Int, Int)> = [
    ("P", 9000, 500),
    ("Q", 9000, 501),
    ("R", 9000, 510),
    ("S", 9000, 511),
  ]
  found = hours_history(1000, sales).estimate([:number(500)], april_first)
  expect ids(found.comparables) == ["P", "R", "Q", "S"]
  expect found.comparables.map(each => Int(each.unpriced_gap)) == [0, 1, 1, 2]
}

test "the gaps in several features are added, and they order the runners-up too" {
  rows = [("both", 40, 4), ("older", 0, 7), ("busier", 90, 0), ("near", 10, 1)]
  past = rows.map(((id, hours, age)) => Case {
    id,
    date: day(1),
    known_value: 9000,
    facts: [:number(hours), :number(age)],
  })

  history = History.new([Feature.number("hours", 100), Feature.number("age", 10)], past)
  options = Options { min_cases: 1, max_cases: 1 }
  found = history.estimate([:number(0), :number(0)], april_first, options)
  expect ids(found.comparables) == ["near"]
  expect found.runners_up.map(each => (each.case.id, Int(each.unpriced_gap)))
    == [("older", 70), ("both", 80), ("busier", 90)]
}
