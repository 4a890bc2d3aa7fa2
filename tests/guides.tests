// A guide prices the differences that the past cases can't.
import comparables {
  Case, Estimate, Fact, Feature, Figures, Gain, Guide, History, MissingRate, Obstacle, Options,
}
import time { Date }
import ./samples {
  april_first, blue_book, dealer, flat_sales, hours_history, machine, machine_features, march,
  new_year, refusal, short_history, short_sales, sold,
}
import ./worlds { largest, most_steps }

// Each comparable's id, and its amounts.
fn amounts(found: Estimate) -> List<(Text, List<Int>)> {
  found.comparables.map(each => (each.case.id, each.adjustments.map(line => Int(line.amount))))
}

test "guides give an estimate from cases that are too few to pair" {
  found = short_history([blue_book, dealer]).estimate(machine(1200, "closed"), april_first)
  expect (found.low, found.value, found.high) == (9040, 9773, 10_150)
  expect amounts(found) == [("B", [150]), ("A", [-100, 720]), ("C", [400, 640])]
  expect found.weights == [75, 36, 31]
  expect found.comparables[1].adjustments.map(line => line.guide?.value) == [blue_book, dealer]
  expect found.comparables[1].adjustments.all(line => line.rate is none)
}

test "the way back has the opposite sign" {
  found = short_history([blue_book, dealer]).estimate(machine(1200, "open"), april_first)
  expect (found.low, found.value, found.high) == (8400, 8831, 9350)
  expect amounts(found) == [("A", [-100]), ("C", [400]), ("B", [150, -800])]
}

test "a new edition is in force from its own date, even if it's narrower" {
  april_second = Date { year: 2026, month: 4, day: 2 }
  spring = Guide.number("hours", :units(-600), 1000, 799, "Spring", april_second)
  history = short_history([spring, blue_book, dealer])
  expect history.estimate(machine(1200, "closed"), april_first).value == 9773

  why = refusal(history, machine(1200, "closed"), april_second)
  expect (why.close, why.needed) == (2, 3)
  expect why.set_aside.map(each => (each.case.id, each.obstacle)) == [("C", :beyond_span("hours"))]
  expect why.missing == [MissingRate { feature: "hours", change: :one_more, case_count: 1 }]

  wider = short_history([blue_book, dealer, Guide { ..spring, scope: :number(1000, 800) }])
  found = wider.estimate(machine(1200, "closed"), april_second)
  expect (found.low, found.value, found.high) == (9120, 9805, 10_180)
}

test "a new edition may be written the other way round" {
  date = Date { year: 2026, month: 1, day: 2 }
  newer = Guide.category("cab", :units(-300), "closed", "open", "Auction", date)
  found = short_history([blue_book, dealer, newer]).estimate(machine(1200, "closed"), april_first)
  expect amounts(found) == [("B", [150]), ("A", [-100, 300]), ("C", [400, 300])]
}

test "a learned rate comes first, and a guide prices the whole of a difference beyond its span" {
  guide = Guide { ..blue_book, scope: :number(1000, 1500) }
  history = hours_history(100, flat_sales, [guide])
  near = history.estimate([:number(1000)], april_first)
  expect near.value == 9000
  expect (near.comparables + near.runners_up).all(each => each.adjustments[0].guide is none)

  far = history.estimate([:number(2101)], april_first)
  expect (far.low, far.value, far.high) == (8299, 8765, 9000)
  expect amounts(far) == [("B", [0]), ("D", [0]), ("F", [-501]), ("E", [-601]), ("C", [-701])]
  expect far.comparables.map(each => each.adjustments[0].rate is none)
    == [false, false, true, true, true]
  expect far.set_aside.map(each => (each.case.id, each.obstacle)) == [("A", :beyond_span("hours"))]
}

// These sales are all within the tolerance of 500 hours, and S is just beyond the guide's span.
fn narrowly_guided(ids: [Text], date: Date) -> History {
  sales: List<(Text, Int, Int)> = [
    ("P", 9000, 500),
    ("Q", 9000, 550),
    ("R", 9000, 450),
    ("S", 9000, 601),
  ]
  guide = Guide.number("hours", :basis_points(-100), 1000, 100, "Dealer", date)
  hours_history(1000, sales.filter(sale => ids.has(sale.0)), [guide])
}

test "a difference that's wider than its guide's span sets a case aside, even within tolerance" {
  history = narrowly_guided(["P", "Q", "R", "S"], new_year)
  found = history.estimate([:number(500)], april_first)
  expect (found.low, found.value, found.high) == (8995, 9000, 9005)
  expect amounts(found) == [("P", []), ("R", [-5]), ("Q", [5])]
  expect found.comparables.all(each => each.unpriced_gap == 0)
  expect found.set_aside.map(each => (each.case.id, each.obstacle))
    == [("S", :beyond_span("hours"))]
  expect history.estimate([:number(501)], april_first).set_aside.is_empty()
}

test "until that guide is in force, a difference within the tolerance is only a gap" {
  history = narrowly_guided(["P", "Q", "R", "S"], Date { year: 2026, month: 4, day: 2 })
  found = history.estimate([:number(500)], april_first)
  expect amounts(found) == [("P", []), ("R", [0]), ("Q", [0]), ("S", [0])]
  expect found.comparables.map(each => Int(each.unpriced_gap)) == [0, 5, 5, 11]
  expect found.comparables.all(each => each.adjustments.all(line => not line.is_priced()))
}

test "a refusal lacks a rate for a difference that's within the tolerance and beyond the span" {
  expect "{refusal(narrowly_guided(["P", "Q", "S"], new_year), [:number(500)])}" == """
    too few close cases: 2 of the 3 needed (0 too far, 0 with a difference that has no rate, 1 with a difference wider than its rate's span)
      needs a rate for hours (1 case)
    """
}

test "a guide that's too narrow sets nothing aside that a learned rate prices" {
  guide = Guide { ..blue_book, scope: :number(1000, 1) }
  history = hours_history(100, flat_sales, [guide])
  expect history.estimate([:number(1050)], april_first).set_aside.is_empty()
}

test "a learned price that's too large isn't replaced by a guide's" {
  sales = [("A", 0, 0), ("B", largest, 1), ("C", 0, 2), ("D", largest, 3)]
  past = sold(sales.map(((id, value, size)) => (id, value, [Fact.number(size)])))
  guide = Guide.number("size", :units(1), per: 1, span: 10, source: "Book", date: new_year)
  history = History.new([Feature.number("size")], past, [guide])
  found = history.estimate([:number(3)], april_first, Options { min_cases: 1, min_pairs: 1 })
  expect found.value == largest and amounts(found) == [("D", [])]
  expect found.set_aside.map(each => (each.case.id, each.obstacle))
    == [("A", :too_far), ("B", :too_far), ("C", :too_far)]
}

test "a trial goes by the guides that were in force on its own date" {
  past = short_sales()
    + [Case { id: "D", date: march(4), known_value: 9900, facts: machine(1200, "closed") }]
  (date, is_in_time) = each((new_year, true), (march(4), true), (march(5), false))
  history = History.new(machine_features(), past, [blue_book, Guide { ..dealer, date }])
  trials = history.backtest(april_first).trials
  expect trials.size == 4 and trials[..3].all(trial => trial.outcome is :declined)
  expect trials[3].outcome
    == if is_in_time {
      :estimated(Figures { value: 9773, low: 9040, high: 10_150 })
    } else {
      :declined
    }
}

test "the largest guides are exact, and don't overflow" {
  past = [("X", 1), ("Y", 2), ("Z", 3)].map(((id, on)) => Case {
    id,
    date: march(on),
    known_value: largest,
    facts: [:number(0)],
  })

  quarter = Guide.number("size", :basis_points(2500), most_steps, most_steps, "Dealer", new_year)
  history = History.new([Feature.number("size")], past, [quarter])
  expect history.estimate([:number(most_steps)], april_first).value == 1_250_000_000_000_000_000

  gain =
    each<Gain>(:basis_points(10_000), :basis_points(-10_000), :units(largest), :units(-largest))
  steep = Guide { ..quarter, gain, scope: :number(1, most_steps) }
  why = refusal(History.new([Feature.number("size")], past, [steep]), [:number(most_steps)])
  expect why.set_aside.map(each => each.obstacle) == List.filled(3, Obstacle.too_far)
  expect why.missing.is_empty()
}

test "a percentage is rounded only once" {
  // A step is worth 0.49, so to round it first would give nothing.
  guide = Guide.number("hours", :basis_points(1), 1, 100, "Dealer", new_year)
  history = hours_history(0, [("A", 4900, 0)], [guide])
  expect history.estimate([:number(100)], april_first, Options { min_cases: 1 }).value == 4949
}
