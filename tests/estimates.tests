import comparables { Case, Declined, Estimate, History, Options }
import ./samples {
  april_first, day, exact_sales, hours_history, ids, machine, machine_features, sale,
}

fn estimate(past: [Case], on: Int = 30, options: Options = Options {}) -> Estimate {
  History.new(machine_features(), past).estimate(machine(1200, "closed"), day(on), options)
}

test "cases that follow one rule give that rule's value" {
  found = estimate(exact_sales())
  expect (found.low, found.value, found.high) == (8600, 8600, 8600)
  expect ids(found.comparables) == ["d", "f", "c", "b", "h"]
  expect found.comparables.map(each => Int(each.total_adjustment)) == [400, 600, 1400, 1400, 1600]
  expect found.runners_up.map(each => each.case.id) == ["e"]
  expect found.set_aside.map(each => (each.case.id, each.obstacle))
    == [("a", :too_far), ("g", :too_far)]
}

test "each adjustment lists the pairs that its rate came from" {
  // Only one pair for the cab has a gain of 1,300, so it isn't the middle one.
  var past = exact_sales()
  past[7].known_value += 300
  row = estimate(past).comparables.first_where(each => each.case.id == "c") else panic("c is used")
  [some(hours), some(cab)] = row.adjustments.map(line => line.rate) else panic("two rates")

  expect hours.pairs.map(pair => "{pair.from.id} to {pair.to.id}: {pair.gain()} for {pair.steps}")
    == [
      "a to c: -1000 for 500",
      "b to d: -1000 for 500",
      "e to g: -1000 for 500",
      "f to h: -700 for 500",
    ]
  expect cab.pairs.map(pair => "{pair.from.id} to {pair.to.id}: {pair.gain()}")
    == ["a to b: 1000", "c to d: 1000", "e to f: 1000", "g to h: 1300"]
  expect row.adjustments.map(line => Int(line.amount)) == [-400, 1000]
}

test "ids set the order of pairing within a date" {
  (first, second, third, gain, steps, value) = each(
    ("A", "B", "C", -100, 100, 8807),
    ("C", "B", "A", -400, 100, 8823),
    ("A", "C", "B", -500, 200, 8816),
  )

  sales: List<(Text, Int, Int)> = [(first, 9000, 0), (second, 8900, 100), (third, 8500, 200)]
  history = hours_history(0, sales, days_apart: 0)
  found = history.estimate([:number(100)], april_first, Options { min_pairs: 1 })
  rate = found.comparables[1].adjustments[0].rate else panic("it has a rate")
  expect (rate.gain, rate.steps, found.value) == (gain, steps, value)
  expect found.left_out_by_id() == 0
}

test "a case with a difference that has no rate is set aside, and the feature is named" {
  found = estimate(exact_sales() + [sale("odd", 9, 8600, 1000, "canopy")])
  expect found.set_aside.map(each => (each.case.id, each.obstacle))
    == [("a", :too_far), ("g", :too_far), ("odd", :no_rate("cab"))]
}

test "a refusal names the first feature that has no rate, for each case" {
  past = [sale("cab", 1, 900, 1200, "open"), sale("both", 2, 900, 0, "canopy")]
  history = History.new(machine_features(), past)
  _ = history.estimate(machine(1200, "closed"), day(30)) catch Declined(why) {
    expect why.set_aside.map(each => (each.case.id, each.obstacle))
      == [("cab", :no_rate("cab")), ("both", :no_rate("hours"))]
    expect "{why}" == """
      too few close cases: 0 of the 3 needed (0 too far, 2 with a difference that has no rate)
        needs a rate for hours (1 case)
        needs a rate for cab: canopy to closed (1 case)
        needs a rate for cab: open to closed (1 case)
      """
    return
  }

  panic("it should decline")
}

test "closer cases weigh more" {
  found = estimate(exact_sales() + [sale("twin", 9, 9100, 1200, "closed")], options: Options {
    max_cases: 3,
  })

  // The mean value is 8,700, so a weight halves at 435.
  expect ids(found.comparables) == ["twin", "d", "f"]
  expect found.weights == [100, 53, 43]

  // (100 * 9,100 + 96 * 8,600) / 196 is 8,855.1.
  expect (found.low, found.value, found.high) == (8600, 8855, 9100)
}

test "a case dated that day is used, and one dated the next day isn't" {
  past = exact_sales() + [sale("twin", 9, 9100, 1200, "closed")]
  expect ids(estimate(past, on: 9).comparables).has("twin")
  expect estimate(past, on: 8) == estimate(exact_sales(), on: 8)
}

test "a later case doesn't supply the pair that a rate lacks" {
  expect estimate(exact_sales(), on: 7).value == 8600
  expect estimate(exact_sales(), on: 6) fails Declined { close: 0, .. }
}

test "it declines with one close case too few, and says why" {
  expect ids(
    estimate(exact_sales(), options: Options { min_cases: 6, max_cases: 7 }).comparables
  ).size == 6

  var said = ""
  _ = estimate(exact_sales(), options: Options { min_cases: 7, max_cases: 7 }) catch e {
    said = "{e}"
  }

  expect said
    == "too few close cases: 6 of the 7 needed (2 too far, 0 with a difference that has no rate)"
}

test "it declines with no cases, and for a subject that's far from all of them" {
  expect estimate([]) fails Declined { close: 0, needed: 3, .. }

  history = History.new(machine_features(), exact_sales())
  expect history.estimate(machine(9000, "open"), day(30)) fails Declined { close: 0, .. }
  expect history.estimate(machine(1000, "canopy"), day(30)) fails Declined { close: 0, .. }
}

test "the subject's facts have to fit the features" {
  history = History.new(machine_features(), exact_sales())
  expect history.estimate([:number(1200)], day(30)) fails :subject_facts
  expect history.estimate([:category("open"), :number(1200)], day(30)) fails :subject_facts
}

test "the smallest and the largest values can be estimated" {
  value = each(0, 1_000_000_000_000_000_000)
  expect estimate(
    List.filled_by(20, at => sale("{at}", 1, value, 1200, "closed")),
    options: Options { max_cases: 20 },
  ).value == value
}
