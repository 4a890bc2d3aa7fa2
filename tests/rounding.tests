// An estimate is quoted as a multiple of the rounding step.
import comparables { Case, Declined, Estimate, Figures, History, Options, RoundingStep }
import ./samples {
  april_first, blue_book, dealer, hours_history, machine, machine_features, march, refusal,
  short_history, short_sales,
}
import ./worlds { largest, most_steps }

fn short_estimate(rounding_step: RoundingStep, cab: Str = "closed") -> Estimate {
  history = short_history([blue_book, dealer])
  history.estimate(machine(1200, cab), april_first, Options { rounding_step })
}

// These sales all match the subject, so the unrounded figure is their plain mean.
fn estimate_from(values: [Int], rounding_step: RoundingStep) -> Estimate {
  history = hours_history(0, List.filled_by(values.size, at => ("{at}", values[at], 10)))
  history.estimate([:number(10)], april_first, Options { rounding_step })
}

test "the estimate is the nearest multiple of the step, and its range isn't rounded" {
  (step, expected) =
    each((100, 9800), (25, 9775), (250, 9750), (1000, 10_000), (3257, 9771), (1, 9773))
  found = short_estimate(step)
  expect (found.value, found.unrounded, found.low, found.high) == (expected, 9773, 9040, 10_150)
}

test "it's the whole-unit figure that's rounded, and halves go up" {
  (middle, unrounded, expected) = each((8949, 8650, 8700), (8947, 8649, 8600), (8500, 8500, 8500))
  found = estimate_from([8000, middle, 9000], 100)
  expect (found.unrounded, found.value) == (unrounded, expected)
}

test "an odd step has no halves" {
  expect estimate_from([0, 11, 25], 25).value == 0
  expect estimate_from([0, 14, 25], 25).value == 25
}

test "the largest values and the largest step are exact" {
  found = estimate_from([largest / 2, largest, largest], most_steps)
  expect (found.unrounded, found.value) == (833_333_333_333_333_333, 833_000_000_000_000_000)
}

test "if the nearest multiple is outside the range, it's the nearest one inside" {
  expect estimate_from([8000, 8020, 9000], 1000).value == 8000
  expect estimate_from([8001, 8019, 9000], 1000).value == 9000
  expect estimate_from([8000, 8980, 9000], 1000).value == 9000
  expect estimate_from([8000, 8981, 8999], 1000).value == 8000
}

test "if no multiple is inside the range, the estimate stays unrounded" {
  expect estimate_from([8649, 8649, 8649], 100).value == 8649
  expect estimate_from([8001, 8200, 8999], 1000).value == 8400
  expect short_estimate(each(3000, most_steps)).value == 9773
}

test "the step has no effect on a refusal" {
  unrounded = refusal(short_history([blue_book, dealer]), machine(1200, "canopy"))
  found = short_estimate(100, "canopy") catch Declined(why) {
    expect why == unrounded
    return
  }

  panic("it should decline, and gave {found.value}")
}

test "a backtest's misses are those of the round figures" {
  past = short_sales()
    + [Case { id: "D", date: march(4), known_value: 9900, facts: machine(1200, "closed") }]
  history = History.new(machine_features(), past, [blue_book, dealer])
  (rounding_step, value, miss) = each((100, 9800, -100), (1, 9773, -127))
  found = history.backtest(april_first, Options { rounding_step })
  expect found.trials.map(trial => trial.miss()) == [none, none, none, miss]
  expect found.trials[3].outcome == :estimated(Figures { value, low: 9040, high: 10_150 })
  expect found.miss_within(100) == -miss
}

fn second_line(found: Estimate) -> Text { "{found}".lines()[1] }

test "a step over 1 adds a line to the text, and leaves the table as it was" {
  (rounded, plain) = ("{short_estimate(100)}", "{short_estimate(1)}")
  expect rounded.lines()[..2]
    == ["Estimate: 9,800 (range 9,040 to 10,150)", "Rounded from 9,773 to the nearest 100"]
  expect plain.lines()[..2] == ["Estimate: 9,773 (range 9,040 to 10,150)", ""]
  expect rounded.lines()[2..] == plain.lines()[1..]
  expect second_line(short_estimate(1000)) == "Rounded from 9,773 to the nearest 1,000"
  expect second_line(short_estimate(2)) == "Rounded from 9,773 to the nearest 2"
}

test "that line is there even if rounding changed nothing" {
  expect second_line(estimate_from([8000, 8500, 9000], 100))
    == "Rounded from 8,500 to the nearest 100"
}

test "that line says when the range got in the way" {
  expect second_line(estimate_from([8010, 8010, 9000], 1000))
    == "Rounded from 8,340 to the nearest 1,000 inside the range"
  expect second_line(short_estimate(3000))
    == "Not rounded, since no multiple of 3,000 is inside the range"
}
