import comparables { Backtest, Case, Declined, Figures, History, Options, Trial }
import random
import ./samples { day, exact_sales, machine_features, sale }
import ./worlds { market }

fn backtest(past: [Case], on: Int = 30, options: Options = Options {}) -> Backtest {
  History.new(machine_features(), past).backtest(day(on), options)
}

test "each case is estimated from those known on its own date" {
  trials = backtest(exact_sales() + [sale("i", 9, 8900, 1200, "closed")]).trials
  expect trials.map(trial => trial.case.id) == ["a", "b", "c", "d", "e", "f", "g", "h", "i"]
  expect trials[..7].all(trial => trial.outcome is :declined and trial.miss() is none)
  expect trials[8].outcome == :estimated(Figures { value: 8600, low: 8600, high: 8600 })
  expect trials[8].miss() == -300
}

test "cases on the same day are estimated from each other" {
  past = [sale("a", 1, 900, 0, "open"), sale("b", 1, 700, 0, "open")]
  expect backtest(past, options: Options { min_cases: 1 }).trials.map(trial => trial.miss())
    == [-200, 200]
}

test "a case can't supply the pair that its own adjustments need" {
  past = [sale("a", 1, 9000, 0, "open"), sale("b", 1, 9500, 0, "closed")]
  expect backtest(past, options: Options { min_cases: 1, min_pairs: 1 }).estimated() == 0
}

test "cases after the backtest's date aren't tried" {
  expect backtest(exact_sales(), on: 3).trials.size == 3
}

test "the summary counts the estimates, and sizes their misses" {
  // Each is estimated as the mean of the two before it, or of the first alone.
  values = [1000, 1200, 1000, 1600, 1340]
  past = List.filled_by(5, at => sale("{at}", at, values[at], 0, "open"))
  found = backtest(past, options: Options { min_cases: 1, max_cases: 2 })
  expect found.trials.filter_map(trial => trial.miss()) == [-200, 100, -500, -40]
  expect (found.miss_within(1), found.miss_within(50), found.miss_within(51)) == (40, 100, 200)
  expect "{found}" == """
    Left out 5 cases in turn: 4 estimated, 1 declined.
    The range held the known value for 2 of the 4.
    Half were within 100, 90% within 500, and all within 500.
    """
}

test "the largest misses are exact" {
  most = 1_000_000_000_000_000_000
  past = [sale("a", 1, 0, 0, "open"), sale("b", 1, most, 0, "open")]
  found = backtest(past, options: Options { min_cases: 1 })
  expect found.trials.filter_map(trial => trial.miss()) == [most, -most]
  expect found.miss_within(100) == most and found.in_range() == 0
}

test "a backtest with no estimates reports no misses" {
  expect backtest([]).miss_within(50) is none
  expect "{backtest(exact_sales(), on: 1)}" == "Left out 1 case in turn: 0 estimated, 1 declined."
}

// Checks that each of these trials is what its case gets from a history that never had it.
fn expect_estimates_without(history: History, trials: [Trial], options: Options) {
  for trial in trials {
    Trial { case, outcome } = trial
    others = history.cases.filter(other => other.id != case.id).map(other => other.value)
    rest = History.new(history.features, others)
    found = rest.estimate(case.facts, case.date, options) catch Declined(_) {
      expect outcome == :declined
      continue
    }

    expect outcome == :estimated(Figures { value: found.value, low: found.low, high: found.high })
  }
}

fn every_seventh(trials: [Trial]) -> List<Trial> { trials.chunks(7).map(chunk => chunk[0]) }

test "a trial is an estimate without its case, in a market with several numbers" {
  var rng = random.new(1)
  history = market(edit rng, 400)
  trials = every_seventh(history.backtest(day(400)).trials[100..400])
  expect trials.all(trial => trial.outcome is :estimated(_))
  expect_estimates_without(history, trials, Options {})
}

test "a trial is an estimate without its case, for common sellers and for rare ones" {
  set_time_limit(120s)
  days = each(1, 20)

  // Each rare seller has four of the 400 sales, which is as many as it can have and still be rare.
  var rng = random.new(1), past = List<Case>()
  for at in 0..400 {
    seller = if at < 300 { "common {at % 2}" } else { "rare {at / 4}" }
    past.push(sale("{at}", rng.below(days), rng.between(9000, 9500), 50 * rng.below(6), seller))
  }

  options = Options { max_cases: 400, min_pairs: 2 }
  history = History.new(machine_features(), past)
  expect_estimates_without(
    history,
    every_seventh(history.backtest(day(30), options).trials),
    options,
  )
}
