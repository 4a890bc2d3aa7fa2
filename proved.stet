// This file is only here for its proofs, which compare two calls. Users can't import it.
import time { Date }
import ./comparables {
  Case, Estimate, Fact, Figures, Guide, History, Options, Outcome, RoundingStep, Trial,
}
import ./method/backtesting { comes_from }
import ./method/cases { fits, known_without }

// Two histories that agree up to a date give the same estimate on that date, whatever
// either holds after it. So a later case can't get in through a rate either, and a later guide
// can't affect it.
pub proof fn later_cases_and_guides_change_nothing(
  a: History,
  b: History,
  subject: [Fact],
  on: Date,
  options: Options,
) {
  require identical(a.features, b.features)
  require identical(
    a.cases.filter(case => case.date <= on),
    b.cases.filter(case => case.date <= on),
  )
  require identical(
    a.guides.filter(guide => guide.date <= on),
    b.guides.filter(guide => guide.date <= on),
  )

  claim identical(attempt(a, subject, on, options), attempt(b, subject, on, options))
}

// The step has no effect on whether there's an estimate, or on anything in it but the quote.
pub proof fn the_step_only_changes_the_quote(
  history: History,
  subject: [Fact],
  on: Date,
  options: Options,
  rounding_step: RoundingStep,
) {
  claim match (
    attempt(history, subject, on, options),
    attempt(history, subject, on, Options { ..options, rounding_step }),
  ) {
    (some(a), some(b)) => identical(a.comparables, b.comparables)
      and identical(a.weights, b.weights)
      and identical(a.runners_up, b.runners_up)
      and identical(a.set_aside, b.set_aside)
      and (a.unrounded, a.low, a.high, a.common_value)
        == (b.unrounded, b.low, b.high, b.common_value)
    (none, none) => true
    else => false
  }
}

// A trial gives just what its case's facts would get, on its date, from a history that never had
// that case. So its own value has no part in it, and nor has a guide that came after it.
pub proof fn a_trial_is_an_estimate_without_its_case(
  history: History,
  rest: History,
  trial: Trial,
  on: Date,
  options: Options,
) {
  require identical(rest.features, history.features)
  require identical(rest.cases, history.cases.filter(case => case.id != trial.case.id))
  require identical(
    rest.guides.filter(guide => guide.date <= trial.case.date),
    history.guides.filter(guide => guide.date <= trial.case.date),
  )

  claim if history.backtest(on, options) returns backtest {
    if outcome(rest, trial.case.facts, trial.case.date, options) returns expected {
      if backtest.trials.has(trial) { trial.outcome == expected }
    }
  }

  filters_combine(history.cases, trial.case)
  trial_matches(rest, history.guides, trial, options)
}

proof fn trial_matches(rest: History, guides: [Frozen<Guide>], trial: Trial, options: Options) {
  require identical(
    rest.guides.filter(guide => guide.date <= trial.case.date),
    guides.filter(guide => guide.date <= trial.case.date),
  )

  spec known = rest.cases.filter(case => case.date <= trial.case.date)
  claim if outcome(rest, trial.case.facts, trial.case.date, options) returns expected {
    if fits(rest.features, trial.case.facts)
        and comes_from(trial, rest.features, known, guides, options) {
      trial.outcome == expected
    }
  }
}

proof fn filters_combine(past: [Frozen<Case>], left_out: Frozen<Case>) {
  claim identical(
    past.filter(case => case.id != left_out.id).filter(case => case.date <= left_out.date),
    known_without(past, left_out),
  )
}

fn outcome(history: History, subject: [Fact], on: Date, options: Options) -> Outcome {
  found = history.estimate(subject, on, options) catch _ { return :declined }
  :estimated(Figures { value: found.value, low: found.low, high: found.high })
}

fn attempt(history: History, subject: [Fact], on: Date, options: Options) -> Estimate? {
  history.estimate(subject, on, options) catch _ { none }
}
