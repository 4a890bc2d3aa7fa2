// Estimates a value from a few similar past cases, adjusting each for its differences at rates
// learned from pairs that differ in little else.

pub module

// This covers every module that this one imports.
must not panic

import time { Date }
import ./method/adjusting { Adjuster }
import ./method/backtesting
import ./method/cases
import ./method/declining
import ./method/differences
import ./method/editions { InForce }
import ./method/estimating
import ./method/guides {
  are_oldest_first, are_valid_guides, by_date, check_guides, published_stay_in_order,
}
import ./method/pairs
import ./method/pricing { Prices }
import ./method/ranking { is_adjusted }
import ./method/rates
import ./method/rounding
import ./method/weighing

// What goes in.
pub type Feature = cases.Feature
pub type Kind = cases.Kind
pub type Fact = cases.Fact
pub type Case = cases.Case
pub type Guide = guides.Guide
pub type Gain = guides.Gain
pub type Scope = guides.Scope
pub type Options = estimating.Options

// What comes out.
pub type Estimate = estimating.Estimate
pub type Comparable = ranking.Comparable
pub type Adjustment = pricing.Adjustment
pub type Rate = rates.Rate
pub type Change = differences.Change
pub type Pair = pairs.Pair
pub type SetAside = estimating.SetAside
pub type Obstacle = pricing.Obstacle

// What a backtest gives.
pub type Backtest = backtesting.Backtest
pub type Trial = backtesting.Trial
pub type Outcome = backtesting.Outcome
pub type Figures = backtesting.Figures

// The failures.
pub type Declined = declining.Declined
pub type MissingRate = declining.MissingRate
pub type Invalid = cases.Invalid
pub type Flaw = guides.Flaw

// The ranges of their numbers.
pub type Value = cases.Value
pub type AdjustedValue = adjusting.AdjustedValue
pub type Number = cases.Number
pub type Tolerance = cases.Tolerance
pub type Count = rates.Count
pub type Percent = adjusting.Percent
pub type Steps = pairs.Steps
pub type GuideSteps = guides.GuideSteps
pub type BasisPoints = guides.BasisPoints
pub type RoundingStep = rounding.RoundingStep
pub type Weight = weighing.Weight

// The past cases, in order of date and then of id, and the guides, in order of date and then of
// what they price. So the order that they came in has no effect.
pub type History {
  pub readonly features: List<Feature>,
  pub readonly cases: List<Frozen<Case>>,
  pub readonly guides: List<Frozen<Guide>>,
}
  claim every case in @cases { cases.fits(@features, case.facts) }
  claim cases.is_oldest_first(@cases)
  claim @features.all_distinct(feature => feature.name)
  claim @cases.all_distinct(case => case.id)
  claim are_oldest_first(@guides)

pub fn History.new(features: [Feature], past: [Case], guides: [Guide] = []) -> History
    fails Invalid {
  claim succeeds == (cases.are_valid(features, past) and are_valid_guides(features, guides))

  // No case or guide is lost, changed or made up.
  claim if succeeds {
    result.features == features and is_permutation(result.cases, past.map(case => Frozen.of(case)))
  }

  claim if succeeds {
    is_permutation(result.guides, guides.map(guide => Frozen.of(guide)))
  }

  cases.check(features, past)
  check_guides(features, guides)
  History { features, cases: cases.oldest_first(past), guides: by_date(guides) }
}

// Estimates the value on a date of something with these facts. Cases and guides dated that day are
// used, and later ones aren't.
pub fn History.estimate(self, subject: [Fact], on: Date, options: Options = Options {}) -> Estimate
    fails Declined | Invalid {
  spec dated = @cases.filter(case => case.date <= on)
  spec published = @guides.filter(guide => guide.date <= on)

  claim (fails Invalid) == not cases.fits(@features, subject)
  claim if succeeds {
    every used in result.comparables { @cases.has(used.case) and used.case.date <= on }
  }

  claim if succeeds {
    options.min_cases <= result.comparables.size <= options.max_cases
  }

  claim if succeeds { result.rounding_step == options.rounding_step }

  // Each case that's known on the date is in just one of the three lists, and no other case is.
  claim if succeeds { is_permutation(result.considered(), dated) }

  // Each difference has its line, and each line's rate rests on pairs of known cases.
  claim if succeeds {
    every each in result.close() {
      each.lists_differences(@features, subject) and every line in each.adjustments {
        if line.rate is some(rate) { rate.rests_on(@features, dated, options.min_pairs) }
      }
    }
  }

  // No adjustment is for a wider difference than its rate's pairs span.
  claim if succeeds {
    every each in result.close() { each.is_within_evidence(@features) }
  }

  // A line only cites the guide that's in force on the date, and never a later one. It's never left
  // unpriced if there's a guide for it, however narrow.
  claim if succeeds {
    every each in result.close() { each.cites_latest_of(published) }
  }

  // An exact match is never passed over for a case that differs from the subject.
  claim if succeeds {
    every case in dated {
      if case.facts == subject { result.uses(case) or result.uses_only_matches(subject) }
    }
  }

  // At the rates that the known cases give, and then the guides in force, it takes the closest, or
  // declines if too few are close.
  claim if cases.fits(@features, subject) {
    if rates.learn(@features, dated, subject, options.min_pairs) returns learned
        and InForce.of(published) returns in_force
        and Prices.of(learned, in_force) returns prices {
      adjuster = Adjuster.new(@features, subject, prices, options.max_adjustment_percent)
      close_count = dated.count(case => adjuster.is_close(case))
      (every rate in learned { rate.rests_on(@features, dated, options.min_pairs) })
        and in_force.has_latest_of(published)
        and (fails Declined) == (close_count < options.min_cases)
        and (if fails Declined(why) {
          why.close == close_count and estimating.lists_the_rest(why.set_aside, adjuster, dated)
        })
        and if succeeds {
          result.comparables.size == min(close_count, options.max_cases)
            and estimating.lists_the_rest(result.set_aside, adjuster, dated)
            and every each in result.close() { is_adjusted(each, adjuster) }
        }
    }
  }

  if not cases.fits(@features, subject) { fail Invalid.subject_facts }

  known = @known_on(on)
  learned = rates.learn(@features, known, subject, options.min_pairs)
  guides = InForce.of(@guides.filter(guide => guide.date <= on))
  prices = Prices.of(learned, guides)
  adjuster = Adjuster.new(@features, subject, prices, options.max_adjustment_percent)
  proof published_stay_in_order(@guides, on)
  proof ranking.lines_have_their_evidence(adjuster, dated, published, options.min_pairs)
  estimating.estimate(adjuster, known, options) catch why {
    fail declining.refusal(why, adjuster, known)
  }
}

// Estimates each case that's known on a date from the others, as of the case's own date, to show
// how far the method can be trusted.
pub fn History.backtest(self, on: Date, options: Options = Options {}) -> Backtest {
  claim result.trials.map(trial => trial.case) == @cases.filter(case => case.date <= on)
  claim every trial in result.trials {
    backtesting.comes_from(
      trial,
      @features,
      cases.known_without(@cases, trial.case),
      @guides,
      options,
    )
  }

  known = @known_on(on)
  prove every case in known {
    identical(cases.known_without(known, case), cases.known_without(@cases, case))
  } by {
    backtesting.known_without_ignores_later(@cases, case, on)
  }

  backtesting.run(@features, known, @guides, options)
}

fn History.known_on(self, date: Date) -> List<Frozen<Case>> {
  @cases.filter(case => case.date <= date)
}
