// Tests the method by leaving out each past case in turn.
import time { Date }
import ./adjusting { AdjustedValue, Adjuster, Percent }
import ./cases { Case, Fact, Feature, all_fit, is_oldest_first, known_without }
import ./editions { InForce }
import ./estimating { Options }
import ./guides { Guide, are_oldest_first }
import ./backtest_rates { Learner }
import ./pricing { Prices }
import ./rates { Rate }

part proofs/backtesting

// One case, and what the others said that it was worth on its date.
pub data Trial { case: Frozen<Case>, outcome: Outcome }
pub type Outcome = estimated(Figures) | declined
pub data Figures { value: AdjustedValue, low: AdjustedValue, high: AdjustedValue }

// The estimate less the known value, so it's positive if the estimate was too high. It's none if
// the method declined.
pub fn Trial.miss(self) -> Int? {
  :estimated(figures) = @outcome else return none
  figures.value - @case.known_value
}

pub fn Trial.is_in_range(self) -> Bool {
  @outcome is :estimated(figures) and figures.low <= @case.known_value <= figures.high
}

// A trial for each case, oldest first.
pub type Backtest { pub readonly trials: List<Trial> }

pub fn run(
  features: [Feature],
  past: [Frozen<Case>],
  guides: [Frozen<Guide>],
  options: Options,
) -> Backtest {
  proved require all_fit(features, past), is_oldest_first(past), past.all_distinct(case => case.id)
  proved require are_oldest_first(guides)

  claim result.trials.map(trial => trial.case) == past
  claim every trial in result.trials {
    comes_from(trial, features, known_without(past, trial.case), guides, options)
  }

  var trials = List<Trial>(), learner = Learner.new(features, past)
  var in_force = InForce.of([]), published = 0
  for at, case in past {
    invariant identical(learner.features, features) and identical(learner.past.cases, past)
    invariant trials.map(trial => trial.case) == past[..at]
    invariant 0 <= published <= guides.size
      and identical(editions.after(guides[..published]), some(in_force))
    invariant every guide in guides[..published] {
      every later in past[at..] { guide.date <= later.date }
    }

    // The learner's memory makes no difference to any trial so far.
    invariant every trial in trials {
      comes_from(trial, features, known_without(past, trial.case), guides, options)
    }

    end = past.partition_point(other => other.date <= case.date)
    proof others_are_known(past, at, end)
    others = past[..at] + past[at + 1..end]

    // The trials go forward in time, so each guide is only read once.
    due = guides.partition_point(guide => guide.date <= case.date)
    in_force.add_all(guides[published..due], proof_only(guides[..published]))
    published = due
    prove identical(guides[..due], guides.filter(guide => guide.date <= case.date))

    // The rates leave the case out too, or its own value would reach its estimate through them.
    learned = learner.learn_without(at, others, options.min_pairs)
    trials.push(Trial {
      case,
      outcome: outcome(features, others, learned, in_force, case.facts, options),
    })
  }

  Backtest { trials }
}

fn outcome(
  features: [Feature],
  others: [Frozen<Case>],
  learned: [Frozen<Rate>],
  guides: InForce,
  subject: [Fact],
  options: Options,
) -> Outcome {
  proved require all_fit(features, others), cases.fits(features, subject)

  prices = Prices.of(learned, guides)
  adjuster = Adjuster.new(features, subject, prices, options.max_adjustment_percent)
  found = estimating.estimate(adjuster, others, options) catch _ { return :declined }

  :estimated(Figures { value: found.value, low: found.low, high: found.high })
}

// How many cases got an estimate.
pub fn Backtest.estimated(self) -> Int { @trials.count(trial => trial.outcome is :estimated(_)) }

// How many of those had a known value inside the estimate's range.
pub fn Backtest.in_range(self) -> Int { @trials.count(trial => trial.is_in_range()) }

// The smallest miss, high or low, that at least this percentage of the estimates stayed within. So
// 50 gives the median, and 100 the worst. It's none if no case got an estimate.
pub fn Backtest.miss_within(self, percent: Percent) -> Int? {
  require percent >= 1

  misses = @trials.filter_map(trial => trial.miss().map(miss => miss.abs())).sorted()
  if misses.is_empty() { return none }
  misses[(misses.size * percent).ceil_div(100) - 1]
}

Backtest is Shown {
  fn text(self) -> Text {
    counts = "Left out {@trials.size.with_noun("case")} in turn: {@estimated()} estimated, "
      + "{@trials.size - @estimated()} declined."
    (some(median), some(most), some(worst)) =
      (@miss_within(50), @miss_within(90), @miss_within(100)) else return counts

    """
      {counts}
      The range held the known value for {@in_range()} of the {@estimated()}.
      Half were within {median.with_commas()}, 90% within {most.with_commas()}, and all within {worst.with_commas()}.
      """
  }
}
