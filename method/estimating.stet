// Chooses the closest cases and makes the estimate, or declines to.
import ./adjusting { Adjusted, Adjuster, Percent }
import ./cases { Case, Fact, Value, all_fit }
import ./pricing { Obstacle }
import ./ranking {
  Comparable, counts_every_line, is_adjusted, is_as_close, is_closest_first, is_common_value,
  ties_but_for_id, wins_a_tie,
}
import ./rates { Count }
import ./report
import ./rounding { RoundingStep, round_within }
import ./weighing { Weight }

part proofs/estimating

pub data Options {
  // With fewer close cases than this, there's no estimate.
  min_cases: Count = 3,
  // No more than this many of the closest are used.
  max_cases: Count = 5,
  // A case is close if its total adjustment is at most this much of its own value.
  max_adjustment_percent: Percent = 25,
  // With fewer pairs than this, no rate is learned for a difference.
  min_pairs: Count = 3,
  // The estimate is rounded to a multiple of this, without leaving its range.
  rounding_step: RoundingStep = 1,
} where min_cases <= max_cases

pub type Estimate {
  // The figure to quote: `unrounded`, to the nearest multiple of the step that's inside the range.
  // If there's no such multiple, it's just `unrounded`.
  pub readonly value: Int,
  pub readonly rounding_step: RoundingStep,
  // The weighted mean of the comparables' adjusted values.
  pub readonly unrounded: Int,
  // The lowest and the highest of those values.
  pub readonly low: Int,
  pub readonly high: Int,
  // The middle one of the close cases' own values, which their ranking totals are worked out on.
  pub readonly common_value: Value,
  // The cases that were used, closest first, and the weight of each.
  pub readonly comparables: List<Comparable>,
  pub readonly weights: List<Weight>,
  // The other close cases, closest first.
  pub readonly runners_up: List<Comparable>,
  pub readonly set_aside: List<SetAside>,
}
  claim 0 <= @low <= @value <= @high
  claim @low <= @unrounded <= @high
  claim every each in @comparables { @low <= each.adjusted_value <= @high }
  claim any each in @comparables { each.adjusted_value == @low }
  claim any each in @comparables { each.adjusted_value == @high }
  claim is_common_value(@common_value, @close().map(each => each.case))
  claim every each in @close() { each.is_ranked_on(@common_value) }
  claim is_closest_first(@close())

  // Of two close cases with the same facts, price never decides which is chosen.
  claim every used in @comparables {
    every other in @runners_up {
      if used.case.facts == other.case.facts { wins_a_tie(used.case, other.case) }
    }
  }

  claim weighing.are_weights_of(@weights, @comparables)
  claim weighing.is_mean_of(@unrounded, @comparables, @weights)
  claim rounding.is_rounded(@value, @unrounded, @rounding_step, @low, @high)

  // Rounding never moves an estimate by a whole step, so a step of 1 rounds nothing.
  claim (@value - @unrounded).abs() < @rounding_step

// How many runners-up tie with the last case that was used in everything but their ids.
pub fn Estimate.left_out_by_id(self) -> Size {
  last = @comparables.last() else never
  @runners_up.count(other => ties_but_for_id(other, last))
}

Estimate is Shown {
  fn text(self) -> Text { report.describe_estimate(self) }
}

pub data SetAside { case: Frozen<Case>, obstacle: Obstacle }

// There were too few close cases. This is all that a backtest needs, so it's spared the search for
// missing rates that a `Declined` takes.
pub data TooFewClose { close: Size, needed: Count, set_aside: List<SetAside> }

// Estimates from all of these cases, at the adjuster's prices.
pub fn estimate(adjuster: Adjuster, past: [Frozen<Case>], options: Options) -> Estimate
    fails TooFewClose {
  proved require all_fit(adjuster.features, past)

  spec subject = adjuster.subject
  spec close_count = past.count(case => adjuster.is_close(case))

  claim fails == (close_count < options.min_cases)
  claim if succeeds {
    result.comparables.size == min(close_count, options.max_cases)
  }

  claim if succeeds { result.rounding_step == options.rounding_step }

  // Only close cases are used, and only from those that were given.
  claim if succeeds {
    every used in result.comparables { past.has(used.case) and adjuster.is_close(used.case) }
  }

  claim if succeeds {
    every case in past {
      if case.facts == subject { result.uses(case) or result.uses_only_matches(subject) }
    }
  }

  // Each case is in just one of the three lists, and it's the right one.
  claim if succeeds { is_permutation(result.considered(), past) }
  claim if succeeds {
    every each in result.close() { is_adjusted(each, adjuster) }
  }

  claim if succeeds { lists_the_rest(result.set_aside, adjuster, past) }

  claim if fails why {
    why.close == close_count
      and why.needed == options.min_cases
      and lists_the_rest(why.set_aside, adjuster, past)
  }

  (adjusted, set_aside) = screen(adjuster, past)
  if adjusted.size < options.min_cases {
    fail TooFewClose { close: adjusted.size, needed: options.min_cases, set_aside }
  }

  common_value = ranking.common_value_of(adjusted)
  close = ranking.rank(adjusted, common_value)
  proof the_order_does_no_harm(
    adjuster,
    past,
    close,
    common_value,
    min(options.max_cases, close.size),
  )
  Estimate.from_ranked(close, common_value, set_aside, options)
}

// Uses the first of these cases, and keeps the others as runners-up.
fn Estimate.from_ranked(
  take close: List<Comparable>,
  common_value: Value,
  take set_aside: List<SetAside>,
  options: Options,
) -> Estimate {
  proved require not close.is_empty(), is_closest_first(close), ignores_price(close)
  proved require is_common_value(common_value, close.map(each => each.case))
  proved require every each in close { each.is_ranked_on(common_value) }

  claim identical(result.close(), old close) and identical(result.set_aside, old set_aside)
  claim identical(result.comparables, (old close)[..min(options.max_cases, (old close).size)])
  claim result.rounding_step == options.rounding_step

  var comparables = close
  runners_up = comparables.split_off(min(options.max_cases, comparables.size))
  weights = weighing.weights(comparables)
  values = comparables.map(each => Int(each.adjusted_value))
  low = values.min() else never
  high = values.max() else never
  unrounded = weighing.weighted_mean(comparables, weights)
  Estimate {
    value: round_within(unrounded, options.rounding_step, low, high).value,
    rounding_step: options.rounding_step,
    unrounded,
    low,
    high,
    common_value,
    comparables,
    weights,
    runners_up,
    set_aside,
  }
}

// Splits the cases into those that are close, with their adjustments, and the rest.
fn screen(adjuster: Adjuster, past: [Frozen<Case>]) -> (List<Adjusted>, List<SetAside>) {
  proved require all_fit(adjuster.features, past)

  claim result.0.map(each => each.case) == past.filter(case => adjuster.is_close(case))
  claim every each in result.0 { each.is_sound() and adjuster.gives(each) }
  claim lists_the_rest(result.1, adjuster, past)

  var close = List<Adjusted>(), set_aside = List<SetAside>()
  for case in past {
    adjusted = adjuster.adjust(case) catch obstacle {
      set_aside.push(SetAside { case, obstacle })
      continue
    }

    close.push(adjusted)
  }

  (close, set_aside)
}
