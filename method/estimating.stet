// Chooses the closest cases and makes the estimate, or declines to.
import ./adjusting { Adjusted, Adjuster, Percent }
import ./cases { Case, Fact, Value, all_fit }
import ./pricing { Obstacle }
import ./ranking {
  Comparable, closeness, is_adjusted, is_as_close, is_closest_first, is_common_value, wins_a_tie,
}
import ./rates { Count }
import ./report
import ./rounding { RoundingStep, round_within }
import ./weighing { Weight }

pub data Options {
  // With fewer close cases than this, there's no estimate.
  min_cases: Count = 3,
  // No more than this many of the closest are used.
  max_cases: Count = 5,
  // A case is close if its total adjustment is at most this much of its own value.
  max_adjustment_percent: Percent = 25,
  // With fewer pairs than this, no rate is learned for a difference.
  min_pairs: Count = 3,
  // The estimate is rounded to a multiple of this, without leaving its range.
  rounding_step: RoundingStep = 1,
} where min_cases <= max_cases

pub type Estimate {
  // The figure to quote: `unrounded`, to the nearest multiple of the step that's inside the range.
  // If there's no such multiple, it's just `unrounded`.
  pub readonly value: Int,
  pub readonly rounding_step: RoundingStep,
  // The weighted mean of the comparables' adjusted values.
  pub readonly unrounded: Int,
  // The lowest and the highest of those values.
  pub readonly low: Int,
  pub readonly high: Int,
  // The middle one of the close cases' own values, which their ranking totals are worked out on.
  pub readonly common_value: Value,
  // The cases that were used, closest first, and the weight of each.
  pub readonly comparables: List<Comparable>,
  pub readonly weights: List<Weight>,
  // The other close cases, closest first.
  pub readonly runners_up: List<Comparable>,
  pub readonly set_aside: List<SetAside>,
}
  claim 0 <= @low <= @value <= @high
  claim @low <= @unrounded <= @high
  claim every each in @comparables { @low <= each.adjusted_value <= @high }
  claim any each in @comparables { each.adjusted_value == @low }
  claim any each in @comparables { each.adjusted_value == @high }
  claim is_common_value(@common_value, @close().map(each => each.case))
  claim every each in @close() { each.is_ranked_on(@common_value) }
  claim is_closest_first(@close())
  claim every used in @comparables {
    every other in @runners_up { is_as_close(used, other) }
  }

  // Of two close cases with the same facts, price never decides which is chosen.
  claim every used in @comparables {
    every other in @runners_up {
      if used.case.facts == other.case.facts { wins_a_tie(used.case, other.case) }
    }
  }

  claim weighing.are_weights_of(@weights, @comparables)
  claim weighing.is_mean_of(@unrounded, @comparables, @weights)
  claim rounding.is_rounded(@value, @unrounded, @rounding_step, @low, @high)

  // Rounding never moves an estimate by a whole step, so a step of 1 rounds nothing.
  claim (@value - @unrounded).abs() < @rounding_step

// The close cases, whether or not they were used.
pub spec fn Estimate.close(self) -> [Comparable] { @comparables + @runners_up }

// The cases in all three lists.
pub spec fn Estimate.considered(self) -> [Frozen<Case>] {
  @close().map(each => each.case) + @set_aside.map(each => each.case)
}

pub spec fn Estimate.uses(self, case: Frozen<Case>) -> Bool {
  any used in @comparables { used.case == case }
}

pub spec fn Estimate.uses_only_matches(self, subject: [Fact]) -> Bool {
  every used in @comparables { used.case.facts == subject }
}

// How many runners-up tie with the last case that was used in everything but their ids.
pub fn Estimate.left_out_by_id(self) -> Size {
  last = closeness(@comparables.last() else never)
  @runners_up.count(other => closeness(other) == last)
}

Estimate is Shown {
  fn text(self) -> Text { report.describe_estimate(self) }
}

pub data SetAside { case: Frozen<Case>, obstacle: Obstacle }

// There were too few close cases. This is all that a backtest needs, so it's spared the search for
// missing rates that a `Declined` takes.
pub data TooFewClose { close: Size, needed: Count, set_aside: List<SetAside> }

// Estimates from all of these cases, at the adjuster's prices.
pub fn estimate(adjuster: Adjuster, past: [Frozen<Case>], options: Options) -> Estimate
    fails TooFewClose {
  proved require all_fit(adjuster.features, past)

  spec subject = adjuster.subject
  spec close_count = past.count(case => adjuster.is_close(case))

  claim fails == (close_count < options.min_cases)
  claim if succeeds {
    result.comparables.size == min(close_count, options.max_cases)
  }

  claim if succeeds { result.rounding_step == options.rounding_step }

  // Only close cases are used, and only from those that were given.
  claim if succeeds {
    every used in result.comparables { past.has(used.case) and adjuster.is_close(used.case) }
  }

  claim if succeeds {
    every case in past {
      if case.facts == subject { result.uses(case) or result.uses_only_matches(subject) }
    }
  }

  // Each case is in just one of the three lists, and it's the right one.
  claim if succeeds { is_permutation(result.considered(), past) }
  claim if succeeds {
    every each in result.close() { is_adjusted(each, adjuster) }
  }

  claim if succeeds { lists_the_rest(result.set_aside, adjuster, past) }

  claim if fails why {
    why.close == close_count
      and why.needed == options.min_cases
      and lists_the_rest(why.set_aside, adjuster, past)
  }

  (adjusted, set_aside) = screen(adjuster, past)
  if adjusted.size < options.min_cases {
    fail TooFewClose { close: adjusted.size, needed: options.min_cases, set_aside }
  }

  common_value = ranking.common_value_of(adjusted)
  var close = ranking.rank(adjusted, common_value)
  spec sorted = close
  prove is_common_value(common_value, sorted.map(each => each.case))
  prove every each in sorted { is_adjusted(each, adjuster) }
  prove every case in past {
    not adjuster.is_close(case) or any each in sorted { each.case == case }
  }

  prove every each in sorted { (each.case.facts == subject) == each.adjustments.is_empty() } by {
    adjusting.only_a_match_has_no_lines(each.adjusted(), adjuster.features, subject)
  }

  runners_up = close.split_off(min(options.max_cases, close.size))
  prove identical(close + runners_up, sorted)
  prove every used in close {
    every other in runners_up { is_as_close(used, other) }
  }

  prove every used in close {
    every other in runners_up {
      if used.case.facts == other.case.facts { wins_a_tie(used.case, other.case) }
    }
  } by {
    adjusting.the_same_facts_leave_the_same_gap(adjuster, used.case, other.case)
  }

  prove every case in past {
    if case.facts == subject {
      any each in sorted { each.case == case and each.adjustments.is_empty() }
    }
  } by {
    adjusting.a_match_needs_nothing(adjuster, case)
  }

  weights = weighing.weights(close)
  values = close.map(each => Int(each.adjusted_value))
  low = values.min() else never
  high = values.max() else never
  unrounded = weighing.weighted_mean(close, weights)
  Estimate {
    value: round_within(unrounded, options.rounding_step, low, high).value,
    rounding_step: options.rounding_step,
    unrounded,
    low,
    high,
    common_value,
    comparables: close,
    weights,
    runners_up,
    set_aside,
  }
}

// Splits the cases into those that are close, with their adjustments, and the rest.
fn screen(adjuster: Adjuster, past: [Frozen<Case>]) -> (List<Adjusted>, List<SetAside>) {
  proved require all_fit(adjuster.features, past)

  claim result.0.map(each => each.case) == past.filter(case => adjuster.is_close(case))
  claim every each in result.0 { each.is_sound() and adjuster.gives(each) }
  claim lists_the_rest(result.1, adjuster, past)

  var close = List<Adjusted>(), set_aside = List<SetAside>()
  for case in past {
    adjusted = adjuster.adjust(case) catch obstacle {
      set_aside.push(SetAside { case, obstacle })
      continue
    }

    close.push(adjusted)
  }

  (close, set_aside)
}

// Whether these are just the cases that aren't close, each with a true reason.
pub spec fn lists_the_rest(
  set_aside: [SetAside],
  adjuster: Adjuster,
  past: [Frozen<Case>],
) -> Bool {
  set_aside.map(each => each.case) == past.filter(case => not adjuster.is_close(case))
    and every each in set_aside { adjuster.is_true_of(each.obstacle, each.case) }
}
