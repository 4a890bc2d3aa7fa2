// Says which cases are close, and what a close case's table has to hold.
part of adjusting

// Whether each of a case's differences has a price or needs none, and their total is within the
// limit.
pub spec fn Adjuster.is_close(self, case: Frozen<Case>) -> Bool {
  (every at in 0..@features.size { @worth_at(case, at) is not none })
    and 100 * @total_needed(case) <= @max_percent * case.known_value
}

// Whether a case is close, and its table has its differences from the subject at these prices.
pub spec fn Adjuster.gives(self, each: Adjusted) -> Bool {
  @is_close(each.case)
    and each.total_adjustment == @total_needed(each.case)
    and each.unpriced_gap == @gap_left(each.case)
    and each.lists_differences(@features, @subject)
    and each.uses_only(@prices)
    and each.terms() == @terms_up_to(@features.size, each.case.facts)
}

// Whether an obstacle is a real reason for setting this case aside.
pub spec fn Adjuster.is_true_of(self, obstacle: Obstacle, case: Frozen<Case>) -> Bool {
  match obstacle {
    :no_rate(name) => any at, feature in @features {
      feature.name == name and @worth_at(case, at) is none and not @has_any_rate_at(case, at)
    }
    :beyond_span(name) => any at, feature in @features {
      feature.name == name and @worth_at(case, at) is none and @has_any_rate_at(case, at)
    }
    :too_far => 100 * @total_needed(case) > @max_percent * case.known_value
  }
}

spec fn Adjuster.total_needed(self, case: Frozen<Case>) -> Int {
  claim every at in 0..@features.size { (@worth_at(case, at) else 0).abs() <= result }

  range_list(0, @features.size).sum(at => (@worth_at(case, at) else 0).abs())
}

spec fn Adjuster.worth_at(self, case: Frozen<Case>, at: Int) -> Int? {
  from = try case.facts.get(at)
  to = try @subject.get(at)
  if from == to {
    0
  } else {
    @prices.worth(try @features.get(at), from, to, case.known_value)
  }
}

spec fn Adjuster.has_any_rate_at(self, case: Frozen<Case>, at: Int) -> Bool {
  (@features.get(at), case.facts.get(at), @subject.get(at)) is (some(feature), some(from), some(to))
    and @prices.has_any_rate(feature, from, to)
}

// A case's unpriced gap: its differences that are within the tolerance and have no price.
spec fn Adjuster.gap_left(self, case: Frozen<Case>) -> Int {
  range_list(0, @features.size).sum(at => @gap_at(case, at))
}

spec fn Adjuster.gap_at(self, case: Frozen<Case>, at: Int) -> Int {
  (some(feature), some(from), some(to)) =
    (@features.get(at), case.facts.get(at), @subject.get(at)) else return 0
  is_unpriced =
    feature.are_alike(from, to) and @prices.price_of(feature, from, to, case.known_value) is none
  if is_unpriced { feature.percent_apart(from, to) } else { 0 }
}

// The terms of the lines for the features before `end`, in any close case that has these facts.
spec fn Adjuster.terms_up_to(self, end: Int, facts: [Fact]) -> [Terms] {
  if end <= 0 { return [] }
  earlier = @terms_up_to(end - 1, facts)
  (some(feature), some(from), some(to)) =
    (@features.get(end - 1), facts.get(end - 1), @subject.get(end - 1)) else return earlier
  if from == to { earlier } else { earlier + [@prices.terms_for(feature, from, to)] }
}

// Whether a table agrees with itself, as a `Comparable` has to.
pub spec fn Adjusted.is_sound(self) -> Bool {
  @case.known_value + @adjustments.sum(line => line.amount) == @adjusted_value
    and @total_adjustment == @adjustments.sum(line => line.amount.abs())
    and (every line in @adjustments { line.is_priced_as_listed(@case.known_value) })
    and (every line in @adjustments { line.from != line.to })
    and (@unpriced_gap == 0) == every line in @adjustments { line.is_priced() }
}

internal spec fn Adjusted.terms(self) -> [Terms] { @adjustments.map(line => line.terms()) }

// Whether there's a line for each difference from the subject, and no more lines than that.
pub spec fn Adjusted.lists_differences(self, features: [Feature], subject: [Fact]) -> Bool {
  @case.facts.size == features.size
    and subject.size == features.size
    and (every at, feature in features {
      lists(@adjustments, feature, @case.facts[at], subject[at])
    })
    and @adjustments.size
      == range_list(0, features.size).count(at => @case.facts.get(at) != subject.get(at))
}

// Whether a difference has a line, which has a price unless the two facts are alike.
spec fn lists(lines: [Adjustment], feature: Feature, from: Fact, to: Fact) -> Bool {
  from == to or any line in lines {
    line.feature == feature.name
      and line.from == from
      and line.to == to
      and (line.is_priced() or feature.are_alike(from, to))
  }
}

internal spec fn Adjusted.uses_only(self, prices: Prices) -> Bool {
  every line in @adjustments { line.comes_from(prices) }
}

pub proof fn a_match_needs_nothing(adjuster: Adjuster, case: Frozen<Case>) {
  require case.facts == adjuster.subject
  claim adjuster.total_needed(case) == 0 and adjuster.gap_left(case) == 0
  claim adjuster.is_close(case)
}

pub proof fn the_same_facts_leave_the_same_gap(
  adjuster: Adjuster,
  a: Frozen<Case>,
  b: Frozen<Case>,
) {
  require a.facts == b.facts
  claim adjuster.gap_left(a) == adjuster.gap_left(b)
}

pub proof fn only_a_match_has_no_lines(each: Adjusted, features: [Feature], subject: [Fact]) {
  require each.lists_differences(features, subject)
  claim (each.case.facts == subject) == each.adjustments.is_empty()
}
