// Adjusts one past case to the subject, and judges whether it's close.
import ./cases { Case, Fact, Feature, Value, largest }
import ./rates { Rate, reach_across }

// One line of the table: the case has `from`, the subject has `to`, and that's worth `amount`.
pub data Adjustment {
  feature: Text,
  from: Fact,
  to: Fact,
  amount: Int where -largest <= it <= largest,
  // It's none if the two numbers are alike and no rate was learned. The amount is then 0.
  rate: Frozen<Rate>?,
}

// A case's adjustments can at most double its value.
pub type AdjustedValue = Int where 0 <= it <= 2 * largest

// A past case, with an adjustment for each way in which it differs from the subject.
pub type Comparable {
  pub readonly case: Frozen<Case>,
  pub readonly adjustments: List<Adjustment>,
  pub readonly adjusted_value: AdjustedValue,
  // How far the case is from the subject. Opposite adjustments don't cancel here.
  pub readonly total_adjustment: Value,
  // The differences that have no rate, each as a whole percent of its tolerance, added up.
  pub readonly unpriced_gap: Int where it >= 0,
}
  claim @case.known_value + @adjustments.sum(line => line.amount) == @adjusted_value
  claim @total_adjustment == @adjustments.sum(line => line.amount.abs())
  claim every line in @adjustments { is_priced_as_listed(line) }
  claim (@unpriced_gap == 0) == every line in @adjustments { line.rate is not none }

// Why a case can't be used: it differs in this feature and nothing says what that's worth, it
// differs in this one by more than the rate's span, or it needs more adjustment than is allowed.
pub type Obstacle = no_rate(Text) | beyond_span(Text) | too_far

// Over 100, a case could be adjusted to less than nothing.
pub type Percent = Int where 0 <= it <= 100

pub fn adjust(
  features: [Feature],
  rates: [Frozen<Rate>],
  case: Frozen<Case>,
  subject: [Fact],
  max_percent: Percent,
) -> Comparable fails Obstacle {
  require case.facts.size == features.size, subject.size == features.size

  claim succeeds == is_close(features, rates, case, subject, max_percent)
  claim if succeeds {
    identical(result.case, case)
      and result.total_adjustment == total_needed(features, rates, case.facts, subject)
      and result.unpriced_gap == gap_left(features, rates, case.facts, subject)
  }

  claim if succeeds {
    result.lists_differences(features, subject) and result.uses_only(rates)
  }

  claim if fails obstacle {
    is_true_of(obstacle, features, rates, case, subject, max_percent)
  }

  var adjustments = List<Adjustment>(), net: i128 = 0, total: i128 = 0, unpriced_gap = 0
  for at, feature in features {
    invariant total == range_list(0, at)
      .sum(done => (worth_at(features, rates, case.facts, subject, done) else 0).abs())

    // Each difference so far has its line.
    invariant every done in 0..at {
      lists(adjustments, features[done], case.facts[done], subject[done])
    }

    // Nothing else has one.
    invariant adjustments.size
      == range_list(0, at).count(done => case.facts.get(done) != subject.get(done))

    if case.facts[at] == subject[at] { continue }
    line = adjustment(feature, rates, case.facts[at], subject[at])
    net += line.amount
    total += line.amount.abs()
    if line.rate is none { unpriced_gap += feature.percent_apart(line.from, line.to) }
    adjustments.push(line)
  }

  if total * 100 > i128(case.known_value) * max_percent { fail :too_far }
  Comparable {
    case,
    adjustments,
    adjusted_value: case.known_value + Int(net),
    total_adjustment: Int(total),
    unpriced_gap,
  }
}

fn adjustment(feature: Feature, rates: [Frozen<Rate>], from: Fact, to: Fact) -> Adjustment
    fails Obstacle {
  claim succeeds
    == (not is_beyond_span(feature, rates, from, to)
      and worth(feature, rates, from, to) is some(amount)
      and amount.abs() <= largest)
  claim if succeeds { worth(feature, rates, from, to) == result.amount }
  claim if succeeds {
    result.feature == feature.name and result.from == from and result.to == to
  }

  claim if succeeds { is_priced_as_listed(result) }
  claim if succeeds {
    (result.rate is none) == (rate_for(feature, rates, from, to) is none)
  }

  claim if succeeds {
    match result.rate {
      some(rate) => rates.has(rate)
      none => feature.are_alike(from, to)
    }
  }

  claim if fails obstacle {
    match obstacle {
      :no_rate(name) => name == feature.name and worth(feature, rates, from, to) is none
      :beyond_span(name) => name == feature.name and is_beyond_span(feature, rates, from, to)
      :too_far => worth(feature, rates, from, to) is not none
    }
  }

  for rate in rates {
    if rate.feature != feature.name { continue }
    price = rate.price(from, to) else continue
    if not rate.covers(from, to) { fail :beyond_span(feature.name) }

    // That's more than any case is worth, so it's over any limit.
    if price.abs() > largest { fail :too_far }
    return Adjustment { feature: feature.name, from, to, amount: Int(price), rate }
  }

  // To leave a real difference unpriced would make the case look closer than it is.
  if not feature.are_alike(from, to) { fail :no_rate(feature.name) }
  Adjustment { feature: feature.name, from, to, amount: 0, rate: none }
}

// The claims here and in estimating.stet are written in terms of these definitions.

// Whether each of a case's differences has a price and is within its rate's span, and their total
// is within the limit.
pub spec fn is_close(
  features: [Feature],
  rates: [Frozen<Rate>],
  case: Frozen<Case>,
  subject: [Fact],
  max_percent: Int,
) -> Bool {
  (every at in 0..features.size {
    worth_at(features, rates, case.facts, subject, at) is not none
      and not is_beyond_span_at(features, rates, case.facts, subject, at)
  }) and 100 * total_needed(features, rates, case.facts, subject) <= max_percent * case.known_value
}

// Whether an obstacle is a real reason for setting this case aside.
pub spec fn is_true_of(
  obstacle: Obstacle,
  features: [Feature],
  rates: [Frozen<Rate>],
  case: Frozen<Case>,
  subject: [Fact],
  max_percent: Int,
) -> Bool {
  match obstacle {
    :no_rate(name) => any at, feature in features {
      feature.name == name and worth_at(features, rates, case.facts, subject, at) is none
    }
    :beyond_span(name) => any at, feature in features {
      feature.name == name and is_beyond_span_at(features, rates, case.facts, subject, at)
    }
    :too_far =>
      100 * total_needed(features, rates, case.facts, subject) > max_percent * case.known_value
  }
}

// Whether there's a line for each difference from the subject, and no more lines than that.
pub spec fn Comparable.lists_differences(self, features: [Feature], subject: [Fact]) -> Bool {
  @case.facts.size == features.size
    and subject.size == features.size
    and (every at, feature in features {
      lists(@adjustments, feature, @case.facts[at], subject[at])
    })
    and @adjustments.size
      == range_list(0, features.size).count(at => @case.facts.get(at) != subject.get(at))
}

pub spec fn Comparable.uses_only(self, rates: [Frozen<Rate>]) -> Bool {
  every line in @adjustments {
    if line.rate is some(rate) { rates.has(rate) }
  }
}

// Whether no line is for a wider difference than the pairs that it lists span.
pub spec fn Comparable.is_within_evidence(self, features: [Feature]) -> Bool {
  every line in @adjustments {
    if (line.rate, line.from, line.to) is (some(rate), :number(from), :number(to)) {
      any at, feature in features {
        feature.name == line.feature and reach_across(rate.pairs, at, (to - from).abs())
      }
    }
  }
}

// Whether a line's amount is the price that its own rate gives, within that rate's span, or is 0 if
// it has none.
spec fn is_priced_as_listed(line: Adjustment) -> Bool {
  match line.rate {
    some(rate) => rate.feature == line.feature
      and rate.price(line.from, line.to) is some(price)
      and price == line.amount
      and not is_wider(rate, line.from, line.to)
    none => line.amount == 0
  }
}

pub spec fn total_needed(
  features: [Feature],
  rates: [Frozen<Rate>],
  facts: [Fact],
  subject: [Fact],
) -> Int {
  claim every at in 0..features.size {
    (worth_at(features, rates, facts, subject, at) else 0).abs() <= result
  }

  range_list(0, features.size)
    .sum(at => (worth_at(features, rates, facts, subject, at) else 0).abs())
}

// A case's unpriced gap: its differences that are within the tolerance and have no rate.
pub spec fn gap_left(
  features: [Feature],
  rates: [Frozen<Rate>],
  facts: [Fact],
  subject: [Fact],
) -> Int {
  range_list(0, features.size).sum(at => gap_at(features, rates, facts, subject, at))
}

spec fn gap_at(
  features: [Feature],
  rates: [Frozen<Rate>],
  facts: [Fact],
  subject: [Fact],
  at: Int,
) -> Int {
  (some(feature), some(from), some(to)) =
    (features.get(at), facts.get(at), subject.get(at)) else return 0
  is_unpriced = feature.are_alike(from, to) and rate_for(feature, rates, from, to) is none
  if is_unpriced { feature.percent_apart(from, to) } else { 0 }
}

spec fn worth_at(
  features: [Feature],
  rates: [Frozen<Rate>],
  facts: [Fact],
  subject: [Fact],
  at: Int,
) -> Int? {
  from = try facts.get(at)
  to = try subject.get(at)
  if from == to { 0 } else { worth(try features.get(at), rates, from, to) }
}

spec fn worth(feature: Feature, rates: [Frozen<Rate>], from: Fact, to: Fact) -> Int? {
  if rate_for(feature, rates, from, to) is some(rate) {
    rate.price(from, to)
  } else if feature.are_alike(from, to) {
    0
  } else {
    none
  }
}

spec fn rate_for(feature: Feature, rates: [Frozen<Rate>], from: Fact, to: Fact) -> Frozen<Rate>? {
  rates.first_where(rate => rate.feature == feature.name and rate.price(from, to) is not none)
}

spec fn is_beyond_span_at(
  features: [Feature],
  rates: [Frozen<Rate>],
  facts: [Fact],
  subject: [Fact],
  at: Int,
) -> Bool {
  (features.get(at), facts.get(at), subject.get(at)) is (some(feature), some(from), some(to))
    and is_beyond_span(feature, rates, from, to)
}

spec fn is_beyond_span(feature: Feature, rates: [Frozen<Rate>], from: Fact, to: Fact) -> Bool {
  rate_for(feature, rates, from, to) is some(rate) and is_wider(rate, from, to)
}

spec fn is_wider(rate: Rate, from: Fact, to: Fact) -> Bool {
  (rate.span, from, to) is (some(span), :number(start), :number(end))
    and (end > start + span or end < start - span)
}

// Whether a difference has a line, which has a rate unless the two facts are alike.
spec fn lists(lines: [Adjustment], feature: Feature, from: Fact, to: Fact) -> Bool {
  from == to or any line in lines {
    line.feature == feature.name
      and line.from == from
      and line.to == to
      and (line.rate is not none or feature.are_alike(from, to))
  }
}

pub proof fn a_match_needs_nothing(
  features: [Feature],
  rates: [Frozen<Rate>],
  case: Frozen<Case>,
  subject: [Fact],
  max_percent: Percent,
) {
  require case.facts == subject, subject.size == features.size
  claim total_needed(features, rates, case.facts, subject) == 0
  claim gap_left(features, rates, case.facts, subject) == 0
  claim is_close(features, rates, case, subject, max_percent)
}
