// Adjusts one past case to the subject, and judges whether it's close.
import ./cases { Case, Fact, Feature, Value, largest }
import ./editions { is_latest }
import ./guides { Guide }
import ./pricing { Adjustment, Obstacle, Prices, Terms }
import ./rates { reach_across }

// What a line would be worth in a case of this value, which only matters to a percentage.
fn amount_on(line: Adjustment, value: Value) -> i128 {
  proved require any own: Value { line.is_priced_as_listed(own) }

  claim result == worth_on(line.terms(), value)

  guide = line.guide else return line.amount
  if guide.gain is :units(_) { return line.amount }
  guide.price(line.from, line.to, value) else never
}

// How wide a priced difference is, rounded up to a whole percent of its rate's or its guide's span.
// A change of category has no span, and counts in full.
fn percent_of_span(line: Adjustment) -> Percent {
  proved require line.is_priced() and any own: Value { line.is_priced_as_listed(own) }

  claim result == share_of_span(line.terms())
  claim line.from == line.to or result >= 1

  span: Int? = if line.guide?.scope is some(:number(_, width)) { width } else { line.rate?.span }
  (some(widest), :number(from), :number(to)) = (span, line.from, line.to) else return 100
  (to - from).abs().mul_div(100, widest, :ceiling) else never
}

// A case's adjustments can at most double its value.
pub type AdjustedValue = Int where 0 <= it <= 2 * largest

// A past case, with an adjustment for each way in which it differs from the subject.
pub type Comparable {
  pub readonly case: Frozen<Case>,
  pub readonly adjustments: List<Adjustment>,
  pub readonly adjusted_value: AdjustedValue,
  // How far the case is from the subject. Opposite adjustments don't cancel here.
  pub readonly total_adjustment: Value,
  // The differences that have no price, each as a whole percent of its tolerance, added up.
  pub readonly unpriced_gap: Int where it >= 0,
  // The total adjustment with each percentage worked out on the estimate's common value, so that a
  // low price can't make a case look close. It stops at the largest value.
  pub readonly ranking_total: Value = 0,
  // The priced differences that add 0 to that, each as a whole percent of its span, added up.
  pub readonly zero_gap: Int where it >= 0 = 0,
}
  claim @case.known_value + @adjustments.sum(line => line.amount) == @adjusted_value
  claim @total_adjustment == @adjustments.sum(line => line.amount.abs())
  claim every line in @adjustments { line.is_priced_as_listed(@case.known_value) }
  claim every line in @adjustments { line.from != line.to }
  claim (@unpriced_gap == 0) == every line in @adjustments { line.is_priced() }

// Fills in the ranking total and the zero gap, which have to wait until every close case is known.
internal fn Comparable.rank_on(edit self, common_value: Value) {
  claim @has_table_of(old self) and @is_ranked_on(common_value)

  // Every difference counts against a case in one way or another.
  claim (@ranking_total == 0 and @unpriced_gap == 0 and @zero_gap == 0) == @adjustments.is_empty()

  var total: Value = 0, zero_gap = 0
  for at, line in @adjustments {
    invariant total == min(largest, @terms()[..at].sum(each => worth_on(each, common_value).abs()))
    invariant zero_gap == @terms()[..at].sum(each => zero_gap_on(each, common_value))
    invariant (total == 0 and zero_gap == 0)
      == every done in @adjustments[..at] { not done.is_priced() }

    amount = amount_on(line, common_value)
    total = Int(min(total + amount.abs(), largest))
    if amount == 0 and line.is_priced() { zero_gap += percent_of_span(line) }
  }

  @ranking_total = total
  @zero_gap = zero_gap
}

// Over 100, a case could be adjusted to less than nothing.
pub type Percent = Int where 0 <= it <= 100

pub fn adjust(
  features: [Feature],
  prices: Prices,
  case: Frozen<Case>,
  subject: [Fact],
  max_percent: Percent,
) -> Comparable fails Obstacle {
  require case.facts.size == features.size, subject.size == features.size

  claim succeeds == is_close(features, prices, case, subject, max_percent)
  claim if succeeds {
    identical(result.case, case)
      and result.total_adjustment == total_needed(features, prices, case, subject)
      and result.unpriced_gap == gap_left(features, prices, case, subject)
  }

  claim if succeeds {
    result.lists_differences(features, subject) and result.uses_only(prices)
  }

  claim if succeeds {
    result.terms() == terms_up_to(features.size, features, prices, case.facts, subject)
  }

  claim if fails obstacle {
    is_true_of(obstacle, features, prices, case, subject, max_percent)
  }

  var adjustments = List<Adjustment>(), net: i128 = 0, total: i128 = 0, unpriced_gap = 0
  for at, feature in features {
    invariant total == range_list(0, at)
      .sum(done => (worth_at(features, prices, case, subject, done) else 0).abs())

    // Each difference so far has its line.
    invariant every done in 0..at {
      lists(adjustments, features[done], case.facts[done], subject[done])
    }

    // Nothing else has one.
    invariant adjustments.size
      == range_list(0, at).count(done => case.facts.get(done) != subject.get(done))

    invariant adjustments.map(line => line.terms())
      == terms_up_to(at, features, prices, case.facts, subject)

    if case.facts[at] == subject[at] { continue }
    line = prices.adjustment(feature, case.facts[at], subject[at], case.known_value)
    net += line.amount
    total += line.amount.abs()
    if not line.is_priced() { unpriced_gap += feature.percent_apart(line.from, line.to) }
    adjustments.push(line)
  }

  if total * 100 > i128(case.known_value) * max_percent { fail :too_far }
  Comparable {
    case,
    adjustments,
    adjusted_value: case.known_value + Int(net),
    total_adjustment: Int(total),
    unpriced_gap,
  }
}

// The claims here and in estimating.stet are written in terms of these definitions.

// Whether each of a case's differences has a price or needs none, and their total is within the
// limit.
pub spec fn is_close(
  features: [Feature],
  prices: Prices,
  case: Frozen<Case>,
  subject: [Fact],
  max_percent: Int,
) -> Bool {
  (every at in 0..features.size { worth_at(features, prices, case, subject, at) is not none })
    and 100 * total_needed(features, prices, case, subject) <= max_percent * case.known_value
}

internal spec fn Comparable.terms(self) -> [Terms] { @adjustments.map(line => line.terms()) }

// The terms of the lines for the features before `end`, in any close case that has these facts.
internal spec fn terms_up_to(
  end: Int,
  features: [Feature],
  prices: Prices,
  facts: [Fact],
  subject: [Fact],
) -> [Terms] {
  if end <= 0 { return [] }
  earlier = terms_up_to(end - 1, features, prices, facts, subject)
  (some(feature), some(from), some(to)) =
    (features.get(end - 1), facts.get(end - 1), subject.get(end - 1)) else return earlier
  if from == to { earlier } else { earlier + [prices.terms_for(feature, from, to)] }
}

spec fn worth_on(terms: Terms, value: Value) -> Int {
  match (terms.rate, terms.guide) {
    (some(rate), _) => rate.price(terms.from, terms.to) else 0
    (none, some(guide)) => guide.price(terms.from, terms.to, value) else 0
    (none, none) => 0
  }
}

spec fn zero_gap_on(terms: Terms, value: Value) -> Int {
  is_priced = terms.rate is not none or terms.guide is not none
  if is_priced and worth_on(terms, value) == 0 { share_of_span(terms) } else { 0 }
}

spec fn share_of_span(terms: Terms) -> Int {
  match (terms.from, terms.to, terms.rate?.span, terms.guide?.scope) {
    (:number(from), :number(to), some(span), _) => (100 * (to - from).abs()).ceil_div(span)
    (:number(from), :number(to), _, some(:number(_, span))) =>
      (100 * (to - from).abs()).ceil_div(span)
    else => 100
  }
}

// Whether the ranking total and the zero gap are what the lines give in a case of this value.
pub spec fn Comparable.is_ranked_on(self, value: Value) -> Bool {
  @ranking_total == min(largest, @terms().sum(each => worth_on(each, value).abs()))
    and @zero_gap == @terms().sum(each => zero_gap_on(each, value))
}

// Whether the two are the same in all but their ranking.
internal spec fn Comparable.has_table_of(self, other: Comparable) -> Bool {
  identical(@case, other.case)
    and identical(@adjustments, other.adjustments)
    and @total_adjustment == other.total_adjustment
    and @unpriced_gap == other.unpriced_gap
}

// Whether an obstacle is a real reason for setting this case aside.
pub spec fn is_true_of(
  obstacle: Obstacle,
  features: [Feature],
  prices: Prices,
  case: Frozen<Case>,
  subject: [Fact],
  max_percent: Int,
) -> Bool {
  match obstacle {
    :no_rate(name) => any at, feature in features {
      feature.name == name
        and worth_at(features, prices, case, subject, at) is none
        and not has_any_rate_at(features, prices, case, subject, at)
    }
    :beyond_span(name) => any at, feature in features {
      feature.name == name
        and worth_at(features, prices, case, subject, at) is none
        and has_any_rate_at(features, prices, case, subject, at)
    }
    :too_far => 100 * total_needed(features, prices, case, subject) > max_percent * case.known_value
  }
}

// Whether there's a line for each difference from the subject, and no more lines than that.
pub spec fn Comparable.lists_differences(self, features: [Feature], subject: [Fact]) -> Bool {
  @case.facts.size == features.size
    and subject.size == features.size
    and (every at, feature in features {
      lists(@adjustments, feature, @case.facts[at], subject[at])
    })
    and @adjustments.size
      == range_list(0, features.size).count(at => @case.facts.get(at) != subject.get(at))
}

internal spec fn Comparable.uses_only(self, prices: Prices) -> Bool {
  every line in @adjustments { line.comes_from(prices) }
}

// Whether each guide that's cited is the latest of these for its line's difference, and none of
// them is about a line that has no price.
pub spec fn Comparable.cites_latest_of(self, guides: [Frozen<Guide>]) -> Bool {
  opaque

  every line in @adjustments {
    if line.guide is some(guide) {
      is_latest(guide, guides, line.feature, line.from, line.to)
    } else if line.rate is none {
      every guide in guides { not guide.is_about(line.feature, line.from, line.to) }
    }
  }
}

// Whether no line is for a wider difference than the pairs that it lists span.
pub spec fn Comparable.is_within_evidence(self, features: [Feature]) -> Bool {
  every line in @adjustments {
    if (line.rate, line.from, line.to) is (some(rate), :number(from), :number(to)) {
      any at, feature in features {
        feature.name == line.feature and reach_across(rate.pairs, at, (to - from).abs())
      }
    }
  }
}

pub spec fn total_needed(
  features: [Feature],
  prices: Prices,
  case: Frozen<Case>,
  subject: [Fact],
) -> Int {
  claim every at in 0..features.size {
    (worth_at(features, prices, case, subject, at) else 0).abs() <= result
  }

  range_list(0, features.size)
    .sum(at => (worth_at(features, prices, case, subject, at) else 0).abs())
}

// A case's unpriced gap: its differences that are within the tolerance and have no price.
pub spec fn gap_left(
  features: [Feature],
  prices: Prices,
  case: Frozen<Case>,
  subject: [Fact],
) -> Int {
  range_list(0, features.size).sum(at => gap_at(features, prices, case, subject, at))
}

spec fn gap_at(
  features: [Feature],
  prices: Prices,
  case: Frozen<Case>,
  subject: [Fact],
  at: Int,
) -> Int {
  (some(feature), some(from), some(to)) =
    (features.get(at), case.facts.get(at), subject.get(at)) else return 0
  is_unpriced =
    feature.are_alike(from, to) and prices.price_of(feature, from, to, case.known_value) is none
  if is_unpriced { feature.percent_apart(from, to) } else { 0 }
}

spec fn worth_at(
  features: [Feature],
  prices: Prices,
  case: Frozen<Case>,
  subject: [Fact],
  at: Int,
) -> Int? {
  from = try case.facts.get(at)
  to = try subject.get(at)
  if from == to {
    0
  } else {
    prices.worth(try features.get(at), from, to, case.known_value)
  }
}

spec fn has_any_rate_at(
  features: [Feature],
  prices: Prices,
  case: Frozen<Case>,
  subject: [Fact],
  at: Int,
) -> Bool {
  (features.get(at), case.facts.get(at), subject.get(at)) is (some(feature), some(from), some(to))
    and prices.has_any_rate(feature, from, to)
}

// Whether a difference has a line, which has a price unless the two facts are alike.
spec fn lists(lines: [Adjustment], feature: Feature, from: Fact, to: Fact) -> Bool {
  from == to or any line in lines {
    line.feature == feature.name
      and line.from == from
      and line.to == to
      and (line.is_priced() or feature.are_alike(from, to))
  }
}

pub proof fn cited_guides_are_latest(each: Comparable, prices: Prices, guides: [Frozen<Guide>]) {
  require prices.guides.has_latest_of(guides)
  claim if each.uses_only(prices) { each.cites_latest_of(guides) }
}

pub proof fn a_match_needs_nothing(
  features: [Feature],
  prices: Prices,
  case: Frozen<Case>,
  subject: [Fact],
  max_percent: Percent,
) {
  require case.facts == subject, subject.size == features.size
  claim total_needed(features, prices, case, subject) == 0
  claim gap_left(features, prices, case, subject) == 0
  claim is_close(features, prices, case, subject, max_percent)
}

pub proof fn the_same_facts_leave_the_same_gap(
  features: [Feature],
  prices: Prices,
  a: Frozen<Case>,
  b: Frozen<Case>,
  subject: [Fact],
) {
  require a.facts == b.facts
  claim gap_left(features, prices, a, subject) == gap_left(features, prices, b, subject)
}

pub proof fn only_a_match_has_no_lines(each: Comparable, features: [Feature], subject: [Fact]) {
  require each.lists_differences(features, subject)
  claim (each.case.facts == subject) == each.adjustments.is_empty()
}
