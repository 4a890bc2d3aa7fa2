// Adjusts one past case to the subject, and judges whether it's close.
import ./cases { Case, Fact, Feature, Number, Value, largest }
import ./editions { InForce, is_latest }
import ./guides { Guide }
import ./rate_index { RateIndex }
import ./rates { Rate, reach_across }

// One line of the table: the case has `from`, the subject has `to`, and that's worth `amount`.
pub data Adjustment {
  feature: Text,
  from: Fact,
  to: Fact,
  amount: Int where -largest <= it <= largest,
  // The amount comes from a learned rate or from a guide, and never from both. A line has neither
  // if its two numbers are alike, and there's no rate or guide for them. The amount is then 0.
  rate: Frozen<Rate>?,
  guide: Frozen<Guide>? = none,
}

pub fn Adjustment.is_priced(self) -> Bool { @rate is not none or @guide is not none }

// What the line would be worth in a case of this value, which only matters to a percentage.
fn Adjustment.amount_on(self, value: Value) -> i128 {
  proved require any own: Value { is_priced_as_listed(self, own) }

  claim result == @terms().worth_on(value)

  guide = @guide else return @amount
  if guide.gain is :units(_) { return @amount }
  guide.price(@from, @to, value) else never
}

// How wide a priced difference is, rounded up to a whole percent of its rate's or its guide's span.
// A change of category has no span, and counts in full.
fn Adjustment.percent_of_span(self) -> Percent {
  proved require @is_priced() and any own: Value { is_priced_as_listed(self, own) }

  claim result == @terms().share_of_span()
  claim @from == @to or result >= 1

  span: Int? = if @guide?.scope is some(:number(_, width)) { width } else { @rate?.span }
  (some(widest), :number(from), :number(to)) = (span, @from, @to) else return 100
  (to - from).abs().mul_div(100, widest, :ceiling) else never
}

// A case's adjustments can at most double its value.
pub type AdjustedValue = Int where 0 <= it <= 2 * largest

// A past case, with an adjustment for each way in which it differs from the subject.
pub type Comparable {
  pub readonly case: Frozen<Case>,
  pub readonly adjustments: List<Adjustment>,
  pub readonly adjusted_value: AdjustedValue,
  // How far the case is from the subject. Opposite adjustments don't cancel here.
  pub readonly total_adjustment: Value,
  // The differences that have no price, each as a whole percent of its tolerance, added up.
  pub readonly unpriced_gap: Int where it >= 0,
  // The total adjustment with each percentage worked out on the estimate's common value, so that a
  // low price can't make a case look close. It stops at the largest value.
  pub readonly ranking_total: Value = 0,
  // The priced differences that add 0 to that, each as a whole percent of its span, added up.
  pub readonly zero_gap: Int where it >= 0 = 0,
}
  claim @case.known_value + @adjustments.sum(line => line.amount) == @adjusted_value
  claim @total_adjustment == @adjustments.sum(line => line.amount.abs())
  claim every line in @adjustments { is_priced_as_listed(line, @case.known_value) }
  claim every line in @adjustments { line.from != line.to }
  claim (@unpriced_gap == 0) == every line in @adjustments { line.is_priced() }

// Fills in the ranking total and the zero gap, which have to wait until every close case is known.
internal fn Comparable.rank_on(edit self, common_value: Value) {
  claim @has_table_of(old self) and @is_ranked_on(common_value)

  // Every difference counts against a case in one way or another.
  claim (@ranking_total == 0 and @unpriced_gap == 0 and @zero_gap == 0) == @adjustments.is_empty()

  var total: Value = 0, zero_gap = 0
  for at, line in @adjustments {
    invariant total == min(largest, @terms()[..at].sum(each => each.worth_on(common_value).abs()))
    invariant zero_gap == @terms()[..at].sum(each => each.zero_gap_on(common_value))
    invariant (total == 0 and zero_gap == 0)
      == every done in @adjustments[..at] { not done.is_priced() }

    amount = line.amount_on(common_value)
    total = Int(min(total + amount.abs(), largest))
    if amount == 0 and line.is_priced() { zero_gap += line.percent_of_span() }
  }

  @ranking_total = total
  @zero_gap = zero_gap
}

// Why a case can't be used: it differs in this feature and nothing says what that's worth, it
// differs in this one by more than the span of any rate or guide for it, or it needs more
// adjustment than is allowed.
pub type Obstacle = no_rate(Text) | beyond_span(Text) | too_far

// Over 100, a case could be adjusted to less than nothing.
pub type Percent = Int where 0 <= it <= 100

pub fn adjust(
  features: [Feature],
  index: RateIndex,
  guides: InForce,
  case: Frozen<Case>,
  subject: [Fact],
  max_percent: Percent,
) -> Comparable fails Obstacle {
  require case.facts.size == features.size, subject.size == features.size

  spec rates = index.rates

  claim succeeds == is_close(features, rates, guides, case, subject, max_percent)
  claim if succeeds {
    identical(result.case, case)
      and result.total_adjustment == total_needed(features, rates, guides, case, subject)
      and result.unpriced_gap == gap_left(features, rates, guides, case, subject)
  }

  claim if succeeds {
    result.lists_differences(features, subject) and result.uses_only(rates, guides)
  }

  claim if succeeds {
    result.terms() == terms_up_to(features.size, features, rates, guides, case.facts, subject)
  }

  claim if fails obstacle {
    is_true_of(obstacle, features, rates, guides, case, subject, max_percent)
  }

  var adjustments = List<Adjustment>(), net: i128 = 0, total: i128 = 0, unpriced_gap = 0
  for at, feature in features {
    invariant total == range_list(0, at)
      .sum(done => (worth_at(features, rates, guides, case, subject, done) else 0).abs())

    // Each difference so far has its line.
    invariant every done in 0..at {
      lists(adjustments, features[done], case.facts[done], subject[done])
    }

    // Nothing else has one.
    invariant adjustments.size
      == range_list(0, at).count(done => case.facts.get(done) != subject.get(done))

    invariant adjustments.map(line => line.terms())
      == terms_up_to(at, features, rates, guides, case.facts, subject)

    if case.facts[at] == subject[at] { continue }
    line = adjustment(feature, index, guides, case.facts[at], subject[at], case.known_value)
    net += line.amount
    total += line.amount.abs()
    if not line.is_priced() { unpriced_gap += feature.percent_apart(line.from, line.to) }
    adjustments.push(line)
  }

  if total * 100 > i128(case.known_value) * max_percent { fail :too_far }
  Comparable {
    case,
    adjustments,
    adjusted_value: case.known_value + Int(net),
    total_adjustment: Int(total),
    unpriced_gap,
  }
}

fn adjustment(
  feature: Feature,
  index: RateIndex,
  guides: InForce,
  from: Fact,
  to: Fact,
  known_value: Value,
) -> Adjustment fails Obstacle {
  proved require from != to

  spec rates = index.rates

  claim succeeds
    == (worth(feature, rates, guides, from, to, known_value) is some(amount)
      and amount.abs() <= largest)
  claim if succeeds {
    worth(feature, rates, guides, from, to, known_value) == result.amount
  }

  claim if succeeds {
    result.feature == feature.name and result.from == from and result.to == to
  }

  claim if succeeds {
    is_priced_as_listed(result, known_value) and comes_from(result, rates, guides)
  }

  claim if succeeds {
    result.is_priced() == (price_of(feature, rates, guides, from, to, known_value) is not none)
  }

  claim if succeeds {
    result.terms() == terms_for(feature, rates, guides, from, to)
  }

  claim if succeeds { result.is_priced() or feature.are_alike(from, to) }
  claim if fails obstacle {
    is_worth_known = worth(feature, rates, guides, from, to, known_value) is not none
    match obstacle {
      :no_rate(name) => name == feature.name
        and not is_worth_known
        and not has_any_rate(feature, rates, guides, from, to)
      :beyond_span(name) => name == feature.name
        and not is_worth_known
        and has_any_rate(feature, rates, guides, from, to)
      :too_far => is_worth_known
    }
  }

  learned = index.rate_for(feature.name, from, to)
  if learned is some(rate) and rate.covers(from, to) {
    price = rate.price(from, to) else never
    return Adjustment { feature: feature.name, from, to, amount: amount_of(price), rate }
  }

  guide = guides.guide_for(feature.name, from, to)
  if guide?.price(from, to, known_value) is some(price) {
    return Adjustment {
      feature: feature.name,
      from,
      to,
      amount: amount_of(price),
      rate: none,
      guide,
    }
  }

  // This holds within the tolerance too, or the widest differences would look like the smallest.
  if learned is not none or guide is not none { fail :beyond_span(feature.name) }
  if feature.are_alike(from, to) {
    return Adjustment { feature: feature.name, from, to, amount: 0, rate: none }
  }

  // To leave a real difference unpriced would make the case look closer than it is.
  fail :no_rate(feature.name)
}

fn amount_of(price: i128) -> Number fails Obstacle {
  // That's more than any case is worth, so it's over any limit.
  if price < -largest or price > largest { fail :too_far }
  Int(price)
}

// Whether no rate or guide prices a difference, and it's outside the tolerance or wider than a
// span.
pub fn lacks_rate(
  feature: Feature,
  rates: [Frozen<Rate>],
  guides: InForce,
  from: Fact,
  to: Fact,
  known_value: Value,
) -> Bool {
  claim result == (from != to and worth(feature, rates, guides, from, to, known_value) is none)

  if from == to { return false }
  learned = rates.first_where(rate => rate.feature == feature.name and rate.is_for(from, to))
  if learned is some(rate) and rate.covers(from, to) { return false }
  if guides.guide_for(feature.name, from, to) is some(guide) {
    return guide.price(from, to, known_value) is none
  }

  learned is not none or not feature.are_alike(from, to)
}

// The claims here and in estimating.stet are written in terms of these definitions.

// Whether each of a case's differences has a price or needs none, and their total is within the
// limit.
pub spec fn is_close(
  features: [Feature],
  rates: [Frozen<Rate>],
  guides: InForce,
  case: Frozen<Case>,
  subject: [Fact],
  max_percent: Int,
) -> Bool {
  (every at in 0..features.size {
    worth_at(features, rates, guides, case, subject, at) is not none
  })
    and 100 * total_needed(features, rates, guides, case, subject) <= max_percent * case.known_value
}

// What a line is for and what prices it, which don't depend on its case's value.
internal spec data Terms { from: Fact, to: Fact, rate: Frozen<Rate>?, guide: Frozen<Guide>? }

spec fn Adjustment.terms(self) -> Terms {
  Terms { from: @from, to: @to, rate: @rate, guide: @guide }
}

internal spec fn Comparable.terms(self) -> [Terms] { @adjustments.map(line => line.terms()) }

spec fn terms_for(
  feature: Feature,
  rates: [Frozen<Rate>],
  guides: InForce,
  from: Fact,
  to: Fact,
) -> Terms {
  if learned_price(feature.name, rates, from, to) is none {
    Terms { from, to, rate: none, guide: guides.guide_for(feature.name, from, to) }
  } else {
    Terms { from, to, rate: rate_for(feature.name, rates, from, to), guide: none }
  }
}

// The terms of the lines for the features before `end`, in any close case that has these facts.
internal spec fn terms_up_to(
  end: Int,
  features: [Feature],
  rates: [Frozen<Rate>],
  guides: InForce,
  facts: [Fact],
  subject: [Fact],
) -> [Terms] {
  if end <= 0 { return [] }
  earlier = terms_up_to(end - 1, features, rates, guides, facts, subject)
  (some(feature), some(from), some(to)) =
    (features.get(end - 1), facts.get(end - 1), subject.get(end - 1)) else return earlier
  if from == to { earlier } else { earlier + [terms_for(feature, rates, guides, from, to)] }
}

spec fn Terms.worth_on(self, value: Value) -> Int {
  match (@rate, @guide) {
    (some(rate), _) => rate.price(@from, @to) else 0
    (none, some(guide)) => guide.price(@from, @to, value) else 0
    (none, none) => 0
  }
}

spec fn Terms.zero_gap_on(self, value: Value) -> Int {
  is_priced = @rate is not none or @guide is not none
  if is_priced and @worth_on(value) == 0 { @share_of_span() } else { 0 }
}

spec fn Terms.share_of_span(self) -> Int {
  match (@from, @to, @rate?.span, @guide?.scope) {
    (:number(from), :number(to), some(span), _) => (100 * (to - from).abs()).ceil_div(span)
    (:number(from), :number(to), _, some(:number(_, span))) =>
      (100 * (to - from).abs()).ceil_div(span)
    else => 100
  }
}

// Whether the ranking total and the zero gap are what the lines give in a case of this value.
pub spec fn Comparable.is_ranked_on(self, value: Value) -> Bool {
  @ranking_total == min(largest, @terms().sum(each => each.worth_on(value).abs()))
    and @zero_gap == @terms().sum(each => each.zero_gap_on(value))
}

// Whether the two are the same in all but their ranking.
internal spec fn Comparable.has_table_of(self, other: Comparable) -> Bool {
  identical(@case, other.case)
    and identical(@adjustments, other.adjustments)
    and @total_adjustment == other.total_adjustment
    and @unpriced_gap == other.unpriced_gap
}

// Whether an obstacle is a real reason for setting this case aside.
pub spec fn is_true_of(
  obstacle: Obstacle,
  features: [Feature],
  rates: [Frozen<Rate>],
  guides: InForce,
  case: Frozen<Case>,
  subject: [Fact],
  max_percent: Int,
) -> Bool {
  match obstacle {
    :no_rate(name) => any at, feature in features {
      feature.name == name
        and worth_at(features, rates, guides, case, subject, at) is none
        and not has_any_rate_at(features, rates, guides, case, subject, at)
    }
    :beyond_span(name) => any at, feature in features {
      feature.name == name
        and worth_at(features, rates, guides, case, subject, at) is none
        and has_any_rate_at(features, rates, guides, case, subject, at)
    }
    :too_far =>
      100 * total_needed(features, rates, guides, case, subject) > max_percent * case.known_value
  }
}

// Whether there's a line for each difference from the subject, and no more lines than that.
pub spec fn Comparable.lists_differences(self, features: [Feature], subject: [Fact]) -> Bool {
  @case.facts.size == features.size
    and subject.size == features.size
    and (every at, feature in features {
      lists(@adjustments, feature, @case.facts[at], subject[at])
    })
    and @adjustments.size
      == range_list(0, features.size).count(at => @case.facts.get(at) != subject.get(at))
}

internal spec fn Comparable.uses_only(self, rates: [Frozen<Rate>], guides: InForce) -> Bool {
  every line in @adjustments { comes_from(line, rates, guides) }
}

// Whether a line's rate is one of these, or its guide is the one in force and was needed, or it has
// neither and no guide is in force.
spec fn comes_from(line: Adjustment, rates: [Frozen<Rate>], guides: InForce) -> Bool {
  (if line.rate is some(rate) { rates.has(rate) })
    and (line.is_priced() or guides.guide_for(line.feature, line.from, line.to) is none)
    and if line.guide is some(guide) {
      guides.guide_for(line.feature, line.from, line.to) == some(guide)
        and learned_price(line.feature, rates, line.from, line.to) is none
    }
}

// Whether each guide that's cited is the latest of these for its line's difference, and none of
// them is about a line that has no price.
pub spec fn Comparable.cites_latest_of(self, guides: [Frozen<Guide>]) -> Bool {
  opaque

  every line in @adjustments {
    if line.guide is some(guide) {
      is_latest(guide, guides, line.feature, line.from, line.to)
    } else if line.rate is none {
      every guide in guides { not guide.is_about(line.feature, line.from, line.to) }
    }
  }
}

// Whether no line is for a wider difference than the pairs that it lists span.
pub spec fn Comparable.is_within_evidence(self, features: [Feature]) -> Bool {
  every line in @adjustments {
    if (line.rate, line.from, line.to) is (some(rate), :number(from), :number(to)) {
      any at, feature in features {
        feature.name == line.feature and reach_across(rate.pairs, at, (to - from).abs())
      }
    }
  }
}

// Whether a line's amount is the price that its own rate or guide gives, within that one's span, or
// is 0 if it has neither.
spec fn is_priced_as_listed(line: Adjustment, known_value: Int) -> Bool {
  match (line.rate, line.guide) {
    (some(rate), none) => rate.feature == line.feature
      and rate.price(line.from, line.to) is some(price)
      and price == line.amount
      and not is_wider(rate, line.from, line.to)
    (none, some(guide)) =>
      guide.feature == line.feature and guide.gives(line.amount, line.from, line.to, known_value)
    (none, none) => line.amount == 0
    (some(_), some(_)) => false
  }
}

pub spec fn total_needed(
  features: [Feature],
  rates: [Frozen<Rate>],
  guides: InForce,
  case: Frozen<Case>,
  subject: [Fact],
) -> Int {
  claim every at in 0..features.size {
    (worth_at(features, rates, guides, case, subject, at) else 0).abs() <= result
  }

  range_list(0, features.size)
    .sum(at => (worth_at(features, rates, guides, case, subject, at) else 0).abs())
}

// A case's unpriced gap: its differences that are within the tolerance and have no price.
pub spec fn gap_left(
  features: [Feature],
  rates: [Frozen<Rate>],
  guides: InForce,
  case: Frozen<Case>,
  subject: [Fact],
) -> Int {
  range_list(0, features.size).sum(at => gap_at(features, rates, guides, case, subject, at))
}

spec fn gap_at(
  features: [Feature],
  rates: [Frozen<Rate>],
  guides: InForce,
  case: Frozen<Case>,
  subject: [Fact],
  at: Int,
) -> Int {
  (some(feature), some(from), some(to)) =
    (features.get(at), case.facts.get(at), subject.get(at)) else return 0
  is_unpriced = feature.are_alike(from, to)
    and price_of(feature, rates, guides, from, to, case.known_value) is none
  if is_unpriced { feature.percent_apart(from, to) } else { 0 }
}

spec fn worth_at(
  features: [Feature],
  rates: [Frozen<Rate>],
  guides: InForce,
  case: Frozen<Case>,
  subject: [Fact],
  at: Int,
) -> Int? {
  from = try case.facts.get(at)
  to = try subject.get(at)
  if from == to {
    0
  } else {
    worth(try features.get(at), rates, guides, from, to, case.known_value)
  }
}

// A difference's price, or 0 if it has no rate or guide and is small enough to do without.
spec fn worth(
  feature: Feature,
  rates: [Frozen<Rate>],
  guides: InForce,
  from: Fact,
  to: Fact,
  known_value: Value,
) -> Int? {
  if price_of(feature, rates, guides, from, to, known_value) is some(price) {
    price
  } else if feature.are_alike(from, to) and not has_any_rate(feature, rates, guides, from, to) {
    0
  } else {
    none
  }
}

spec fn price_of(
  feature: Feature,
  rates: [Frozen<Rate>],
  guides: InForce,
  from: Fact,
  to: Fact,
  known_value: Value,
) -> Int? {
  if learned_price(feature.name, rates, from, to) is some(price) { return price }
  guide = try guides.guide_for(feature.name, from, to)
  guide.price(from, to, known_value)
}

spec fn learned_price(feature: Str, rates: [Frozen<Rate>], from: Fact, to: Fact) -> Int? {
  rate = try rate_for(feature, rates, from, to)
  if is_wider(rate, from, to) { none } else { rate.price(from, to) }
}

spec fn rate_for(feature: Str, rates: [Frozen<Rate>], from: Fact, to: Fact) -> Frozen<Rate>? {
  rates.first_where(rate => rate.feature == feature and rate.price(from, to) is not none)
}

spec fn has_any_rate_at(
  features: [Feature],
  rates: [Frozen<Rate>],
  guides: InForce,
  case: Frozen<Case>,
  subject: [Fact],
  at: Int,
) -> Bool {
  (features.get(at), case.facts.get(at), subject.get(at)) is (some(feature), some(from), some(to))
    and has_any_rate(feature, rates, guides, from, to)
}

// Whether a rate was learned or a guide is in force for a difference, however narrow its span.
spec fn has_any_rate(
  feature: Feature,
  rates: [Frozen<Rate>],
  guides: InForce,
  from: Fact,
  to: Fact,
) -> Bool {
  rate_for(feature.name, rates, from, to) is not none
    or guides.guide_for(feature.name, from, to) is not none
}

spec fn is_wider(rate: Rate, from: Fact, to: Fact) -> Bool {
  (rate.span, from, to) is (some(span), :number(start), :number(end))
    and (end > start + span or end < start - span)
}

// Whether a difference has a line, which has a price unless the two facts are alike.
spec fn lists(lines: [Adjustment], feature: Feature, from: Fact, to: Fact) -> Bool {
  from == to or any line in lines {
    line.feature == feature.name
      and line.from == from
      and line.to == to
      and (line.is_priced() or feature.are_alike(from, to))
  }
}

pub proof fn cited_guides_are_latest(
  each: Comparable,
  rates: [Frozen<Rate>],
  in_force: InForce,
  guides: [Frozen<Guide>],
) {
  require in_force.has_latest_of(guides)
  claim if each.uses_only(rates, in_force) { each.cites_latest_of(guides) }
}

pub proof fn a_match_needs_nothing(
  features: [Feature],
  rates: [Frozen<Rate>],
  guides: InForce,
  case: Frozen<Case>,
  subject: [Fact],
  max_percent: Percent,
) {
  require case.facts == subject, subject.size == features.size
  claim total_needed(features, rates, guides, case, subject) == 0
  claim gap_left(features, rates, guides, case, subject) == 0
  claim is_close(features, rates, guides, case, subject, max_percent)
}

pub proof fn the_same_facts_leave_the_same_gap(
  features: [Feature],
  rates: [Frozen<Rate>],
  guides: InForce,
  a: Frozen<Case>,
  b: Frozen<Case>,
  subject: [Fact],
) {
  require a.facts == b.facts
  claim gap_left(features, rates, guides, a, subject)
    == gap_left(features, rates, guides, b, subject)
}

pub proof fn only_a_match_has_no_lines(each: Comparable, features: [Feature], subject: [Fact]) {
  require each.lists_differences(features, subject)
  claim (each.case.facts == subject) == each.adjustments.is_empty()
}
