// Adjusts one past case to the subject, and judges whether it's close.
import ./cases { Case, Fact, Feature, Value, fits, largest }
import ./editions { is_latest }
import ./guides { Guide }
import ./pricing { Adjustment, Obstacle, Prices, Terms }
import ./rates { reach_across }

part proofs/adjusting

// What a line would be worth in a case of this value, which only matters to a percentage.
fn amount_on(line: Adjustment, value: Value) -> i128 {
  proved require any own: Value { line.is_priced_as_listed(own) }

  claim result == worth_on(line.terms(), value)

  guide = line.guide else return line.amount
  if guide.gain is :units(_) { return line.amount }
  guide.price(line.from, line.to, value) else never
}

// How wide a priced difference is, rounded up to a whole percent of its rate's or its guide's span.
// A change of category has no span, and counts in full.
fn percent_of_span(line: Adjustment) -> Percent {
  proved require line.is_priced() and any own: Value { line.is_priced_as_listed(own) }

  claim result == share_of_span(line.terms())
  claim line.from == line.to or result >= 1

  span: Int? = if line.guide?.scope is some(:number(_, width)) { width } else { line.rate?.span }
  (some(widest), :number(from), :number(to)) = (span, line.from, line.to) else return 100
  (to - from).abs().mul_div(100, widest, :ceiling) else never
}

// A case's adjustments can at most double its value.
pub type AdjustedValue = Int where 0 <= it <= 2 * largest

// A past case, with an adjustment for each way in which it differs from the subject.
pub type Comparable {
  pub readonly case: Frozen<Case>,
  pub readonly adjustments: List<Adjustment>,
  pub readonly adjusted_value: AdjustedValue,
  // How far the case is from the subject. Opposite adjustments don't cancel here.
  pub readonly total_adjustment: Value,
  // The differences that have no price, each as a whole percent of its tolerance, added up.
  pub readonly unpriced_gap: Int where it >= 0,
  // The total adjustment with each percentage worked out on the estimate's common value, so that a
  // low price can't make a case look close. It stops at the largest value.
  pub readonly ranking_total: Value = 0,
  // The priced differences that add 0 to that, each as a whole percent of its span, added up.
  pub readonly zero_gap: Int where it >= 0 = 0,
}
  claim @case.known_value + @adjustments.sum(line => line.amount) == @adjusted_value
  claim @total_adjustment == @adjustments.sum(line => line.amount.abs())
  claim every line in @adjustments { line.is_priced_as_listed(@case.known_value) }
  claim every line in @adjustments { line.from != line.to }
  claim (@unpriced_gap == 0) == every line in @adjustments { line.is_priced() }

// Fills in the ranking total and the zero gap, which have to wait until every close case is known.
internal fn Comparable.rank_on(edit self, common_value: Value) {
  claim @has_table_of(old self) and @is_ranked_on(common_value)

  // Every difference counts against a case in one way or another.
  claim (@ranking_total == 0 and @unpriced_gap == 0 and @zero_gap == 0) == @adjustments.is_empty()

  var total: Value = 0, zero_gap = 0
  for at, line in @adjustments {
    invariant total == min(largest, @terms()[..at].sum(each => worth_on(each, common_value).abs()))
    invariant zero_gap == @terms()[..at].sum(each => zero_gap_on(each, common_value))
    invariant (total == 0 and zero_gap == 0)
      == every done in @adjustments[..at] { not done.is_priced() }

    amount = amount_on(line, common_value)
    total = Int(min(total + amount.abs(), largest))
    if amount == 0 and line.is_priced() { zero_gap += percent_of_span(line) }
  }

  @ranking_total = total
  @zero_gap = zero_gap
}

// Over 100, a case could be adjusted to less than nothing.
pub type Percent = Int where 0 <= it <= 100

// All that it takes to adjust any case to one subject, and to judge whether it's close.
pub type Adjuster {
  pub readonly features: [Feature],
  pub readonly subject: [Fact],
  pub readonly prices: Prices,
  pub readonly max_percent: Percent,
}
  claim fits(@features, @subject)

pub fn Adjuster.new(
  features: [Feature],
  subject: [Fact],
  take prices: Prices,
  max_percent: Percent,
) -> Adjuster {
  proved require fits(features, subject)

  // Other claims are written in terms of an adjuster, so they rely on this one.
  claim identical(result.features, features) and identical(result.subject, subject)
  claim identical(result.prices, old prices) and result.max_percent == max_percent

  Adjuster { features, subject, prices, max_percent }
}

pub fn Adjuster.adjust(self, case: Frozen<Case>) -> Comparable fails Obstacle {
  require case.facts.size == @features.size

  claim succeeds == @is_close(case)
  claim if succeeds { identical(result.case, case) and @gives(result) }
  claim if fails obstacle { @is_true_of(obstacle, case) }

  var adjustments = List<Adjustment>(), net: i128 = 0, total: i128 = 0, unpriced_gap = 0
  for at, feature in @features {
    invariant total == range_list(0, at).sum(done => (@worth_at(case, done) else 0).abs())

    // Each difference so far has its line.
    invariant every done in 0..at {
      lists(adjustments, @features[done], case.facts[done], @subject[done])
    }

    // Nothing else has one.
    invariant adjustments.size
      == range_list(0, at).count(done => case.facts.get(done) != @subject.get(done))

    invariant adjustments.map(line => line.terms()) == @terms_up_to(at, case.facts)

    if case.facts[at] == @subject[at] { continue }
    line = @prices.adjustment(feature, case.facts[at], @subject[at], case.known_value)
    net += line.amount
    total += line.amount.abs()
    if not line.is_priced() { unpriced_gap += feature.percent_apart(line.from, line.to) }
    adjustments.push(line)
  }

  if total * 100 > i128(case.known_value) * @max_percent { fail :too_far }
  Comparable {
    case,
    adjustments,
    adjusted_value: case.known_value + Int(net),
    total_adjustment: Int(total),
    unpriced_gap,
  }
}

spec fn worth_on(terms: Terms, value: Value) -> Int {
  match (terms.rate, terms.guide) {
    (some(rate), _) => rate.price(terms.from, terms.to) else 0
    (none, some(guide)) => guide.price(terms.from, terms.to, value) else 0
    (none, none) => 0
  }
}

spec fn zero_gap_on(terms: Terms, value: Value) -> Int {
  is_priced = terms.rate is not none or terms.guide is not none
  if is_priced and worth_on(terms, value) == 0 { share_of_span(terms) } else { 0 }
}

spec fn share_of_span(terms: Terms) -> Int {
  match (terms.from, terms.to, terms.rate?.span, terms.guide?.scope) {
    (:number(from), :number(to), some(span), _) => (100 * (to - from).abs()).ceil_div(span)
    (:number(from), :number(to), _, some(:number(_, span))) =>
      (100 * (to - from).abs()).ceil_div(span)
    else => 100
  }
}

// Whether the ranking total and the zero gap are what the lines give in a case of this value.
pub spec fn Comparable.is_ranked_on(self, value: Value) -> Bool {
  @ranking_total == min(largest, @terms().sum(each => worth_on(each, value).abs()))
    and @zero_gap == @terms().sum(each => zero_gap_on(each, value))
}

// Whether the two are the same in all but their ranking.
internal spec fn Comparable.has_table_of(self, other: Comparable) -> Bool {
  identical(@case, other.case)
    and identical(@adjustments, other.adjustments)
    and @total_adjustment == other.total_adjustment
    and @unpriced_gap == other.unpriced_gap
}

// Whether each guide that's cited is the latest of these for its line's difference, and none of
// them is about a line that has no price.
pub spec fn Comparable.cites_latest_of(self, guides: [Frozen<Guide>]) -> Bool {
  opaque

  every line in @adjustments {
    if line.guide is some(guide) {
      is_latest(guide, guides, line.feature, line.from, line.to)
    } else if line.rate is none {
      every guide in guides { not guide.is_about(line.feature, line.from, line.to) }
    }
  }
}

// Whether no line is for a wider difference than the pairs that it lists span.
pub spec fn Comparable.is_within_evidence(self, features: [Feature]) -> Bool {
  every line in @adjustments {
    if (line.rate, line.from, line.to) is (some(rate), :number(from), :number(to)) {
      any at, feature in features {
        feature.name == line.feature and reach_across(rate.pairs, at, (to - from).abs())
      }
    }
  }
}

pub proof fn cited_guides_are_latest(each: Comparable, prices: Prices, guides: [Frozen<Guide>]) {
  require prices.guides.has_latest_of(guides)
  claim if each.uses_only(prices) { each.cites_latest_of(guides) }
}
