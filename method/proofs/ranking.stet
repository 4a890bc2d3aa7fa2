// Says what the ranking figures and the order have to be, and what else holds of a comparable.
part of ranking

// Whether fewer than half of the cases are worth less than this, and at least half no more.
pub spec fn is_common_value(value: Int, close: [Frozen<Case>]) -> Bool {
  2 * close.count(case => case.known_value < value)
    < close.size
    <= 2 * close.count(case => case.known_value <= value)
}

// Whether the ranking total and the zero gap are what the lines give in a case of this value.
pub spec fn Comparable.is_ranked_on(self, value: Value) -> Bool {
  terms = @adjusted().terms()
  @ranking_total == min(largest, terms.sum(each => worth_on(each, value).abs()))
    and @zero_gap == terms.sum(each => zero_gap_on(each, value))
}

spec fn worth_on(terms: Terms, value: Value) -> Int {
  match (terms.rate, terms.guide) {
    (some(rate), _) => rate.price(terms.from, terms.to) else 0
    (none, some(guide)) => guide.price(terms.from, terms.to, value) else 0
    (none, none) => 0
  }
}

spec fn zero_gap_on(terms: Terms, value: Value) -> Int {
  is_priced = terms.rate is not none or terms.guide is not none
  if is_priced and worth_on(terms, value) == 0 { share_of_span(terms) } else { 0 }
}

spec fn share_of_span(terms: Terms) -> Int {
  match (terms.from, terms.to, terms.rate?.span, terms.guide?.scope) {
    (:number(from), :number(to), some(span), _) => (100 * (to - from).abs()).ceil_div(span)
    (:number(from), :number(to), _, some(:number(_, span))) =>
      (100 * (to - from).abs()).ceil_div(span)
    else => 100
  }
}

pub spec fn is_closest_first(close: [Comparable]) -> Bool {
  every later in 0..close.size {
    every earlier in 0..later { is_as_close(close[earlier], close[later]) }
  }
}

pub spec fn is_as_close(a: Comparable, b: Comparable) -> Bool {
  if a.ranking_total != b.ranking_total { return a.ranking_total < b.ranking_total }
  if a.unpriced_gap != b.unpriced_gap { return a.unpriced_gap < b.unpriced_gap }
  if a.zero_gap != b.zero_gap { return a.zero_gap < b.zero_gap }
  wins_a_tie(a.case, b.case)
}

// Whether a case is newer than another, or has the same date and no higher an id.
pub spec fn wins_a_tie(a: Case, b: Case) -> Bool {
  a.date > b.date or (a.date == b.date and a.id <= b.id)
}

// Whether a case has nothing against it just when it has no lines.
pub spec fn counts_every_line(each: Comparable) -> Bool {
  (each.ranking_total == 0 and each.unpriced_gap == 0 and each.zero_gap == 0)
    == each.adjustments.is_empty()
}

// A comparable without its ranking figures.
internal spec fn Comparable.adjusted(self) -> Adjusted {
  Adjusted {
    case: @case,
    adjustments: @adjustments,
    adjusted_value: @adjusted_value,
    total_adjustment: @total_adjustment,
    unpriced_gap: @unpriced_gap,
  }
}

// Whether a case is close, and its table is the one that this adjuster has to give it.
pub spec fn is_adjusted(each: Comparable, adjuster: Adjuster) -> Bool {
  adjuster.gives(each.adjusted())
}

pub spec fn Comparable.lists_differences(self, features: [Feature], subject: [Fact]) -> Bool {
  @adjusted().lists_differences(features, subject)
}

pub spec fn Comparable.cites_latest_of(self, guides: [Frozen<Guide>]) -> Bool {
  opaque

  every line in @adjustments { line.cites_latest_of(guides) }
}

pub spec fn Comparable.is_within_evidence(self, features: [Feature]) -> Bool {
  every line in @adjustments { line.is_within_evidence(features) }
}

// What's true of an adjuster's rates and guides is true of those that its lines cite.
pub proof fn lines_have_their_evidence(
  adjuster: Adjuster,
  known: [Frozen<Case>],
  guides: [Frozen<Guide>],
  min_pairs: Int,
) {
  require adjuster.prices.guides.has_latest_of(guides)
  require every rate in adjuster.prices.learned.rates {
    rate.rests_on(adjuster.features, known, min_pairs)
  }

  claim every each: Comparable {
    if each.adjusted().uses_only(adjuster.prices) { each.cites_latest_of(guides) }
  }

  claim every each: Comparable {
    if is_adjusted(each, adjuster) {
      every line in each.adjustments {
        if line.rate is some(rate) { rate.rests_on(adjuster.features, known, min_pairs) }
      }
    }
  }
}

proof fn middle_is_common(values: [Value], close: [Frozen<Case>]) {
  require not values.is_empty(), is_permutation(values, close.map(case => case.known_value))
  require every later in 0..values.size {
    every earlier in 0..later { values[earlier] <= values[later] }
  }

  claim is_common_value(values[(values.size - 1) / 2], close)

  middle = (values.size - 1) / 2
  prove values[middle..].count(value => value < values[middle]) == 0
  prove values[..middle + 1].count(value => value <= values[middle]) == middle + 1
}
