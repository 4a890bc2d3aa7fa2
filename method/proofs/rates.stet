// Says what a rate has to rest on, and proves that a learned one does.
part of rates

spec fn is_lower(a: Pair, b: Pair) -> Bool {
  (a.to.known_value - a.from.known_value) * b.steps
    < (b.to.known_value - b.from.known_value) * a.steps
}

spec fn middle_pairs(pairs: [Pair]) -> [Pair] {
  half = pairs.size / 2
  if pairs.size % 2 == 1 {
    [pairs[half]]
  } else if half > 0 {
    [pairs[half - 1], pairs[half]]
  } else {
    []
  }
}

// Whether a rate has enough pairs, which are made of known cases, show its change in its feature
// and little else, have no case in common, and give it its span.
pub spec fn Rate.rests_on(
  self,
  features: [Feature],
  known: [Frozen<Case>],
  min_pairs: Int,
) -> Bool {
  opaque

  @pairs.size >= min_pairs
    and (every pair in @pairs { known.has(pair.from) and known.has(pair.to) })
    and (every case in known { appearances(@pairs, case) <= 1 })
    and any at, feature in features {
      feature.name == @feature
        and is_span_of(@span, @pairs, at, @change)
        and every pair in @pairs { pair.shows(features, at, @change) }
    }
}

spec fn is_span_of(span: Steps?, pairs: [Pair], feature: Int, change: Change) -> Bool {
  match span {
    some(width) => change is :one_more
      and reach_across(pairs, feature, width)
      and not reach_across(pairs, feature, width + 1)
    none => change is not :one_more
  }
}

// Whether two of the cases in these pairs are at least this far apart in a number.
pub spec fn reach_across(pairs: [Pair], feature: Int, width: Int) -> Bool {
  any a in pairs {
    any b in pairs {
      max(number_at(b.from, feature), number_at(b.to, feature))
          - min(number_at(a.from, feature), number_at(a.to, feature))
        >= width
    }
  }
}

spec fn number_at(case: Frozen<Case>, feature: Int) -> Int {
  if case.facts.get(feature) is some(:number(number)) { number } else { 0 }
}

// The rates for these differences, each from a new matcher, so that nothing is remembered.
internal spec fn rates_for(
  features: [Feature],
  past: [Frozen<Case>],
  needed: [Difference],
  min_pairs: Count,
) -> [Frozen<Rate>] {
  needed.filter_map(
    difference => rate_from(
      features,
      difference,
      (try matched(features, difference, past)).pairs,
      min_pairs,
    )
  )
}

// Whether a new matcher gets through these cases for each difference. To a proof, it may not, since
// it could run out of memory.
internal spec fn can_be_paired(
  features: [Feature],
  past: [Frozen<Case>],
  needed: [Difference],
) -> Bool {
  every difference in needed { matched(features, difference, past) is not none }
}

proof fn rate_rests_on_its_cases(
  features: [Feature],
  past: [Frozen<Case>],
  difference: Difference,
  min_pairs: Count,
) {
  require past.all_distinct(case => case.id)
  claim if matched(features, difference, past) is some(matcher)
      and rate_from(features, difference, matcher.pairs, min_pairs) is some(rate) {
    rate.rests_on(features, past, min_pairs)
  }

  if matched(features, difference, past) is some(matcher)
      and rate_from(features, difference, matcher.pairs, min_pairs) is some(rate) {
    prove is_permutation(rate.pairs, matcher.pairs)
    prove every case in past { past.count_of(case) <= 1 }
    prove every case in past { appearances(rate.pairs, case) <= 1 } by {
      cases_are_used_once(features, difference, past, case)
    }

    pairs_are_of_given_cases(features, difference, past)
    prove every pair in rate.pairs { pair.shows(features, difference.feature, difference.change) }
    order_keeps_span(rate.span, matcher.pairs, rate.pairs, difference)
  }
}

proof fn order_keeps_span(span: Steps?, pairs: [Pair], sorted: [Pair], difference: Difference) {
  require is_permutation(sorted, pairs)
  require is_span_of(span, pairs, difference.feature, difference.change)
  claim is_span_of(span, sorted, difference.feature, difference.change)
}

spec fn steps_between(change: Change, from: Fact, to: Fact) -> Int? {
  match (change, from, to) {
    (:one_more, :number(start), :number(end)) => end - start
    (:between(a, b), :category(start), :category(end))
      if (start == a or start == b) and (end == a or end == b) => Int(start == a) - Int(end == a)
    else => none
  }
}

// Whether this is the whole number nearest to top / bottom, with halves going away from zero.
pub spec fn is_nearest(whole: Int, top: Int, bottom: Int) -> Bool {
  error = 2 * (whole * bottom - top)
  if top >= 0 { -bottom < error <= bottom } else { -bottom <= error < bottom }
}
