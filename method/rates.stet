// Learns what each difference is worth.
import ./cases { Case, Fact, Feature, Number, all_fit, fits, largest }
import ./catalog { Catalog }
import ./differences { Change, Difference, Topic }
import ./matcher {
  cases_are_used_once, matched, other_cases_change_nothing, pairs_among, pairs_are_of_given_cases,
}
import ./pairs { Pair, Steps, appearances }

part proofs/rates

// `steps` more of a number, or that many changes of category, add `gain` to a case's value. It's
// kept as a fraction so that each adjustment is rounded only once.
pub type Rate {
  pub readonly feature: Text,
  pub readonly change: Change,
  pub readonly gain: Int where -2 * largest <= it <= 2 * largest,
  pub readonly steps: Int where 1 <= it <= 4 * largest,
  // The widest difference that it may price: the highest number in its pairs, less the lowest.
  // It's none for a change of category.
  pub readonly span: Steps?,
  // The evidence, from the lowest gain per step to the highest.
  pub readonly pairs: List<Pair>,
}
  claim every later in 0..@pairs.size {
    every earlier in 0..later { not is_lower(@pairs[later], @pairs[earlier]) }
  }

  // It's the middle pair's rate, or the two middle ones' pooled.
  claim @pairs.size >= 1
  claim @gain == middle_pairs(@pairs).sum(pair => pair.to.known_value - pair.from.known_value)
  claim @steps == middle_pairs(@pairs).sum(pair => pair.steps)

pub type Count = Int where it >= 1

// Learns the rates that it takes to adjust these cases to the subject. A difference that has fewer
// than `min_pairs` pairs gets no rate. The cases have to be oldest first.
pub fn learn(
  features: [Feature],
  past: [Frozen<Case>],
  subject: [Fact],
  min_pairs: Count,
) -> List<Frozen<Rate>> {
  proved require all_fit(features, past), fits(features, subject)

  claim identical(
    result,
    rates_for(features, past, differences_for(past, subject, min_pairs), min_pairs),
  )
  claim can_be_paired(features, past, differences_for(past, subject, min_pairs))
  claim if past.all_distinct(case => case.id) {
    every rate in result { rate.rests_on(features, past, min_pairs) }
  }

  prove every difference: Difference {
    if past.all_distinct(case => case.id)
        and matched(features, difference, past) is some(matcher)
        and rate_from(features, difference, matcher.pairs, min_pairs) is some(rate) {
      rate.rests_on(features, past, min_pairs)
    }
  } by {
    rate_rests_on_its_cases(features, past, difference, min_pairs)
  }

  var rates = List<Frozen<Rate>>()
  catalog = Catalog.of(past)
  needed = differences_for(past, subject, min_pairs)
  for at, difference in needed {
    invariant identical(rates, rates_for(features, past, needed[..at], min_pairs))
    invariant can_be_paired(features, past, needed[..at])

    proof other_cases_change_nothing(features, difference, past)
    found = pairs_among(features, difference, catalog.bearing_on(difference))
    if rate_from(features, difference, found, min_pairs) is some(rate) { rates.push(rate) }
  }

  rates
}

internal fn rate_from(
  features: [Feature],
  difference: Difference,
  pairs: [Pair],
  min_pairs: Count,
) -> Frozen<Rate>? {
  proved require difference.feature < features.size
  proved require every pair in pairs { pair.shows(features, difference.feature, difference.change) }

  if pairs.size < min_pairs { return none }
  Difference { feature, change } = difference
  span: Steps? = if change is :one_more { span_of(pairs, feature) } else { none }
  Frozen.of(median_rate(features[feature].name, change, span, pairs))
}

// A pair runs from the lower number to the higher.
fn span_of(pairs: [Pair], feature: Size) -> Steps {
  require not pairs.is_empty()
  proved require every pair in pairs {
    pair.from.facts.get(feature) is some(:number(low))
      and pair.to.facts.get(feature) is some(:number(high))
      and low < high
  }

  claim is_span_of(result, pairs, feature, :one_more)

  lowest = pairs.map(pair => number_of(pair.from, feature)).min() else never
  highest = pairs.map(pair => number_of(pair.to, feature)).max() else never
  prove lowest <= number_of(pairs[0].from, feature) < number_of(pairs[0].to, feature) <= highest
  highest - lowest
}

fn number_of(case: Frozen<Case>, feature: Size) -> Number {
  proved require case.facts.get(feature) is some(:number(_))

  :number(number) = case.facts[feature] else never
  number
}

// Each number, and each change from a category that enough cases have to the subject's.
internal fn differences_for(
  past: [Frozen<Case>],
  subject: [Fact],
  min_pairs: Count,
) -> List<Difference> {
  proved require every case in past { case.facts.size == subject.size }

  claim every difference in result { difference.feature < subject.size }

  var found = List<Difference>()
  for feature, fact in subject {
    match fact {
      :number(_) => found.push(Difference { feature, change: :one_more })
      :category(to) => for from in other_categories(past, feature, to, min_pairs) {
        found.push(Difference { feature, change: :between(from, to) })
      }
    }
  }

  found
}

// No case is in two pairs, so a change can only have a rate if both categories have `min_pairs`
// cases. With thousands of sellers, few do.
fn other_categories(past: [Frozen<Case>], feature: Size, own: Str, min_pairs: Count) -> List<Text> {
  proved require every case in past { feature < case.facts.size }

  var counts = Map<Text, Int>()
  for case in past {
    if case.facts[feature] is :category(name) { counts.increment(name) }
  }

  if (counts.get(own) else 0) < min_pairs { return [] }
  counts.filter_map((name, count) => if name != own and count >= min_pairs { name } else { none })
}

// The rate of the middle pair, which a few odd pairs can't drag far. Two middle pairs are pooled,
// which gives a rate between theirs.
fn median_rate(feature: Str, change: Change, span: Steps?, found: [Pair]) -> Rate {
  require not found.is_empty()

  claim result.feature == feature
    and result.change == change
    and result.span == span
    and is_permutation(result.pairs, found)

  pairs = lowest_first(found)
  middle = pairs[(pairs.size - 1) / 2..pairs.size / 2 + 1]
  prove 1 <= middle.size <= 2
  gain = middle.sum(pair => pair.gain())
  steps = middle.sum(pair => Int(pair.steps))
  Rate { feature, change, gain, steps, span, pairs }
}

// A pair's own rate, and its place in a list. These are quicker to sort than the pairs themselves.
type Slope { gain: Int, steps: Steps, at: Size }

fn lowest_first(pairs: [Pair]) -> List<Pair> {
  require not pairs.is_empty()

  claim is_permutation(result, pairs)
  claim every later in 0..result.size {
    every earlier in 0..later { not is_lower(result[later], result[earlier]) }
  }

  var slopes =
    List.filled_by(pairs.size, at => Slope { gain: pairs[at].gain(), steps: pairs[at].steps, at })
  spec given = slopes
  prove identical(given.map(slope => pairs.get(slope.at) else pairs[0]), pairs)
  slopes.sort_with((a, b) => i128(a.gain) * b.steps < i128(b.gain) * a.steps)
  prove every slope in slopes {
    pairs.get(slope.at) is some(pair) and pair.gain() == slope.gain and pair.steps == slope.steps
  }

  ordered = slopes.map(slope => pairs[slope.at])
  prove identical(slopes.map(slope => pairs.get(slope.at) else pairs[0]), ordered)
  ordered
}

// What it's worth to go from one fact to another, to the nearest whole unit. Halves go away from
// zero, so the way back is worth exactly the opposite. It's none if this rate isn't for that
// change.
pub inline fn Rate.price(self, from: Fact, to: Fact) -> i128? {
  claim match steps_between(@change, from, to) {
    some(count) => result is some(price) and is_nearest(price, count * @gain, @steps)
    none => result is none
  }

  distance = (try @change.position(to)) - (try @change.position(from))
  (i128(distance) * @gain).div_round(@steps, :half_up)
}

internal fn Rate.topic(self) -> Topic { Topic.of(@feature, @change) }

// Whether this rate is for the change from one fact to another.
internal fn Rate.is_for(self, from: Fact, to: Fact) -> Bool {
  claim result == (@price(from, to) is not none)

  @change.position(from) is not none and @change.position(to) is not none
}

// Whether a difference is no wider than the span, in either direction.
pub fn Rate.covers(self, from: Fact, to: Fact) -> Bool {
  (some(span), :number(start), :number(end)) = (@span, from, to) else return true
  (end - start).abs() <= span
}
