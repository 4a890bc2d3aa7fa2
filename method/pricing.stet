// Prices one difference between a case and the subject, by a learned rate or by a guide.
import ./cases { Fact, Feature, Number, Value, largest }
import ./editions { InForce, is_latest }
import ./guides { Guide }
import ./rate_index { RateIndex }
import ./rates { Rate, reach_across }

part proofs/pricing

// One line of the table: the case has `from`, the subject has `to`, and that's worth `amount`.
pub data Adjustment {
  feature: Text,
  from: Fact,
  to: Fact,
  amount: Int where -largest <= it <= largest,
  // The amount comes from a learned rate or from a guide, and never from both. A line has neither
  // if its two numbers are alike, and there's no rate or guide for them. The amount is then 0.
  rate: Frozen<Rate>?,
  guide: Frozen<Guide>? = none,
}

pub fn Adjustment.is_priced(self) -> Bool { @rate is not none or @guide is not none }

// Why a case can't be used: it differs in this feature and nothing says what that's worth, it
// differs in this one by more than the span of any rate or guide for it, or it needs more
// adjustment than is allowed.
pub type Obstacle = no_rate(Text) | beyond_span(Text) | too_far

// All that can price a difference in one estimate.
pub data Prices { learned: RateIndex, guides: read InForce }

pub fn Prices.of(rates: [Frozen<Rate>], guides: InForce) -> Prices {
  from guides

  claim identical(result.learned.rates, rates) and identical(result.guides, guides)

  Prices { learned: RateIndex.of(rates), guides }
}

// What prices a difference, or why nothing does.
type Basis =
  | learned(read Frozen<Rate>)
  // The guide, and its price.
  | guided(Frozen<Guide>, i128)
  | within_tolerance
  | beyond_span
  | no_rate

inline fn Prices.basis_for(
  self,
  feature: Feature,
  from: Fact,
  to: Fact,
  known_value: Value,
) -> Basis {
  proved require from != to

  learned = @learned.rate_for(feature.name, from, to)
  if learned is some(rate) and rate.covers(from, to) { return :learned(rate) }
  if @guides.guide_for(feature.name, from, to) is some(guide) {
    // This holds within the tolerance too, or the widest differences would look like the smallest.
    price = guide.price(from, to, known_value) else return :beyond_span
    return :guided(guide, price)
  }

  if learned is not none { return :beyond_span }

  // To leave a real difference unpriced would make the case look closer than it is.
  if feature.are_alike(from, to) { :within_tolerance } else { :no_rate }
}

// The line for one difference, in a case of this value.
pub fn Prices.adjustment(
  self,
  feature: Feature,
  from: Fact,
  to: Fact,
  known_value: Value,
) -> Adjustment fails Obstacle {
  proved require from != to

  spec worth = @worth(feature, from, to, known_value)

  claim succeeds == (worth is some(amount) and amount.abs() <= largest)
  claim if succeeds {
    worth == result.amount
      and result.feature == feature.name
      and result.from == from
      and result.to == to
  }

  claim if succeeds {
    result.is_priced_as_listed(known_value) and result.comes_from(self)
  }

  claim if succeeds {
    result.is_priced() == (@price_of(feature, from, to, known_value) is not none)
  }

  claim if succeeds { result.terms() == @terms_for(feature, from, to) }
  claim if succeeds { result.is_priced() or feature.are_alike(from, to) }
  claim if fails obstacle {
    match obstacle {
      :no_rate(name) =>
        name == feature.name and worth is none and not @has_any_rate(feature, from, to)
      :beyond_span(name) =>
        name == feature.name and worth is none and @has_any_rate(feature, from, to)
      :too_far => worth is not none
    }
  }

  match @basis_for(feature, from, to, known_value) {
    :learned(rate) => {
      amount = amount_of(rate.price(from, to) else never)
      Adjustment { feature: feature.name, from, to, amount, rate }
    }
    :guided(guide, price) => Adjustment {
      feature: feature.name,
      from,
      to,
      amount: amount_of(price),
      rate: none,
      guide,
    }
    :within_tolerance => Adjustment { feature: feature.name, from, to, amount: 0, rate: none }
    :beyond_span => fail :beyond_span(feature.name)
    :no_rate => fail :no_rate(feature.name)
  }
}

fn amount_of(price: i128) -> Number fails Obstacle {
  // That's more than any case is worth, so it's over any limit.
  if price < -largest or price > largest { fail :too_far }
  Int(price)
}

// Whether no rate or guide prices a difference, and it's outside the tolerance or wider than a
// span.
pub fn Prices.lacks_rate(self, feature: Feature, from: Fact, to: Fact, known_value: Value) -> Bool {
  claim result == (from != to and @worth(feature, from, to, known_value) is none)

  from != to and @basis_for(feature, from, to, known_value) is :beyond_span | :no_rate
}
