// Adjusts one past case to the subject, and judges whether it's close.
import ./cases { Case, Fact, Feature, Value, largest }
import ./rates { Rate }

// One line of the table: the case has `from`, the subject has `to`, and that's worth `amount`.
pub data Adjustment {
  feature: Text,
  from: Fact,
  to: Fact,
  amount: Int where -largest <= it <= largest,
  // It's none if the two numbers are alike and no rate was learned. The amount is then 0.
  rate: Frozen<Rate>?,
}

// A past case, with an adjustment for each way in which it differs from the subject.
pub type Comparable {
  pub readonly case: Frozen<Case>,
  pub readonly adjustments: List<Adjustment>,
  pub readonly adjusted_value: Int where 0 <= it <= 2 * largest,
  // How far the case is from the subject. Opposite adjustments don't cancel here.
  pub readonly total_adjustment: Value,
}
  claim @case.known_value + @adjustments.sum(line => line.amount) == @adjusted_value
  claim @total_adjustment == @adjustments.sum(line => line.amount.abs())

// Why a case can't be used: it differs in this feature and nothing says what that's worth, or it
// needs more adjustment than is allowed.
pub type Obstacle = no_rate(Text) | too_far

// Over 100, a case could be adjusted to less than nothing.
pub type Percent = Int where 0 <= it <= 100

pub fn adjust(
  features: [Feature],
  rates: [Frozen<Rate>],
  case: Frozen<Case>,
  subject: [Fact],
  max_percent: Percent,
) -> Comparable fails Obstacle {
  var adjustments = List<Adjustment>(), net: i128 = 0, total: i128 = 0
  for at, feature in features {
    if case.facts[at] == subject[at] { continue }
    line = adjustment(feature, rates, case.facts[at], subject[at])
    net += line.amount
    total += line.amount.abs()
    adjustments.push(line)
  }

  if total * 100 > i128(case.known_value) * max_percent { fail :too_far }
  Comparable {
    case,
    adjustments,
    adjusted_value: case.known_value + Int(net),
    total_adjustment: Int(total),
  }
}

fn adjustment(feature: Feature, rates: [Frozen<Rate>], from: Fact, to: Fact) -> Adjustment
    fails Obstacle {
  for rate in rates {
    if rate.feature != feature.name { continue }
    price = rate.price(from, to) else continue

    // That's more than any case is worth, so it's over any limit.
    if price.abs() > largest { fail :too_far }
    return Adjustment { feature: feature.name, from, to, amount: Int(price), rate }
  }

  // To leave a real difference unpriced would make the case look closer than it is.
  if not feature.are_alike(from, to) { fail :no_rate(feature.name) }
  Adjustment { feature: feature.name, from, to, amount: 0, rate: none }
}
