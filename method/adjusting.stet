// Adjusts one past case to the subject, and judges whether it's close.
import ./cases { Case, Fact, Feature, Value, fits, largest }
import ./pricing { Adjustment, Obstacle, Prices, Terms }

part proofs/adjusting

// A case's adjustments can at most double its value.
pub type AdjustedValue = Int where 0 <= it <= 2 * largest

// A close case and its table. It has no ranking figures, since those have to wait until every close
// case is known. ranking.stet then makes it a `Comparable`, where these fields are described.
pub data Adjusted {
  case: Frozen<Case>,
  adjustments: List<Adjustment>,
  adjusted_value: AdjustedValue,
  total_adjustment: Value,
  unpriced_gap: Int where it >= 0,
}

// Over 100, a case could be adjusted to less than nothing.
pub type Percent = Int where 0 <= it <= 100

// All that it takes to adjust any case to one subject, and to judge whether it's close.
pub type Adjuster {
  pub readonly features: [Feature],
  pub readonly subject: [Fact],
  pub readonly prices: Prices,
  pub readonly max_percent: Percent,
}
  claim fits(@features, @subject)

pub fn Adjuster.new(
  features: [Feature],
  subject: [Fact],
  take prices: Prices,
  max_percent: Percent,
) -> Adjuster {
  proved require fits(features, subject)

  // Other claims are written in terms of an adjuster, so they rely on this one.
  claim identical(result.features, features) and identical(result.subject, subject)
  claim identical(result.prices, old prices) and result.max_percent == max_percent

  Adjuster { features, subject, prices, max_percent }
}

pub fn Adjuster.adjust(self, case: Frozen<Case>) -> Adjusted fails Obstacle {
  require case.facts.size == @features.size

  claim succeeds == @is_close(case)
  claim if succeeds {
    identical(result.case, case) and result.is_sound() and @gives(result)
  }

  claim if fails obstacle { @is_true_of(obstacle, case) }

  var adjustments = List<Adjustment>(), net: i128 = 0, total: i128 = 0, unpriced_gap = 0
  for at, feature in @features {
    invariant total == range_list(0, at).sum(done => (@worth_at(case, done) else 0).abs())

    // The table so far agrees with itself.
    invariant net == adjustments.sum(line => line.amount)
    invariant total == adjustments.sum(line => line.amount.abs())
    invariant (unpriced_gap == 0) == every line in adjustments { line.is_priced() }
    invariant every line in adjustments {
      line.from != line.to and line.is_priced_as_listed(case.known_value)
    }

    // Each difference so far has its line.
    invariant every done in 0..at {
      lists(adjustments, @features[done], case.facts[done], @subject[done])
    }

    // Nothing else has one.
    invariant adjustments.size
      == range_list(0, at).count(done => case.facts.get(done) != @subject.get(done))

    invariant adjustments.map(line => line.terms()) == @terms_up_to(at, case.facts)

    if case.facts[at] == @subject[at] { continue }
    line = @prices.adjustment(feature, case.facts[at], @subject[at], case.known_value)
    net += line.amount
    total += line.amount.abs()
    if not line.is_priced() { unpriced_gap += feature.percent_apart(line.from, line.to) }
    adjustments.push(line)
  }

  if total * 100 > i128(case.known_value) * @max_percent { fail :too_far }
  Adjusted {
    case,
    adjustments,
    adjusted_value: case.known_value + Int(net),
    total_adjustment: Int(total),
    unpriced_gap,
  }
}
