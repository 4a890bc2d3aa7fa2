// Turns an estimate into a round figure that can be quoted.
import ./adjusting { AdjustedValue }

pub type RoundingStep = Int where 1 <= it <= 1_000_000_000_000_000

// The multiple of the step that's nearest to a figure, of those that are inside its range. If there
// are none, it's the figure itself, since the cases don't support a quote outside their range.
pub fn round_within(
  figure: AdjustedValue,
  step: RoundingStep,
  low: AdjustedValue,
  high: AdjustedValue,
) -> AdjustedValue {
  require low <= figure <= high

  claim low <= result <= high
  claim is_rounded(result, figure, step, low, high)

  nearest = nearest_multiple(figure, step)
  if low <= nearest <= high { return nearest }
  next_nearest = if nearest < figure { nearest + step } else { nearest - step }
  if low <= next_nearest <= high { next_nearest } else { figure }
}

// Halves go up.
pub fn nearest_multiple(figure: AdjustedValue, step: RoundingStep) -> Int {
  claim result % step == 0 and -step < 2 * (result - figure) <= step

  (figure + step / 2) / step * step
}

// Whether a quote is the nearest to a figure of the multiples in a range, and the higher of two
// that tie, or is the figure itself because there are none.
pub spec fn is_rounded(quote: Int, figure: Int, step: RoundingStep, low: Int, high: Int) -> Bool {
  (quote % step == 0 or quote == figure) and every other in low..=high {
    if other % step == 0 {
      (miss, other_miss) = ((quote - figure).abs(), (other - figure).abs())
      quote % step == 0 and (miss < other_miss or (miss == other_miss and quote >= other))
    }
  }
}
