// Turns an estimate into a round figure that can be quoted.
import ./adjusting { AdjustedValue }

part proofs/rounding

pub type RoundingStep = Int where 1 <= it <= 1_000_000_000_000_000

// The multiple of the step that's nearest to a figure, of those that are inside its range. If there
// are none, it's the figure itself, since the cases don't support a quote outside their range.
pub fn round_within(
  figure: AdjustedValue,
  step: RoundingStep,
  low: AdjustedValue,
  high: AdjustedValue,
) -> AdjustedValue {
  require low <= figure <= high

  claim low <= result <= high
  claim is_rounded(result, figure, step, low, high)

  nearest = nearest_multiple(figure, step)
  if low <= nearest <= high { return nearest }
  next_nearest = if nearest < figure { nearest + step } else { nearest - step }
  if low <= next_nearest <= high { next_nearest } else { figure }
}

// Halves go up.
pub fn nearest_multiple(figure: AdjustedValue, step: RoundingStep) -> Int {
  claim result % step == 0 and -step < 2 * (result - figure) <= step

  (figure + step / 2) / step * step
}
