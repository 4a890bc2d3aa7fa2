// Turns an estimate into a round figure that can be quoted.
import ./adjusting { AdjustedValue }

part proofs/rounding

pub type RoundingStep = Int where 1 <= it <= 1_000_000_000_000_000

// A figure to quote, and which way the rounding went.
pub data Quote { value: AdjustedValue, way: Way }
pub type Way = nearest | nearest_inside | not_rounded

// The multiple of the step that's nearest to a figure, of those that are inside its range. If there
// are none, it's the figure itself, since the cases don't support a quote outside their range.
pub fn round_within(
  figure: AdjustedValue,
  step: RoundingStep,
  low: AdjustedValue,
  high: AdjustedValue,
) -> Quote {
  require low <= figure <= high

  claim low <= result.value <= high
  claim is_rounded(result.value, figure, step, low, high)

  nearest = nearest_multiple(figure, step)
  if low <= nearest <= high { return Quote { value: nearest, way: :nearest } }
  next_nearest = if nearest < figure { nearest + step } else { nearest - step }
  if low <= next_nearest <= high { return Quote { value: next_nearest, way: :nearest_inside } }
  Quote { value: figure, way: :not_rounded }
}

// Halves go up.
fn nearest_multiple(figure: AdjustedValue, step: RoundingStep) -> Int {
  claim result % step == 0 and -step < 2 * (result - figure) <= step

  (figure + step / 2) / step * step
}
