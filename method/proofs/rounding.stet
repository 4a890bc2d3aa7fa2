// Says what a rightly rounded figure is.
part of rounding

// Whether a quote is the nearest to a figure of the multiples in a range, and the higher of two
// that tie, or is the figure itself because there are none.
pub spec fn is_rounded(quote: Int, figure: Int, step: RoundingStep, low: Int, high: Int) -> Bool {
  (quote % step == 0 or quote == figure) and every other in low..=high {
    if other % step == 0 {
      (miss, other_miss) = ((quote - figure).abs(), (other - figure).abs())
      quote % step == 0 and (miss < other_miss or (miss == other_miss and quote >= other))
    }
  }
}
