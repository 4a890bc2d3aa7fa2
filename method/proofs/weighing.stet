// Says what the weights and their mean have to be.
part of weighing

// Whether each weight is 100 * h / (h + its case's total adjustment), rounded up.
pub spec fn are_weights_of(weights: [Weight], chosen: [Comparable]) -> Bool {
  if chosen.is_empty() or weights.size != chosen.size { return false }
  h = max(1, chosen.sum(each => each.case.known_value) / chosen.size / 20)
  every at, each in chosen {
    (weights[at] - 1) * (h + each.total_adjustment)
      < 100 * h
      <= weights[at] * (h + each.total_adjustment)
  }
}

pub spec fn is_mean_of(mean: Int, chosen: [Comparable], weights: [Weight]) -> Bool {
  is_nearest(mean, sum_up_to(chosen.size, chosen, weights), weights.sum())
}

spec fn sum_up_to(end: Int, chosen: [Comparable], weights: [Weight]) -> Int {
  range_list(0, end).sum(at => (chosen.get(at)?.adjusted_value else 0) * (weights.get(at) else 0))
}
