// Combines the chosen cases into one value.
import ./cases { Value }
import ./ranking { Comparable }
import ./rates { is_nearest }

part proofs/weighing

// A case that needs no adjustment has the full weight.
pub const full_weight = 100
pub type Weight = Int where 1 <= it <= full_weight

// A case's weight halves when its total adjustment is a twentieth of the cases' mean value. Plain
// 1 / adjustment would let a single exact match silence all the others.
pub fn weights(chosen: [Comparable]) -> List<Weight> {
  require not chosen.is_empty()

  claim are_weights_of(result, chosen)

  // A case never counts for more than one that needs less adjustment.
  claim every a in 0..chosen.size {
    every b in 0..chosen.size {
      if chosen[a].total_adjustment <= chosen[b].total_adjustment { result[a] >= result[b] }
    }
  }

  mean_value = chosen.sum(each => i128(each.case.known_value)) / chosen.size
  half_point = max(1, Int(mean_value / 20))
  chosen.map(each => weight(each.total_adjustment, half_point))
}

fn weight(total_adjustment: Value, half_point: Value) -> Weight {
  require half_point >= 1

  full_weight.mul_div(half_point, half_point + total_adjustment, :ceiling) else never
}

// The weighted mean of the adjusted values, to the nearest whole unit, with halves going up.
pub fn weighted_mean(chosen: [Comparable], weights: [Weight]) -> Int {
  require not chosen.is_empty(), weights.size == chosen.size

  claim is_mean_of(result, chosen, weights)
  claim any each in chosen { each.adjusted_value <= result }
  claim any each in chosen { each.adjusted_value >= result }

  var weighted_sum: i128 = 0, total_weight: i128 = 0
  spec low = chosen.map(each => Int(each.adjusted_value)).min() else 0
  spec high = chosen.map(each => Int(each.adjusted_value)).max() else 0
  for at, each in chosen {
    invariant total_weight >= at and low * total_weight <= weighted_sum <= high * total_weight
    invariant total_weight == weights[..at].sum() and weighted_sum == sum_up_to(at, chosen, weights)

    weighted_sum += i128(each.adjusted_value) * weights[at]
    total_weight += weights[at]
  }

  Int((2 * weighted_sum + total_weight) / (2 * total_weight))
}
