// Learns the rates for each of a backtest's trials, without pairing the same cases each time.
import ./cases { Case, Feature, all_fit, known_without }
import ./catalog { Catalog }
import ./backtest_pairs { Pairing }
import ./differences { Difference }
import ./matcher { matched, other_cases_change_nothing, pairs_among }
import ./pairs { Pair }
import ./rates { Count, Rate, can_be_paired, differences_for, rate_from, rates_for }

part proofs/backtest_rates

// It keeps the history itself, so that a caller can't swap it for another between calls.
pub type Learner {
  pub readonly features: List<Feature>,
  pub readonly past: Catalog,
  saved: Map<Difference, Pairing> = Map(),
}
  claim all_fit(@features, @past.cases) and @past.cases.all_distinct(case => case.id)
  claim every difference, pairing in @saved {
    pairing.difference == difference and pairing.is_of(@features, @past.cases)
  }

// A category is common if more than one case in this many has it.
const rarity = 100

pub fn Learner.new(features: [Feature], past: [Frozen<Case>]) -> Learner {
  proved require all_fit(features, past), past.all_distinct(case => case.id)

  claim identical(result.features, features) and identical(result.past.cases, past)

  Learner { features, past: Catalog.of(past) }
}

// Returns what `rates.learn` would for one case's facts, from the others that were known on its
// date.
pub fn Learner.learn_without(
  edit self,
  left_out: Size,
  others: [Frozen<Case>],
  min_pairs: Count,
) -> List<Frozen<Rate>> {
  proved require @are_others(others, left_out)

  spec needed = differences_for(others, (old @past).cases[left_out].facts, min_pairs)
  claim identical(@features, old @features) and identical(@past.cases, old @past.cases)
  claim if can_be_paired(@features, others, needed) {
    identical(result, rates_for(@features, others, needed, min_pairs))
  }

  var rates = List<Frozen<Rate>>()
  wanted = differences_for(others, @past.cases[left_out].facts, min_pairs)
  for at, difference in wanted {
    invariant if can_be_paired(@features, others, wanted) {
      identical(rates, rates_for(@features, others, wanted[..at], min_pairs))
    }

    found = @pairs_without(difference, left_out, others)
    if rate_from(@features, difference, found, min_pairs) is some(rate) { rates.push(rate) }
  }

  rates
}

fn Learner.pairs_without(
  edit self,
  difference: Difference,
  left_out: Size,
  others: [Frozen<Case>],
) -> List<Pair> {
  proved require difference.feature < @features.size, @are_others(others, left_out)

  claim identical(@features, old @features) and identical(@past.cases, old @past.cases)
  claim every pair in result { pair.shows(@features, difference.feature, difference.change) }
  claim if matched(@features, difference, others) is some(matcher) { result == matcher.pairs }

  if not @is_worth_saving(difference) {
    case = @past.cases[left_out]
    known =
      @past.bearing_on(difference).filter(other => other.id != case.id and other.date <= case.date)
    proof filters_swap(@past.cases, difference, case)
    proof other_cases_change_nothing(@features, difference, others)
    return pairs_among(@features, difference, known)
  }

  if not @saved.has(difference) {
    @saved[difference] = Pairing.of(@features, difference, @past.cases)
  }

  end_of_day = others.size + 1
  @saved[difference].without(@features, @past.cases, left_out, end_of_day)
}

// A change between two rare categories has few cases to pair again, and there can be millions of
// those changes. A feature has only so many common categories, and the changes to one of them have
// no more pairs in all than there are cases. So what's saved grows no faster than the history.
fn Learner.is_worth_saving(self, difference: Difference) -> Bool {
  :between(from, to) = difference.change else return true
  most = max(@past.count(difference.feature, from), @past.count(difference.feature, to))
  most > @past.cases.size / rarity
}
