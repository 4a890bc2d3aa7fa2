// Says which of two cases is the better partner for a newcomer. This is only about pairing, and has
// no part in the order of an estimate's cases.
import ./cases { Case, Fact, Feature }
import ./differences { Difference }
import ./pairs { pair_of }

part proofs/partners

// How well two cases would show one difference: how far apart they are in the other features, and
// how far in the studied one.
pub data Fit { mismatch: Int, gap: Int }

// It's none unless the two differ in the studied feature, and in no other.
pub inline fn fit_between(features: [Feature], studied: Size, a: Case, b: Case) -> Fit? {
  require studied < features.size, a.facts.size == features.size, b.facts.size == features.size

  if not differ_only_in(features, studied, a.facts, b.facts) { return none }
  gap = if (a.facts[studied], b.facts[studied]) is (:number(x), :number(y)) {
    (x - y).abs()
  } else {
    1
  }

  Fit { mismatch: mismatch(features, studied, a.facts, b.facts), gap }
}

// The better partner is the closer in the other features, and after that the further in the studied
// one, where noise in the values matters least. Cases come in order of date and then of id, so a
// tie goes to the one that came first.
pub inline fn is_better_partner(fit: Fit, case: Case, rival_fit: Fit, rival: Case) -> Bool {
  if fit.mismatch != rival_fit.mismatch { return fit.mismatch < rival_fit.mismatch }
  if fit.gap != rival_fit.gap { return fit.gap > rival_fit.gap }
  (case.date, case.id[..]) < (rival.date, rival.id[..])
}

// The whole rule, for any cases at all: whether a newcomer would take this one, and not its rival,
// if it has one.
pub fn would_choose(
  features: [Feature],
  difference: Difference,
  newcomer: Frozen<Case>,
  case: Frozen<Case>,
  rival: Frozen<Case>?,
) -> Bool {
  fit = fit_if_eligible(features, difference, newcomer, case) else return false
  other = rival else return true
  other_fit = fit_if_eligible(features, difference, newcomer, other) else return true
  is_better_partner(fit, case, other_fit, other)
}

// It first checks what a matcher already knows of its own cases: that they fit the features, and
// that the difference is about them both.
pub fn fit_if_eligible(
  features: [Feature],
  difference: Difference,
  newcomer: Frozen<Case>,
  case: Frozen<Case>,
) -> Fit? {
  if pair_of(difference, case, newcomer) is none { return none }
  if case.facts.size != features.size or newcomer.facts.size != features.size { return none }
  fit_between(features, difference.feature, case, newcomer)
}

pub fn differ_only_in(features: [Feature], studied: Size, a: [Fact], b: [Fact]) -> Bool {
  require a.size == features.size, b.size == features.size

  features.size.all_below(at => features[at].are_alike(a[at], b[at]) == (at != studied))
}

// Adds up the small differences in the other numbers, each as a whole percentage of its tolerance.
fn mismatch(features: [Feature], studied: Size, a: [Fact], b: [Fact]) -> Int {
  require a.size == features.size, b.size == features.size
  proved require differ_only_in(features, studied, a, b)

  claim result >= 0

  var total = 0
  for at, feature in features {
    // No gap is over 100 percent, so the total can't overflow.
    invariant 0 <= total <= 100 * at

    if at != studied { total += feature.percent_apart(a[at], b[at]) }
  }

  total
}
