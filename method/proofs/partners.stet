// Proves that a case and the partner that it chooses are evidence for their difference.
part of partners

pub proof fn partners_make_a_pair(
  features: [Feature],
  difference: Difference,
  newcomer: Frozen<Case>,
  case: Frozen<Case>,
) {
  require would_choose(features, difference, newcomer, case, none)
  claim pair_of(difference, case, newcomer) is some(pair)
    and pair.shows(features, difference.feature, difference.change)
}
