// Says what a pair has to show.
part of pairs

// Whether the two cases are `steps` of this change apart in the studied feature, aren't alike in
// it, and are alike in every other.
internal spec fn Pair.shows(self, features: [Feature], studied: Int, change: Change) -> Bool {
  if @from.facts.size != features.size or @to.facts.size != features.size { return false }
  is_that_change = match (change, @from.facts.get(studied), @to.facts.get(studied)) {
    (:one_more, some(:number(start)), some(:number(end))) => @steps == end - start
    (:between(a, b), some(:category(start)), some(:category(end))) =>
      start == a and end == b and @steps == 1
    else => false
  }

  is_that_change and every at, feature in features {
    feature.are_alike(@from.facts[at], @to.facts[at]) == (at != studied)
  }
}

// How many times a case appears in these pairs.
pub spec fn appearances(pairs: [Pair], case: Frozen<Case>) -> Int {
  pairs.count(pair => pair.from == case) + pairs.count(pair => pair.to == case)
}
