// Finds the edition of a guide that's in force.
import ./cases { Fact }
import ./differences { Topic }
import ./guides { Guide, are_oldest_first }

part proofs/editions

// The latest of the guides that it has been given, for each thing that they price.
pub type InForce { latest: Map<Topic, Frozen<Guide>> = Map() }
  claim every topic, guide in @latest { guide.topic() == topic }

// The guides have to be oldest first.
pub fn InForce.of(guides: [Frozen<Guide>]) -> InForce {
  claim identical(after(guides), some(result))
  claim if are_oldest_first(guides) { result.has_latest_of(guides) }

  var in_force = InForce {}
  in_force.add_all(guides, proof_only([]))
  proof last_editions_are_kept(guides)
  in_force
}

// Each of these replaces any edition that came before it.
pub fn InForce.add_all(edit self, newer: [Frozen<Guide>], earlier: ProofOnly<List<Frozen<Guide>>>) {
  proved require identical(after(earlier), some(self))

  claim identical(after(earlier + newer), some(self))

  for at, guide in newer {
    invariant identical(after(earlier + newer[..at]), some(self))

    @add(guide)
  }
}

fn InForce.add(edit self, guide: Frozen<Guide>) { @latest[guide.topic()] = guide }

// The guide for a difference in this feature, whether or not its span is wide enough.
pub fn InForce.guide_for(self, feature: Str, from: Fact, to: Fact) -> Frozen<Guide>? {
  claim if result is some(guide) { guide.is_about(feature, from, to) }

  // A guide's topic says what it's about.
  proof topics_find_their_guides(feature, from, to)

  // This spares a history with no guides from building a topic for each case.
  if @latest.is_empty() { return none }
  @latest.get(try Topic.between(feature, from, to))
}
