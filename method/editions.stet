// Finds the edition of a guide that's in force.
import ./cases { Fact }
import ./guides { Guide, Topic, are_oldest_first, topic_of }

// The latest of the guides that it has been given, for each thing that they price.
pub type InForce { latest: Map<Topic, Frozen<Guide>> = Map() }
  claim every topic, guide in @latest { guide.topic() == topic }

// The guides have to be oldest first.
pub fn InForce.of(guides: [Frozen<Guide>]) -> InForce {
  claim identical(after(guides), some(result))
  claim if are_oldest_first(guides) { result.has_latest_of(guides) }

  var in_force = InForce {}
  in_force.add_all(guides, proof_only([]))
  proof last_editions_are_kept(guides)
  in_force
}

// Each of these replaces any edition that came before it.
pub fn InForce.add_all(edit self, newer: [Frozen<Guide>], earlier: ProofOnly<List<Frozen<Guide>>>) {
  proved require identical(after(earlier), some(self))

  claim identical(after(earlier + newer), some(self))

  for at, guide in newer {
    invariant identical(after(earlier + newer[..at]), some(self))

    @add(guide)
  }
}

fn InForce.add(edit self, guide: Frozen<Guide>) { @latest[guide.topic()] = guide }

// The guide for a difference in this feature, whether or not its span is wide enough.
pub fn InForce.guide_for(self, feature: Str, from: Fact, to: Fact) -> Frozen<Guide>? {
  claim if result is some(guide) { guide.is_about(feature, from, to) }

  // This spares a history with no guides from building a topic for each case.
  if @latest.is_empty() { return none }
  @latest.get(try topic_of(feature, from, to))
}

// The rest is only for the proofs.

// Whether each difference gets the latest of these guides that's about it, if any is.
pub spec fn InForce.has_latest_of(self, guides: [Frozen<Guide>]) -> Bool {
  every feature: Text {
    every from: Fact {
      every to: Fact {
        match @guide_for(feature, from, to) {
          some(guide) => is_latest(guide, guides, feature, from, to)
          none => every guide in guides { not guide.is_about(feature, from, to) }
        }
      }
    }
  }
}

// Whether a guide is one of these, is about a difference, and has no later edition among them.
pub spec fn is_latest(
  guide: Frozen<Guide>,
  guides: [Frozen<Guide>],
  feature: Str,
  from: Fact,
  to: Fact,
) -> Bool {
  guides.has(guide) and guide.is_about(feature, from, to) and every other in guides {
    if other.is_about(feature, from, to) { other.date <= guide.date }
  }
}

// What's in force once these guides have been added in turn.
pub spec fn after(guides: [Frozen<Guide>]) -> InForce? {
  last = guides.last() else return InForce {}
  added(try after(guides[..guides.size - 1]), last)
}

fn added(take in_force: InForce, guide: Frozen<Guide>) -> InForce? {
  in_force.add(guide)
  in_force
}

proof fn last_editions_are_kept(guides: [Frozen<Guide>]) {
  claim if are_oldest_first(guides) and after(guides) is some(in_force) {
    every topic: Topic {
      match in_force.latest.get(topic) {
        some(guide) => guides.has(guide) and guide.topic() == topic and every other in guides {
          if other.topic() == topic { other.date <= guide.date }
        }
        none => every guide in guides { guide.topic() != topic }
      }
    }
  }

  if not guides.is_empty() { last_editions_are_kept(guides[..guides.size - 1]) }
}
