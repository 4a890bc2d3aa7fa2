// Proves that the guide in force is the latest edition.
part of editions

// Whether each difference gets the latest of these guides that's about it, if any is.
pub spec fn InForce.has_latest_of(self, guides: [Frozen<Guide>]) -> Bool {
  every feature: Text {
    every from: Fact {
      every to: Fact {
        match @guide_for(feature, from, to) {
          some(guide) => is_latest(guide, guides, feature, from, to)
          none => every guide in guides { not guide.is_about(feature, from, to) }
        }
      }
    }
  }
}

// Whether a guide is one of these, is about a difference, and has no later edition among them.
pub spec fn is_latest(
  guide: Frozen<Guide>,
  guides: [Frozen<Guide>],
  feature: Str,
  from: Fact,
  to: Fact,
) -> Bool {
  guides.has(guide) and guide.is_about(feature, from, to) and every other in guides {
    if other.is_about(feature, from, to) { other.date <= guide.date }
  }
}

// What's in force once these guides have been added in turn.
pub spec fn after(guides: [Frozen<Guide>]) -> InForce? {
  last = guides.last() else return InForce {}
  with_guide(try after(guides[..guides.size - 1]), last)
}

// A claim can't call a method that edits, so it calls `add` through this.
fn with_guide(take in_force: InForce, guide: Frozen<Guide>) -> InForce? {
  in_force.add(guide)
  in_force
}

// To look a guide up by its topic finds just those that are about a difference.
proof fn topics_find_their_guides(feature: Str, from: Fact, to: Fact) {
  claim every guide: Guide {
    (Topic.between(feature, from, to) == some(guide.topic())) == guide.is_about(feature, from, to)
  }
}

proof fn last_editions_are_kept(guides: [Frozen<Guide>]) {
  claim if are_oldest_first(guides) and after(guides) is some(in_force) {
    every topic: Topic {
      match in_force.latest.get(topic) {
        some(guide) => guides.has(guide) and guide.topic() == topic and every other in guides {
          if other.topic() == topic { other.date <= guide.date }
        }
        none => every guide in guides { guide.topic() != topic }
      }
    }
  }

  if not guides.is_empty() { last_editions_are_kept(guides[..guides.size - 1]) }
}
