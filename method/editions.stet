// Finds the edition of a guide that's in force.
import ./cases { Fact }
import ./guides { Guide, Topic, topic_of }

// The latest of the guides that it has been given, for each thing that they price.
pub type InForce { latest: Map<Topic, Frozen<Guide>> = Map() }

// The guides have to be oldest first.
pub fn InForce.of(guides: [Frozen<Guide>]) -> InForce {
  var in_force = InForce {}
  in_force.add_all(guides)
  in_force
}

// Each of these replaces any edition that came before it.
pub fn InForce.add_all(edit self, newer: [Frozen<Guide>]) {
  for guide in newer { @latest[guide.topic()] = guide }
}

// The guide for a difference in this feature, whether or not its span is wide enough.
pub fn InForce.guide_for(self, feature: Str, from: Fact, to: Fact) -> Frozen<Guide>? {
  // This spares a history with no guides from building a topic for each case.
  if @latest.is_empty() { return none }
  @latest.get(try topic_of(feature, from, to))
}
