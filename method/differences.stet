// Names the thing that has a price. It has three shapes, and the other two are built on the first.
// - A `Change` says what changes within one feature. It's the only one that callers see.
// - A `Difference` is a change with its feature's position. Pairs are found for one of these, since
//   a case's facts go by position, and a pair runs in the change's direction.
// - A `Topic` is a change with its feature's name, and with no direction. Guides and learned rates
//   are looked up by one of these, since each of them prices the way back too.
import ./cases { Case, Fact, Number }

part proofs/differences

// One more unit of a number, or a change from the first category to the second.
pub type Change = one_more | between(Text, Text)

pub data Difference { feature: Size, change: Change }

// Its two categories are in order, so that a change and its way back are the same topic.
internal type Topic { feature: Text, change: Change }

// Puts both kinds of fact on a scale. Categories that the change isn't about have no place on it.
pub fn Change.position(self, fact: Fact) -> Number? {
  match (self, fact) {
    (:one_more, :number(number)) => number
    (:between(from, _), :category(name)) if name == from => 0
    (:between(_, to), :category(name)) if name == to => 1
    else => none
  }
}

// It's none if the difference doesn't concern this case.
pub fn Difference.position(self, case: Case) -> Number? {
  @change.position(try case.facts.get(@feature))
}

internal fn Topic.of(feature: Str, take change: Change) -> Topic {
  match take change {
    :one_more => Topic { feature, change: :one_more }
    :between(a, b) => Topic {
      feature,
      change: if a <= b { :between(a, b) } else { :between(b, a) },
    }
  }
}

// The topic for going from one fact to another. It's none if they differ in kind.
internal fn Topic.between(feature: Str, from: Fact, to: Fact) -> Topic? {
  match (from, to) {
    (:number(_), :number(_)) => Topic.of(feature, :one_more)
    (:category(start), :category(end)) => Topic.of(feature, :between(start, end))
    else => none
  }
}

// Topics go by their feature's name, and then by their categories.
internal fn Topic.sort_key(take self) -> (Text, List<Text>) {
  Topic { feature, change } = take self
  match take change {
    :one_more => (feature, [])
    :between(a, b) => (feature, [a, b])
  }
}
