// What the caller tells us: the features that matter, and the past cases.
import time { Date }

// This leaves room in an Int for the sum of two differences.
pub const largest = 1_000_000_000_000_000_000

// A price, a number of hours or whatever else is estimated, in the caller's whole units.
pub type Value = Int where 0 <= it <= largest
pub type Number = Int where -largest <= it <= largest
pub type Tolerance = Int where 0 <= it <= largest

// One way in which cases differ. A number holds its tolerance.
pub data Feature { name: Text, kind: Kind }
pub type Kind = number(Tolerance) | category

// A feature that's priced by the unit, such as hours of use. Two cases whose numbers are within the
// tolerance of each other count as alike in it.
pub fn Feature.number(name: Str, tolerance: Tolerance = 0) -> Feature {
  Feature { name, kind: :number(tolerance) }
}

// A feature whose values have no order, such as a make. Each change from one to another is priced
// by itself.
pub fn Feature.category(name: Str) -> Feature { Feature { name, kind: :category } }

// What a case, or the subject of an estimate, has for one feature.
pub type Fact = number(Number) | category(Text)

// Something whose value is known. It has a fact for each feature, in the features' order.
pub data Case { id: Text, date: Date, known_value: Value, facts: List<Fact> }

pub type Invalid = repeated_feature(Text) | repeated_id(Text) | case_facts(Text) | subject_facts

Invalid is Shown {
  fn text(self) -> Text {
    expected = "one fact of the right kind for each feature, in order"
    match self {
      :repeated_feature(name) => "two features are named {name}"
      :repeated_id(id) => "two cases have the id {id}"
      :case_facts(id) => "case {id} needs {expected}"
      :subject_facts => "the subject needs {expected}"
    }
  }
}

table is_of_kind(fact: Fact, kind: Kind) -> Bool {
  :number(_)   | :number(_) => true
  :category(_) | :category  => true
  _            | _          => false
}

// Whether there's one fact of the right kind for each feature.
pub fn fits(features: [Feature], facts: [Fact]) -> Bool {
  facts.size == features.size
    and facts.size.all_below(at => is_of_kind(facts[at], features[at].kind))
}

pub fn check(features: [Feature], cases: [Case]) fails Invalid {
  claim if succeeds {
    every case in cases { fits(features, case.facts) }
  }

  // A feature that's given twice would be adjusted for twice.
  var names = Set<Text>()
  for feature in features {
    if names.has(feature.name) { fail :repeated_feature(feature.name) }
    names.add(feature.name)
  }

  // A case that's given twice would count twice, and would give itself away in a backtest.
  var ids = Set<Text>()
  for case in cases {
    if ids.has(case.id) { fail :repeated_id(case.id) }
    if not fits(features, case.facts) { fail :case_facts(case.id) }
    ids.add(case.id)
  }
}

// Whether two facts are the same, or are numbers within the feature's tolerance of each other.
pub fn Feature.are_alike(self, a: Fact, b: Fact) -> Bool {
  match (@kind, a, b) {
    (:number(tolerance), :number(x), :number(y)) => (x - y).abs() <= tolerance
    else => a == b
  }
}
