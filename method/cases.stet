// What the caller tells us: the features that matter, and the past cases.
import time { Date }
import ./guides { Flaw }

part proofs/cases

// This leaves room in an Int for the sum of two differences.
pub const largest = 1_000_000_000_000_000_000

// A price, a number of hours or whatever else is estimated, in the caller's whole units.
pub type Value = Int where 0 <= it <= largest
pub type Number = Int where -largest <= it <= largest
pub type Tolerance = Int where 0 <= it <= largest

// One way in which cases differ. A number holds its tolerance.
pub data Feature { name: Text, kind: Kind }
pub type Kind = number(Tolerance) | category

// A feature that's priced by the unit, such as hours of use. Two cases whose numbers are within the
// tolerance of each other count as alike in it.
pub fn Feature.number(name: Str, tolerance: Tolerance = 0) -> Feature {
  Feature { name, kind: :number(tolerance) }
}

// A feature whose values have no order, such as a make. Each change from one to another is priced
// by itself.
pub fn Feature.category(name: Str) -> Feature { Feature { name, kind: :category } }

// What a case, or the subject of an estimate, has for one feature.
pub type Fact = number(Number) | category(Text)

// Something whose value is known. It has a fact for each feature, in the features' order.
pub data Case { id: Text, date: Date, known_value: Value, facts: List<Fact> }

type Borrowed { case: read Case }

// By date, and then by id. The cases are copied after they're sorted, since a large history is far
// quicker to go through if it's in that order in memory.
pub fn oldest_first(past: [Case]) -> List<Frozen<Case>> {
  claim is_oldest_first(result) and is_permutation(result, past.map(case => Frozen.of(case)))

  var order = List.filled_by(past.size, at => Borrowed { case: past[at] })
  spec given = order
  prove given.map(each => Frozen<Case>.of(each.case)) == past.map(case => Frozen.of(case))
  order.sort_by(each => (each.case.date, each.case.id[..]))
  order.map(each => Frozen<Case>.of(each.case))
}

// A guide is named by its index in the list that was given.
pub type Invalid =
  | repeated_feature(Text)
  | repeated_id(Text)
  | case_facts(Text)
  | subject_facts
  | guide(Size, Flaw)

Invalid is Shown {
  fn text(self) -> Text {
    expected = "one fact of the right kind for each feature, in order"
    match self {
      :repeated_feature(name) => "two features are named {name}"
      :repeated_id(id) => "two cases have the id {id}"
      :case_facts(id) => "case {id} needs {expected}"
      :subject_facts => "the subject needs {expected}"
      :guide(at, flaw) => "the guide at index {at} {flaw}"
    }
  }
}

table is_of_kind(fact: Fact, kind: Kind) -> Bool {
  :number(_)   | :number(_) => true
  :category(_) | :category  => true
  _            | _          => false
}

// Whether there's one fact of the right kind for each feature.
pub fn fits(features: [Feature], facts: [Fact]) -> Bool {
  facts.size == features.size
    and facts.size.all_below(at => is_of_kind(facts[at], features[at].kind))
}

pub fn check(features: [Feature], cases: [Case]) fails Invalid {
  claim succeeds == are_valid(features, cases)

  // A feature that's given twice would be adjusted for twice.
  var names = Set<Text>()
  for at, feature in features {
    invariant every name: Text {
      names.has(name) == any earlier in features[..at] { earlier.name == name }
    }

    invariant features[..at].all_distinct(each => each.name)

    if names.has(feature.name) { fail :repeated_feature(feature.name) }
    names.add(feature.name)
  }

  // A case that's given twice would count twice, and would give itself away in a backtest.
  var ids = Set<Text>()
  for at, case in cases {
    invariant every id: Text {
      ids.has(id) == any earlier in cases[..at] { earlier.id == id }
    }

    if ids.has(case.id) { fail :repeated_id(case.id) }
    if not fits(features, case.facts) { fail :case_facts(case.id) }
    ids.add(case.id)
  }
}

// Whether two facts are the same, or are numbers within the feature's tolerance of each other.
pub fn Feature.are_alike(self, a: Fact, b: Fact) -> Bool {
  // Other claims are written in terms of this function, so it needs one of its own.
  claim result
    == (a == b
      or (@kind is :number(allowed)
        and a is :number(x)
        and b is :number(y)
        and x - allowed <= y <= x + allowed))

  match (@kind, a, b) {
    (:number(tolerance), :number(x), :number(y)) => (x - y).abs() <= tolerance
    else => a == b
  }
}

// How far apart two alike facts are, rounded up to a whole percent of the feature's tolerance.
pub fn Feature.percent_apart(self, a: Fact, b: Fact) -> Int {
  proved require @are_alike(a, b)

  claim 0 <= result <= 100 and (result == 0) == (a == b)
  claim if a != b and (@kind, a, b) is (:number(tolerance), :number(x), :number(y)) {
    (result - 1) * tolerance < 100 * (x - y).abs() <= result * tolerance
  }

  if a == b { return 0 }
  (:number(tolerance), :number(x), :number(y)) = (@kind, a, b) else never
  (x - y).abs().mul_div(100, tolerance, :ceiling) else never
}
