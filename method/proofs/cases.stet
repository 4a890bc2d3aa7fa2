// Says what a valid history is, and which cases were known on a date.
part of cases

pub spec fn is_oldest_first(cases: [Frozen<Case>]) -> Bool {
  every later in 0..cases.size {
    every earlier in 0..later { cases[earlier].date <= cases[later].date }
  }
}

// The other cases that were known on this one's date.
pub spec fn known_without(past: [Frozen<Case>], case: Frozen<Case>) -> [Frozen<Case>] {
  past.filter(other => other.id != case.id and other.date <= case.date)
}

pub spec fn all_fit(features: [Feature], cases: [Frozen<Case>]) -> Bool {
  every case in cases { fits(features, case.facts) }
}

pub spec fn are_valid(features: [Feature], cases: [Case]) -> Bool {
  features.all_distinct(feature => feature.name)
    and cases.all_distinct(case => case.id)
    and every case in cases { fits(features, case.facts) }
}
