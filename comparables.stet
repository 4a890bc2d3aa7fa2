// Estimates a value from a few similar past cases, adjusting each for its differences at rates
// learned from pairs that differ in little else.

pub module

import ./method/cases

pub type Tolerance = cases.Tolerance

pub type Kind = cases.Kind

pub type Case = cases.Case
pub type Fact = cases.Fact
pub type Feature = cases.Feature
pub type Invalid = cases.Invalid
pub type Number = cases.Number
pub type Value = cases.Value

// The past cases, in order of date and then of id, so that the order they came in has no effect.
pub type History { pub readonly features: List<Feature>, pub readonly cases: List<Frozen<Case>> }

pub fn History.new(features: [Feature], past: [Case]) -> History fails Invalid {
  cases.check(features, past)
  var shared = past.map(case => Frozen.of(case))
  shared.sort_by(case => (case.date, case.id[..]))
  History { features, cases: shared }
}
