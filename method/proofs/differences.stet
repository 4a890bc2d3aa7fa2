// Says which cases a difference is about.
part of differences

// Whether a case could be in a pair for this difference. For a number, any could.
pub spec fn Difference.concerns(self, case: Frozen<Case>) -> Bool {
  :between(from, to) = @change else return true
  case.facts.get(@feature) is some(:category(name)) and (name == from or name == to)
}
