// Proves that the quick tests never rule out two cases that are alike.
part of likeness

pub spec fn Likeness.is_for(self, features: [Feature], studied: Int) -> Bool {
  (every at in @exact {
    at != studied and features.get(at)?.kind is some(:category | :number(0))
  })
    and every measure in @measures {
      measure.feature != studied
        and features.get(measure.feature)?.kind is some(:number(tolerance))
        and tolerance == measure.tolerance
    }
}

// Whether two cases' bands are the same or touch, in each of these measures.
pub spec fn are_near(measures: [Measure], a: Case, b: Case) -> Bool {
  every measure in measures { (measure.band(a) - measure.band(b)).abs() <= 1 }
}

pub spec fn marks_for(measures: [Measure], case: Case) -> u64 {
  last = measures.last() else return 0
  marks_for(measures[..measures.size - 1], case) | bit(last.place(case))
}

pub proof fn alike_cases_pass(
  likeness: Likeness,
  features: [Feature],
  studied: Int,
  a: Case,
  b: Case,
) {
  require likeness.is_for(features, studied),
    a.facts.size == features.size,
    b.facts.size == features.size
  require every at, feature in features {
    at == studied or feature.are_alike(a.facts[at], b.facts[at])
  }

  claim likeness.hash(a) == likeness.hash(b)
  claim are_near(likeness.measures, a, b)
  claim marks_touch(marks_for(likeness.measures, a), marks_for(likeness.measures, b))

  sum_same(likeness.exact, at => i128(hash_at(a, at)), at => i128(hash_at(b, at)))
  near_marks_touch(likeness.measures, a, b)
}

proof fn near_marks_touch(measures: [Measure], a: Case, b: Case) {
  require are_near(measures, a, b)
  claim marks_touch(marks_for(measures, a), marks_for(measures, b))

  if measures.last() is some(last) {
    rest = measures[..measures.size - 1]
    near_marks_touch(rest, a, b)
    bits_touch(last.place(a), last.place(b))
    more_marks_touch(marks_for(rest, a), marks_for(rest, b), bit(last.place(a)), bit(last.place(b)))
  }
}

proof fn bits_touch(a: Place, b: Place) {
  require a == b or a == (b + 1) % 64 or b == (a + 1) % 64
  claim marks_touch(bit(a), bit(b)) by bits
}

proof fn more_marks_touch(a: u64, b: u64, more_a: u64, more_b: u64) {
  require marks_touch(a, b), marks_touch(more_a, more_b)
  claim marks_touch(a | more_a, b | more_b) by bits
}
