// Tells quickly that two cases can't be alike, without going through their facts.
import fnv
import splitmix
import ./cases { Case, Feature, Number, largest }

// The features in which partners have to be alike, which are all but the studied one.
pub type Likeness {
  // The positions of the categories, and of the numbers that have no tolerance.
  exact: List<Size>,
  pub readonly measures: List<Measure>,
}

// A number that has a tolerance. `feature` is a position in the list of features.
pub data Measure { feature: Size, tolerance: Int where 1 <= it <= largest }

pub fn Likeness.new(features: [Feature], studied: Size) -> Likeness {
  claim result.is_for(features, studied)

  var exact = List<Size>(), measures = List<Measure>()
  for at, feature in features {
    if at == studied { continue }
    if feature.kind is :number(tolerance) and tolerance > 0 {
      measures.push(Measure { feature: at, tolerance })
    } else {
      exact.push(at)
    }
  }

  Likeness { exact, measures }
}

// A hash of the facts that a partner has to have too. Unlike cases may get the same one, which only
// costs time.
pub fn Likeness.hash(self, case: Case) -> u64 {
  u64.wrap(@exact.sum(at => i128(hash_at(case, at))))
}

fn hash_at(case: Case, at: Size) -> u64 {
  seed = u64(at) <<% 48
  match case.facts.get(at) {
    some(:number(number)) => splitmix.mix(seed ^ u64.wrap(number))
    some(:category(name)) => splitmix.mix(fnv.hash_64(name, seed))
    none => 0
  }
}

// A measure is cut into bands as wide as its tolerance, so numbers that are alike are in the same
// band, or in two that touch.
pub fn Measure.band(self, case: Case) -> Number {
  if case.facts.get(@feature) is some(:number(number)) { number.floor_div(@tolerance) } else { 0 }
}

// A case's bands in one word, with a bit set for each. Bands that touch get bits that touch. Others
// may too, which only costs time.
pub fn Likeness.marks(self, case: Case) -> u64 {
  claim result == marks_for(@measures, case)

  var marks: u64 = 0
  for measure in @measures { marks |= bit(measure.place(case)) }

  marks
}

type Place = Int where 0 <= it < 64

// Each feature starts at a bit of its own, so that small numbers don't all share a few.
fn Measure.place(self, case: Case) -> Place { (@band(case) + 11 * @feature).floor_mod(64) }

fn bit(place: Place) -> u64 { u64(1) << place }

// Whether each of a's bits is one of b's, or is next to one. It always is if the cases are alike.
pub fn marks_touch(a: u64, b: u64) -> Bool {
  (a & ~(b | b.rotate_left(1) | b.rotate_right(1))) == 0
}

// The rest is only for the proofs.

pub spec fn Likeness.is_for(self, features: [Feature], studied: Int) -> Bool {
  (every at in @exact {
    at != studied and features.get(at)?.kind is some(:category | :number(0))
  })
    and every measure in @measures {
      measure.feature != studied
        and features.get(measure.feature)?.kind is some(:number(tolerance))
        and tolerance == measure.tolerance
    }
}

// Whether two cases' bands are the same or touch, in each of these measures.
pub spec fn are_near(measures: [Measure], a: Case, b: Case) -> Bool {
  every measure in measures { (measure.band(a) - measure.band(b)).abs() <= 1 }
}

pub spec fn marks_for(measures: [Measure], case: Case) -> u64 {
  last = measures.last() else return 0
  marks_for(measures[..measures.size - 1], case) | bit(last.place(case))
}

pub proof fn alike_cases_pass(
  likeness: Likeness,
  features: [Feature],
  studied: Int,
  a: Case,
  b: Case,
) {
  require likeness.is_for(features, studied),
    a.facts.size == features.size,
    b.facts.size == features.size
  require every at, feature in features {
    at == studied or feature.are_alike(a.facts[at], b.facts[at])
  }

  claim likeness.hash(a) == likeness.hash(b)
  claim are_near(likeness.measures, a, b)
  claim marks_touch(marks_for(likeness.measures, a), marks_for(likeness.measures, b))

  sum_same(likeness.exact, at => i128(hash_at(a, at)), at => i128(hash_at(b, at)))
  near_marks_touch(likeness.measures, a, b)
}

proof fn near_marks_touch(measures: [Measure], a: Case, b: Case) {
  require are_near(measures, a, b)
  claim marks_touch(marks_for(measures, a), marks_for(measures, b))

  if measures.last() is some(last) {
    rest = measures[..measures.size - 1]
    near_marks_touch(rest, a, b)
    bits_touch(last.place(a), last.place(b))
    more_marks_touch(marks_for(rest, a), marks_for(rest, b), bit(last.place(a)), bit(last.place(b)))
  }
}

proof fn bits_touch(a: Place, b: Place) {
  require a == b or a == (b + 1) % 64 or b == (a + 1) % 64
  claim marks_touch(bit(a), bit(b)) by bits
}

proof fn more_marks_touch(a: u64, b: u64, more_a: u64, more_b: u64) {
  require marks_touch(a, b), marks_touch(more_a, more_b)
  claim marks_touch(a | more_a, b | more_b) by bits
}
