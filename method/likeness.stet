// Tells quickly that two cases can't be alike, without going through their facts.
import fnv
import splitmix
import ./cases { Fact, Feature, Number, largest }

// The features in which partners have to be alike, which are all but the studied one.
pub type Likeness {
  // The positions of the categories, and of the numbers that have no tolerance.
  exact: List<Size>,
  pub readonly measures: List<Measure>,
}

// A number that has a tolerance. `feature` is a position in the list of features.
pub data Measure { feature: Size, tolerance: Int where 1 <= it <= largest }

pub fn Likeness.new(features: [Feature], studied: Size) -> Likeness {
  claim result.is_for(features, studied)

  var exact = List<Size>(), measures = List<Measure>()
  for at, feature in features {
    if at == studied { continue }
    if feature.kind is :number(tolerance) and tolerance > 0 {
      measures.push(Measure { feature: at, tolerance })
    } else {
      exact.push(at)
    }
  }

  Likeness { exact, measures }
}

// A hash of the facts that a partner has to have too. Unlike cases may get the same one, which only
// costs time.
pub fn Likeness.hash(self, facts: [Fact]) -> u64 {
  u64.wrap(@exact.sum(at => i128(hash_at(facts, at))))
}

fn hash_at(facts: [Fact], at: Size) -> u64 {
  seed = u64(at) <<% 48
  match facts.get(at) {
    some(:number(number)) => splitmix.mix(seed ^ u64.wrap(number))
    some(:category(name)) => splitmix.mix(fnv.hash_64(name, seed))
    none => 0
  }
}

// A measure is cut into bands as wide as its tolerance, so numbers that are alike are in the same
// band, or in two that touch.
pub fn Measure.band(self, facts: [Fact]) -> Number {
  if facts.get(@feature) is some(:number(number)) { number.floor_div(@tolerance) } else { 0 }
}

// A case's bands in one word, with a bit set for each. Bands that touch get bits that touch. Others
// may too, which only costs time.
pub fn Likeness.marks(self, facts: [Fact]) -> u64 {
  claim result == marks_for(@measures, facts)

  var marks: u64 = 0
  for measure in @measures { marks |= bit(measure.place(facts)) }

  marks
}

// Each feature starts at a bit of its own, so that small numbers don't all share a few.
fn Measure.place(self, facts: [Fact]) -> Int { @band(facts) + 11 * @feature }

fn bit(place: Int) -> u64 { u64(1) << (place & 63) }

// Whether each of a's bits is one of b's, or is next to one. It always is if the cases are alike.
pub fn marks_touch(a: u64, b: u64) -> Bool {
  (a & ~(b | b.rotate_left(1) | b.rotate_right(1))) == 0
}

// The rest is only for the proofs.

pub spec fn Likeness.is_for(self, features: [Feature], studied: Int) -> Bool {
  (every at in @exact {
    at != studied and features.get(at)?.kind is some(:category | :number(0))
  })
    and every measure in @measures {
      measure.feature != studied
        and features.get(measure.feature)?.kind is some(:number(tolerance))
        and tolerance == measure.tolerance
    }
}

// Whether two cases' bands are the same or touch, in each of these measures.
pub spec fn are_near(measures: [Measure], a: [Fact], b: [Fact]) -> Bool {
  every measure in measures { (measure.band(a) - measure.band(b)).abs() <= 1 }
}

pub spec fn marks_for(measures: [Measure], facts: [Fact]) -> u64 {
  last = measures.last() else return 0
  marks_for(measures[..measures.size - 1], facts) | bit(last.place(facts))
}

pub proof fn alike_cases_pass(
  likeness: Likeness,
  features: [Feature],
  studied: Int,
  a: [Fact],
  b: [Fact],
) {
  require likeness.is_for(features, studied), a.size == features.size, b.size == features.size
  require every at, feature in features { at == studied or feature.are_alike(a[at], b[at]) }
  claim likeness.hash(a) == likeness.hash(b)
  claim are_near(likeness.measures, a, b)
  claim marks_touch(marks_for(likeness.measures, a), marks_for(likeness.measures, b))

  sum_same(likeness.exact, at => i128(hash_at(a, at)), at => i128(hash_at(b, at)))
  near_marks_touch(likeness.measures, a, b)
}

proof fn near_marks_touch(measures: [Measure], a: [Fact], b: [Fact]) {
  require are_near(measures, a, b)
  claim marks_touch(marks_for(measures, a), marks_for(measures, b))

  if measures.last() is some(last) {
    rest = measures[..measures.size - 1]
    near_marks_touch(rest, a, b)
    more_marks_touch(marks_for(rest, a), marks_for(rest, b), last.place(a), last.place(b))
  }
}

proof fn more_marks_touch(a: u64, b: u64, place_a: Int, place_b: Int) {
  require marks_touch(a, b), place_b - 1 <= place_a <= place_b + 1
  claim marks_touch(a | bit(place_a), b | bit(place_b)) by bits
}
