// Tells quickly that two cases can't be alike, without going through their facts.
import fnv
import splitmix
import ./cases { Case, Feature, Number, largest }

part proofs/likeness

// The features in which partners have to be alike, which are all but the studied one.
pub type Likeness {
  // The positions of the categories, and of the numbers that have no tolerance.
  exact: List<Size>,
  pub readonly measures: List<Measure>,
}

// A number that has a tolerance. `feature` is a position in the list of features.
pub data Measure { feature: Size, tolerance: Int where 1 <= it <= largest }

pub fn Likeness.new(features: [Feature], studied: Size) -> Likeness {
  claim result.is_for(features, studied)

  var exact = List<Size>(), measures = List<Measure>()
  for at, feature in features {
    if at == studied { continue }
    if feature.kind is :number(tolerance) and tolerance > 0 {
      measures.push(Measure { feature: at, tolerance })
    } else {
      exact.push(at)
    }
  }

  Likeness { exact, measures }
}

// A hash of the facts that a partner has to have too. Unlike cases may get the same one, which only
// costs time.
pub fn Likeness.hash(self, case: Case) -> u64 {
  u64.wrap(@exact.sum(at => i128(hash_at(case, at))))
}

fn hash_at(case: Case, at: Size) -> u64 {
  seed = u64(at) <<% 48
  match case.facts.get(at) {
    some(:number(number)) => splitmix.mix(seed ^ u64.wrap(number))
    some(:category(name)) => splitmix.mix(fnv.hash_64(name, seed))
    none => 0
  }
}

// A measure is cut into bands as wide as its tolerance, so numbers that are alike are in the same
// band, or in two that touch.
pub fn Measure.band(self, case: Case) -> Number {
  if case.facts.get(@feature) is some(:number(number)) { number.floor_div(@tolerance) } else { 0 }
}

// A case's bands in one word, with a bit set for each. Bands that touch get bits that touch. Others
// may too, which only costs time.
pub fn Likeness.marks(self, case: Case) -> u64 {
  claim result == marks_for(@measures, case)

  var marks: u64 = 0
  for measure in @measures { marks |= bit(measure.place(case)) }

  marks
}

type Place = Int where 0 <= it < 64

// Each feature starts at a bit of its own, so that small numbers don't all share a few.
fn Measure.place(self, case: Case) -> Place { (@band(case) + 11 * @feature).floor_mod(64) }

fn bit(place: Place) -> u64 { u64(1) << place }

// Whether each of a's bits is one of b's, or is next to one. It always is if the cases are alike.
pub fn marks_touch(a: u64, b: u64) -> Bool {
  (a & ~(b | b.rotate_left(1) | b.rotate_right(1))) == 0
}
