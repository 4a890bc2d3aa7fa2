// Two past cases that show one difference, and little else. matcher.stet finds them.
import ./cases { Case, Feature, largest }
import ./differences { Change, Difference }

part proofs/pairs

pub type Steps = Int where 1 <= it <= 2 * largest

// Two cases where `to` has `steps` more of a number, or has the new category, which is one step.
pub data Pair { from: Frozen<Case>, to: Frozen<Case>, steps: Steps }

// How much more `to` is worth than `from`.
pub fn Pair.gain(self) -> Int { @to.known_value - @from.known_value }

// The two cases as a pair, whichever came first. It's none unless they differ in this way.
pub inline fn pair_of(difference: Difference, a: Frozen<Case>, b: Frozen<Case>) -> Pair? {
  steps = (try difference.position(b)) - (try difference.position(a))
  if steps == 0 { return none }
  if steps > 0 { Pair { from: a, to: b, steps } } else { Pair { from: b, to: a, steps: -steps } }
}
