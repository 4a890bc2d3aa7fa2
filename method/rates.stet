// Learns what each difference is worth.
import ./cases { Case, Fact, Feature, largest }
import ./pairs { Change, Difference, Matcher, Pair }

// `steps` more of a number, or that many changes of category, add `gain` to a case's value. It's
// kept as a fraction so that each adjustment is rounded only once.
pub type Rate {
  pub readonly feature: Text,
  pub readonly change: Change,
  pub readonly gain: Int where -2 * largest <= it <= 2 * largest,
  pub readonly steps: Int where 1 <= it <= 4 * largest,
  // The evidence, from the lowest gain per step to the highest.
  pub readonly pairs: List<Pair>,
}

pub type Count = Int where it >= 1

// Learns the rates that it takes to adjust these cases to the subject. A difference that has fewer
// than `min_pairs` pairs gets no rate. The cases have to be oldest first.
pub fn learn(
  features: [Feature],
  past: [Frozen<Case>],
  subject: [Fact],
  min_pairs: Count,
) -> List<Frozen<Rate>> {
  var learner = Learner.new()
  learner.learn(features, past, 0, subject, min_pairs)
}

// Learns rates for one subject after another, without pairing the same early cases each time.
pub type Learner { progress: Map<Difference, Progress> }

// A matcher that has been given the first `seen` cases.
type Progress { matcher: Matcher, seen: Size = 0 }

pub fn Learner.new() -> Learner { Learner { progress: Map() } }

// Returns what `learn` would. The first `settled` cases are remembered, so they have to be the
// first cases, and be settled, in each later call too.
pub fn Learner.learn(
  edit self,
  features: [Feature],
  past: [Frozen<Case>],
  settled: Size,
  subject: [Fact],
  min_pairs: Count,
) -> List<Frozen<Rate>> {
  var rates = List<Frozen<Rate>>()
  for difference in differences(past, subject) {
    edit progress =
      @progress.get_or_insert(difference, Progress { matcher: Matcher.new(difference) })
    for case in past[progress.seen..settled] { progress.matcher.add(features, case) }
    progress.seen = settled

    var matcher = copy progress.matcher
    for case in past[settled..] { matcher.add(features, case) }
    if matcher.pairs.size >= min_pairs {
      name = features[difference.feature].name
      rates.push(Frozen.of(median_rate(name, difference.change, matcher.pairs)))
    }
  }

  rates
}

// Each number, and each change from a category that some case has to the subject's.
fn differences(past: [Frozen<Case>], subject: [Fact]) -> List<Difference> {
  var found = List<Difference>()
  for feature, fact in subject {
    match fact {
      :number(_) => found.push(Difference { feature, change: :one_more })
      :category(to) => for from in other_categories(past, feature, to) {
        found.push(Difference { feature, change: :between(from, to) })
      }
    }
  }

  found
}

fn other_categories(past: [Frozen<Case>], feature: Size, own: Str) -> Set<Text> {
  var names = Set<Text>()
  for case in past {
    if case.facts[feature] is :category(name) and name != own and not names.has(name) {
      names.add(name)
    }
  }

  names
}

// The rate of the middle pair, which a few odd pairs can't drag far. Two middle pairs are pooled,
// which gives a rate between theirs.
fn median_rate(feature: Str, change: Change, take pairs: List<Pair>) -> Rate {
  require not pairs.is_empty()

  pairs.sort_with((a, b) => i128(a.gain()) * b.steps < i128(b.gain()) * a.steps)
  middle = pairs[(pairs.size - 1) / 2..pairs.size / 2 + 1]
  gain = middle.sum(pair => pair.gain())
  steps = middle.sum(pair => Int(pair.steps))
  Rate { feature, change, gain, steps, pairs }
}

// What it's worth to go from one fact to another, to the nearest whole unit. Halves go away from
// zero, so the way back is worth exactly the opposite. It's none if this rate isn't for that
// change.
pub fn Rate.price(self, from: Fact, to: Fact) -> i128? {
  claim match (@change.position(from), @change.position(to)) {
    (some(a), some(b)) =>
      result is some(price) and 2 * (price * @steps - (b - a) * @gain).abs() <= @steps
    else => result is none
  }

  distance = (try @change.position(to)) - (try @change.position(from))
  (i128(distance) * @gain).div_round(@steps, :half_up)
}
