// Checks that an estimate's time grows in step with the number of cases, when every feature is a
// measurement with a tolerance. Each shape is timed against itself, so that a slow machine passes.
import comparables { Case, Declined, Fact, Feature, History, Number }
import random
import ./measuring { day, keeps_up, timed }

const tolerance = 20

// Eight times the cases would take 64 times as long if each were compared with all the others. Much
// fewer would fit in the processor's cache, and would be too quick to compare with.
const few = 25_000
const many = 8 * few
const max_slowdown = 24

table Shape     | feature_count: Size {
  two           | 2
  four          | 4
  twelve        | 12
  // Only the last four tell the cases apart.
  mostly_rough  | 12
  // One feature rises with the date.
  drifting      | 4
  // One feature is 0 in nine cases of ten.
  lopsided      | 4
  // The first two features go together, and so do the next two.
  correlated    | 6
  // The oldest cases are all the same.
  uniform_start | 4
}

fn measurements(edit rng: random.Rng, shape: Shape, id: Int) -> List<Number> {
  var numbers = List<Number>()
  for at in 0..shape.feature_count {
    usual = rng.between(-1000, 1000)
    numbers.push(match shape {
      :mostly_rough if at < 8 => rng.below(tolerance + 1) - tolerance / 2
      :drifting if at == 0 => id / 10
      :lopsided if at == 0 and rng.below(10) > 0 => 0
      :correlated if at == 1 or at == 3 => numbers[at - 1] + rng.below(tolerance)
      :uniform_start if id < 500 => 0
      else => usual
    })
  }

  numbers
}

fn history_of(shape: Shape, count: Int) -> History {
  var rng = random.new(1), past = List<Case>()
  for id in 0..count {
    numbers = measurements(edit rng, shape, id)
    past.push(Case {
      id: "{id}",
      date: day(id / 50),
      known_value: 300_000 + 10 * numbers.sum(number => Int(number)),
      facts: numbers.map(number => Fact.number(number)),
    })
  }

  History.new(List.filled_by(shape.feature_count, at => Feature.number("{at}", tolerance)), past)
}

fn time_taken(shape: Shape, count: Int) -> Duration {
  history = history_of(shape, count)
  newest = history.cases[count - 1]

  // With few pairs it may decline, but only after it has done the work.
  timed(() => {
    _ = history.estimate(newest.facts, newest.date) catch Declined(_) {}
  }).1
}

fn grows_in_step(shape: Shape) -> Bool {
  keeps_up(
    "{shape}, {many} cases against {few}",
    max_slowdown,
    () => time_taken(shape, few),
    () => time_taken(shape, many),
  )
}

fn main() -> u8 {
  if Shape.all.all(shape => grows_in_step(shape)) { 0 } else { 1 }
}
