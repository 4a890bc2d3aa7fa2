// Compares the package with a slow, plain version of the method that shares none of its code.
import comparables { Case, Declined, Fact, Feature, Figures, History, Options }
import random
import time { Date }
import ./samples { day }

data World { features: List<Feature>, past: List<Case>, subject: List<Fact>, options: Options }

// There are few choices of everything, so that ties and near misses are common.
fn any_world(seed: u64) -> World {
  var rng = random.new(seed), features = List<Feature>(), past = List<Case>()
  for at in 0..rng.below(4) {
    features.push(
      if rng.below(2) == 0 {
        Feature.category("f{at}")
      } else {
        Feature.number("f{at}", rng.below(4))
      }
    )
  }

  for id in 0..rng.below(25) {
    known_value = rng.between(80, 120)
    past.push(Case {
      id: "{id}",
      date: day(rng.below(6)),
      known_value,
      facts: any_facts(edit rng, features),
    })
  }

  min_cases = rng.between(1, 3)
  options = Options {
    min_cases,
    max_cases: min_cases + rng.below(4),
    max_adjustment_percent: rng.below(41),
    min_pairs: rng.between(1, 3),
  }

  World { subject: any_facts(edit rng, features), features, past, options }
}

fn any_facts(edit rng: random.Rng, features: [Feature]) -> List<Fact> {
  var facts = List<Fact>()
  for feature in features {
    facts.push(
      if feature.kind is :category {
        :category("c{rng.below(3)}")
      } else {
        :number(rng.between(-3, 3))
      }
    )
  }

  facts
}

fn tolerance(feature: Feature) -> Int {
  if feature.kind is :number(allowed) { allowed } else { 0 }
}

// How far it is from a to b. Any two categories are one apart.
fn distance(a: Fact, b: Fact) -> Int {
  if (a, b) is (:number(x), :number(y)) { y - x } else if a == b { 0 } else { 1 }
}

fn rounded(top: Int, bottom: Int) -> Int {
  Int(top.sign()) * ((2 * top.abs() + bottom) / (2 * bottom))
}

fn rounded_up(top: Int, bottom: Int) -> Int { (top + bottom - 1) / bottom }

// The (gain, steps) of each pair that bears on going from one fact to another.
fn evidence(world: World, known: [Case], studied: Int, from: Fact, to: Fact) -> List<(Int, Int)> {
  cases = known.filter(case => from is :number(_) or [from, to].has(case.facts[studied]))
  var is_paired = List.filled(cases.size, false), pairs = List<(Int, Int)>()
  for newer, case in cases {
    var offers = List<(Int, Int, Int)>()
    for older in 0..newer {
      var is_match = not is_paired[older], looseness = 0
      gaps = List.filled_by(
        case.facts.size,
        at => distance(cases[older].facts[at], case.facts[at]).abs(),
      )
      for at, feature in world.features {
        if (gaps[at] > tolerance(feature)) != (at == studied) { is_match = false }
        if at != studied and tolerance(feature) > 0 {
          looseness += rounded_up(100 * gaps[at], tolerance(feature))
        }
      }

      if is_match { offers.push((looseness, -gaps[studied], older)) }
    }

    (_, _, older) = offers.min() else continue
    is_paired[older] = true
    is_paired[newer] = true
    gain = case.known_value - cases[older].known_value
    steps = distance(cases[older].facts[studied], case.facts[studied])
    is_backward = if from is :number(_) { steps < 0 } else { case.facts[studied] == from }
    pairs.push(if is_backward { (-gain, steps.abs()) } else { (gain, steps) })
  }

  pairs
}

fn worth(world: World, known: [Case], studied: Int, from: Fact, to: Fact) -> Int? {
  pairs =
    evidence(world, known, studied, from, to).sorted_by(((gain, steps)) => F64(gain) / F64(steps))
  if pairs.size < world.options.min_pairs {
    return if distance(from, to).abs() <= tolerance(world.features[studied]) { 0 } else { none }
  }

  // With an odd number of pairs, these are the same one.
  lower = pairs[(pairs.size - 1) / 2]
  upper = pairs[pairs.size / 2]
  rounded(distance(from, to) * (lower.0 + upper.0), lower.1 + upper.1)
}

data Row { id: Text, amounts: List<Int>, adjusted: Int, total: Int }
data Answer { rows: List<Row>, weights: List<Int>, figures: Figures }

fn plain_estimate(world: World, on: Date) -> Answer? {
  known = world.past.filter(case => case.date <= on).sorted_by(case => (case.date, copy case.id))
  var close = List<(Case, Row)>()
  for case in known {
    var prices = List<Int?>()
    for at, fact in case.facts {
      if fact != world.subject[at] {
        prices.push(worth(world, known, at, fact, world.subject[at]))
      }
    }

    amounts = prices.filter_map(price => price)
    total = amounts.sum(amount => amount.abs())
    if amounts.size == prices.size
        and 100 * total <= world.options.max_adjustment_percent * case.known_value {
      close.push(
        (case, Row { id: case.id, amounts, adjusted: case.known_value + amounts.sum(), total })
      )
    }
  }

  if close.size < world.options.min_cases { return none }
  close.sort_by(((case, row)) => (row.total, -case.date.day_number(), copy case.id))
  close.truncate(world.options.max_cases)

  rows = close.map(((_, row)) => row)
  half_point = max(1, close.sum(((case, _)) => Int(case.known_value)) / (20 * close.size))
  weights = rows.map(row => rounded_up(100 * half_point, half_point + row.total))
  value =
    rounded(List.filled_by(rows.size, at => weights[at] * rows[at].adjusted).sum(), weights.sum())
  values = rows.map(row => row.adjusted).sorted()
  Answer {
    rows,
    weights,
    figures: Figures { value, low: values[0], high: values[values.size - 1] },
  }
}

fn real_estimate(world: World, on: Date) -> Answer? {
  history = History.new(world.features, world.past)
  found = history.estimate(world.subject, on, world.options) catch Declined(_) { return none }
  Answer {
    rows: found.comparables.map(each => Row {
      id: each.case.id,
      amounts: each.adjustments.map(line => Int(line.amount)),
      adjusted: each.adjusted_value,
      total: each.total_adjustment,
    }),
    weights: found.weights.map(weight => Int(weight)),
    figures: Figures { value: found.value, low: found.low, high: found.high },
  }
}

test "an estimate is the plain version's" (seed: u64) {
  world = any_world(seed)
  expect real_estimate(world, day(4)) == plain_estimate(world, day(4))
}

test "they agree in 300 worlds, which have both adjustments and refusals" {
  var adjusted = 0, declined = 0
  for seed in 0..300 {
    world = any_world(u64(seed))
    answer = real_estimate(world, day(4))
    expect answer == plain_estimate(world, day(4))
    if answer is none { declined += 1 }
    if answer is some(found) and found.rows.any(row => row.total > 0) { adjusted += 1 }
  }

  expect adjusted >= 30 and declined >= 30
}

test "a trial is the plain version's estimate without that case" (seed: u64) {
  world = any_world(seed)
  trials = History.new(world.features, world.past).backtest(day(4), world.options).trials
  expect trials.size == world.past.count(case => case.date <= day(4))
  for trial in trials {
    others = world.past.filter(case => case.id != trial.case.id)
    answer =
      plain_estimate(World { ..world, past: others, subject: trial.case.facts }, trial.case.date)
    expect trial.outcome
      == if answer is some(found) { :estimated(found.figures) } else { :declined }
  }
}

test "neither later cases nor the order of the cases change anything" (seed: u64) {
  world = any_world(seed)
  var rng = random.new(seed), fewer = world.past.filter(case => case.date <= day(3))
  rng.shuffle(edit fewer)
  expect real_estimate(World { ..world, past: fewer }, day(3)) == real_estimate(world, day(3))
  expect History.new(world.features, fewer).backtest(day(3), world.options).trials
    == History.new(world.features, world.past).backtest(day(3), world.options).trials
}

test "no values or numbers that the types allow cause a panic" (
  rows: [(comparables.Value, comparables.Number, comparables.Number)],
  allowed: comparables.Tolerance,
) {
  past = List.filled_by(rows.size, at => {
    (known_value, a, b) = rows[at]
    Case { id: "{at}", date: day(0), known_value, facts: [:number(a), :number(b)] }
  })

  history = History.new([Feature.number("a", allowed), Feature.number("b", allowed)], past)
  options = Options { min_cases: 1, min_pairs: 1, max_adjustment_percent: 100 }
  for trial in history.backtest(day(0), options).trials {
    if trial.outcome is :estimated(figures) {
      expect 0 <= figures.low <= figures.value <= figures.high
    }
  }
}
