// Tries the method on a made-up market whose true prices are known.
import comparables { Case, Fact, Feature, Figures, History }
import random
import ./samples { day }

const makes: List<(Text, Int)> = [("Alder", 0), ("Birch", 2500), ("Cedar", -1500)]

data Machine { facts: List<Fact>, true_value: Int }

// Hours go with age, as they do in real machines, so that a rate could be blamed on the wrong one.
fn any_machine(edit rng: random.Rng) -> Machine {
  age = rng.below(8)
  hours = 400 * age + rng.below(2500)
  (make, premium) = makes[rng.below(makes.size)]
  Machine {
    facts: [:number(age), :number(hours), :category(make)],
    true_value: 50_000 - 1500 * age - 3 * hours + premium,
  }
}

// Each price is up to 1,000 from the true one.
fn market(edit rng: random.Rng, count: Size) -> History {
  var past = List<Case>()
  for at in 0..count {
    machine = any_machine(edit rng)
    known_value = machine.true_value + rng.between(-1000, 1000)
    past.push(Case { id: "{at}", date: day(at / 2), known_value, facts: machine.facts })
  }

  History.new([Feature.number("age"), Feature.number("hours", 200), Feature.category("make")], past)
}

test "estimates are nearer the truth than a single price is" {
  var rng = random.new(each(1..=3))
  history = market(edit rng, 400)
  var misses = List<Int>()
  for _ in 0..40 {
    machine = any_machine(edit rng)
    misses.push((history.estimate(machine.facts, day(400)).value - machine.true_value).abs())
  }

  // A single price is within 500 half of the time.
  expect misses.count(miss => miss <= 500) >= 24
  expect misses.all(miss => miss <= 1500)
}

test "the learned rates are within a tenth of the true ones" {
  var rng = random.new(each(1..=3))
  subject: List<Fact> = [:number(4), :number(3000), :category("Birch")]
  found = market(edit rng, 1000).estimate(subject, day(1000))
  for line in found.runners_up.flat_map(each => each.adjustments) {
    truth = match (line.feature[..], line.from) {
      ("age", :number(age)) => -1500 * (4 - age)
      ("hours", :number(hours)) => -3 * (3000 - hours)
      ("make", :category("Alder")) => 2500
      else => 4000
    }

    expect (line.amount - truth).abs() <= truth.abs() / 10 + 1
  }

  expect found.runners_up.size >= 100
}

// The generated worlds are too small for a backtest to save its pairs between trials.
test "a trial in a long backtest is the estimate from the other cases" {
  var rng = random.new(1)
  history = market(edit rng, 400)
  trials = history.backtest(day(400)).trials
  for at in 100..400 by 7 {
    left_out = trials[at].case
    others = history.cases.filter(case => case.id != left_out.id).map(case => case.value)
    found = History.new(history.features, others).estimate(left_out.facts, left_out.date)
    expect trials[at].outcome
      == :estimated(Figures { value: found.value, low: found.low, high: found.high })
  }
}
