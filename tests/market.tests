// Tries the method on a made-up market whose true prices are known.
import comparables { Fact }
import random
import ./samples { day }
import ./worlds { any_machine, market }

test "estimates are nearer the truth than a single price is" {
  var rng = random.new(each(1..=3))
  history = market(edit rng, 400)
  var misses = List<Int>()
  for _ in 0..40 {
    machine = any_machine(edit rng)
    misses.push((history.estimate(machine.facts, day(400)).value - machine.true_value).abs())
  }

  // A single price is within 500 half of the time.
  expect misses.count(miss => miss <= 500) >= 24
  expect misses.all(miss => miss <= 1500)
}

test "the learned rates are within a tenth of the true ones" {
  var rng = random.new(each(1..=3))
  subject: List<Fact> = [:number(4), :number(3000), :category("Birch")]
  found = market(edit rng, 1000).estimate(subject, day(1000))
  for line in found.runners_up.flat_map(each => each.adjustments) {
    truth = match (line.feature[..], line.from) {
      ("age", :number(age)) => -1500 * (4 - age)
      ("hours", :number(hours)) => -3 * (3000 - hours)
      ("make", :category("Alder")) => 2500
      else => 4000
    }

    expect (line.amount - truth).abs() <= truth.abs() / 10 + 1
  }

  expect found.runners_up.size >= 100
}
