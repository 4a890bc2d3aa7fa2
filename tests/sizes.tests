// Large histories whose prices follow one rule exactly. A slow method fails at the time limit.
import comparables { Case, Fact, Feature, History }
import random
import tasks
import ./samples { day }

fn facts(age: Int, miles: Int, model: Int) -> List<Fact> {
  [:number(age), :number(miles), :category("model {model}")]
}

fn true_price(age: Int, miles: Int, model: Int) -> Int {
  3_000_000 - 100_000 * age - 5 * miles + 10 * model
}

// Miles have the default tolerance of 0, so few cases find a partner for their age or their model.
fn used_cars(count: Size, models: Int, days: Int) -> History {
  var rng = random.new(1), past = List<Case>()
  for at in 0..count {
    (age, miles, model) = (rng.below(10), rng.below(200_000), rng.below(models))
    past.push(Case {
      id: "{at}",
      date: day(rng.below(days)),
      known_value: true_price(age, miles, model),
      facts: facts(age, miles, model),
    })
  }

  History.new([Feature.number("age"), Feature.number("miles"), Feature.category("model")], past)
}

test "an estimate from 50,000 cases is quick, though few of them find a partner" {
  set_time_limit(30s)
  found = used_cars(50_000, models: 5, days: 1000).estimate(facts(4, 80_000, 2), day(1000))
  expect found.low == true_price(4, 80_000, 2) and found.high == found.low
}

test "a backtest of 1,000 cases fits in 20 MB, though they're of hundreds of models" {
  set_time_limit(120s)
  history = used_cars(1000, models: 1000, days: 1000)
  found =
    tasks.isolated(limits: tasks.Limits { memory: 20_000_000 }, () => history.backtest(day(1000)))
  expect found.trials.size == 1000
}
