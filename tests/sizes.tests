// Large histories whose prices follow one rule exactly. A slow method fails at the time limit.
import comparables { Case, Fact, Feature, History }
import random
import tasks
import time { Date }
import ./samples { day }

fn facts(age: Int, miles: Int, model: Int) -> List<Fact> {
  [:number(age), :number(miles), :category("model {model}")]
}

fn true_price(age: Int, miles: Int, model: Int) -> Int {
  3_000_000 - 100_000 * age - 5 * miles + 10 * model
}

// Miles have the default tolerance of 0, so few cases find a partner for their age or their model.
fn used_cars(count: Size, models: Int, days: Int) -> History {
  var rng = random.new(1), past = List<Case>()
  for at in 0..count {
    (age, miles, model) = (rng.below(10), rng.below(200_000), rng.below(models))
    past.push(Case {
      id: "{at}",
      date: day(rng.below(days)),
      known_value: true_price(age, miles, model),
      facts: facts(age, miles, model),
    })
  }

  History.new([Feature.number("age"), Feature.number("miles"), Feature.category("model")], past)
}

test "an estimate from 50,000 cases is quick, though few of them find a partner" {
  set_time_limit(30s)
  found = used_cars(50_000, models: 5, days: 1000).estimate(facts(4, 80_000, 2), day(1000))
  expect found.low == true_price(4, 80_000, 2) and found.high == found.low
}

test "a backtest of 1,000 cases fits in 20 MB, though they're of hundreds of models" {
  set_time_limit(120s)
  history = used_cars(1000, models: 1000, days: 1000)
  found =
    tasks.isolated(limits: tasks.Limits { memory: 20_000_000 }, () => history.backtest(day(1000)))
  expect found.trials.size == 1000
}

fn house(area: Int, lot: Int, built: Int, garden: Int) -> List<Fact> {
  [:number(area), :number(lot), :number(built), :number(garden)]
}

fn house_sale(i: Int) -> Case {
  square = i * i
  (area, lot) = (1000 + square % 2003, 4000 + square % 10_007)
  (built, garden) = (1920 + square % 101, square % 1009)
  Case {
    id: "{i}",
    date: Date { year: 2020, month: 1, day: 1 }.plus_days(i % 1000) else panic("that's not a date"),
    known_value: 100 * area + 5 * lot + 500 * (built - 1920) + 10 * garden,
    facts: house(area, lot, built, garden),
  }
}

test "an estimate from 30,000 houses is quick, though every feature has a narrow tolerance" {
  set_time_limit(30s)
  features = [
    Feature.number("area", 20),
    Feature.number("lot", 100),
    Feature.number("built", 1),
    Feature.number("garden", 20),
  ]

  history = History.new(features, List.filled_by(30_000, i => house_sale(i)))
  found = history.estimate(house(2000, 9000, 1970, 500), Date { year: 2022, month: 9, day: 27 })
  expect (found.low, found.value, found.high) == (274_938, 274_979, 275_001)
  expect found.comparables.map(each => each.case.id) == ["27364", "25382", "2229", "17633", "8652"]
}
