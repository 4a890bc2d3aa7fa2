// Times an estimate and a backtest on made-up sales. Its arguments are how many cases there are,
// and how many days they're spread over.
import comparables { Case, Fact, Feature, History }
import random
import ./measuring { day, timed }

fn sale(edit rng: random.Rng, id: Int, days: Int) -> Case {
  age = rng.below(10)
  hours = 400 * age + rng.below(3000)
  make = rng.below(5)
  cab = rng.below(2)
  Case {
    id: "lot {id}",
    date: day(rng.below(days)),
    known_value: 60_000
      - 1500 * age
      - 3 * hours
      + 800 * make
      + 2000 * cab
      + rng.between(-1000, 1000),
    facts: [:number(age), :number(hours), :category("make {make}"), :category("cab {cab}")],
  }
}

fn main() -> u8 {
  [some(count), some(days)] = Env.args().map(arg => arg.to_int()) else {
    Log.line("usage: bench CASES DAYS")
    return 2
  }

  var rng = random.new(1), past = List<Case>()
  for id in 0..count { past.push(sale(edit rng, id, days)) }
  history = History.new(
    [
      Feature.number("age"),
      Feature.number("hours", tolerance: 200),
      Feature.category("make"),
      Feature.category("cab"),
    ],
    past,
  )

  today = day(days)
  subject: List<Fact> = [:number(4), :number(3000), :category("make 2"), :category("cab 1")]
  (found, estimate_time) = timed(() => history.estimate(subject, today))
  Console.print("Estimated {found.value} in {estimate_time}. The true value is 48600.")
  (backtest, backtest_time) = timed(() => history.backtest(today))
  Console.print("{backtest}")
  Console.print("The backtest took {backtest_time}.")
  0
}
