// Runs backtests of 10,000 cases that are awkward to pair, and checks their answers, their time and
// their memory.
import comparables { Case, Fact, Feature, History }
import ./measuring { day, peak_memory, timed }

const case_count = 10_000
const max_memory = 200_000_000

table Market     | estimated: Int | time_limit: Duration {
  // Four yes/no extras, and one date.
  extras         | 10_000         | 4m
  // A third are private sales, and each of the rest has a dealer of its own.
  single_dealers | 3328           | 90s
  // The same, but with 2,003 dealers.
  small_dealers  | 3815           | 90s
}

fn with_extras() -> History {
  divisors = [7, 11, 13, 17]
  past = List.filled_by(case_count, i => Case {
    id: "{i}",
    date: day(0),
    known_value: 10_000 + 500 * divisors.count(divisor => i % divisor == 0),
    facts: divisors.map(divisor => Fact.category(if i % divisor == 0 { "yes" } else { "no" })),
  })

  History.new(divisors.map(divisor => Feature.category("extra {divisor}")), past)
}

fn with_dealers(dealers: Int) -> History {
  past = List.filled_by(case_count, i => {
    hours = 7919 * i % 10_007
    seller = if i % 3 == 0 { "private" } else { "dealer {i % dealers}" }
    Case {
      id: "{i}",
      date: day(i % 1000),
      known_value: 60_000 - 3 * hours,
      facts: [:number(hours), :category(seller)],
    }
  })

  History.new([Feature.number("hours"), Feature.category("seller")], past)
}

fn is_usable(market: Market) -> Bool {
  history = match market {
    :extras => with_extras()
    :single_dealers => with_dealers(case_count)
    :small_dealers => with_dealers(2003)
  }

  (found, taken) = timed(() => history.backtest(day(1000)))
  Console.print("{market}: {taken.seconds()} s, {peak_memory() / 1_000_000} MB so far. {found}")
  taken <= market.time_limit
    and peak_memory() <= max_memory
    and found.trials.size == case_count
    and found.estimated() == market.estimated
    and found.miss_within(100) == 0
}

fn main() -> u8 {
  if Market.all.count(is_usable) == Market.all.size { 0 } else { 1 }
}
