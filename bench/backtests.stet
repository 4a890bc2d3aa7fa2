// Checks that a backtest's time grows with the square of its cases, and its memory in step with
// them, however they're dated and however they fall into categories. Each shape is timed against
// itself, so that a slow machine passes.
import comparables { Case, Feature, History }
import random
import ./measuring { day, keeps_up, peak_memory, timed }

// Four times the cases take 16 times as long, and would take 64 times if each trial paired them all
// again.
const few = 400
const many = 4 * few
const max_slowdown = 30

// That's 100 MB for 10,000 cases.
const bytes_per_case = 10_000

table Dates | days: Int {
  spread    | 1000
  one_day   | 1
}

table Hours   | tolerance: comparables.Tolerance {
  // Nine cases in ten have none, so those can't pair with each other.
  mostly_none | 0
  // They're all within the tolerance of each other.
  alike       | 1_000_000
  // Hardly any two are alike.
  exact       | 0
}

type Sellers =
  | one
  // Four sales in five are private.
  | mostly_private
  // A third are private, and the rest are by dealers with about four sales each.
  | small_dealers

data Shape { dates: Dates, hours: Hours, sellers: Sellers }

// The private seller is 0.
fn any_seller(edit rng: random.Rng, sellers: Sellers, count: Int) -> Int {
  match sellers {
    :one => 0
    :mostly_private => Int(rng.below(5) == 0)
    :small_dealers => if rng.below(3) == 0 { 0 } else { 1 + rng.below(count / 6) }
  }
}

fn history_of(shape: Shape, count: Int) -> History {
  var rng = random.new(1), past = List<Case>()
  for id in 0..count {
    is_new = shape.hours is :mostly_none and rng.below(10) > 0
    hours = if is_new { 0 } else { rng.below(100_000) }
    seller = any_seller(edit rng, shape.sellers, count)
    past.push(Case {
      id: "lot {id}",
      date: day(rng.below(shape.dates.days)),
      known_value: 80_000 - hours / 10 + seller + rng.between(-1000, 1000),
      facts: [:number(hours), :category("seller {seller}")],
    })
  }

  History.new([Feature.number("hours", shape.hours.tolerance), Feature.category("seller")], past)
}

fn time_taken(shape: Shape, count: Int) -> Duration {
  history = history_of(shape, count)
  timed(() => history.backtest(day(shape.dates.days))).1
}

fn grows_in_step(shape: Shape) -> Bool {
  keeps_up(
    "{shape}, {many} cases against {few}",
    max_slowdown,
    () => time_taken(shape, few),
    () => time_taken(shape, many),
  )
}

fn main() -> u8 {
  var has_failed = false
  at_start = peak_memory()
  for dates in Dates.all {
    for hours in Hours.all {
      for sellers in Sellers.all {
        if not grows_in_step(Shape { dates, hours, sellers }) { has_failed = true }
      }
    }
  }

  used = (peak_memory() - at_start) / many
  Console.print("The largest took {used} bytes for each case, of the {bytes_per_case} allowed.")
  if has_failed or used > bytes_per_case { 1 } else { 0 }
}
