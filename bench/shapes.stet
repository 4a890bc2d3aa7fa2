// Checks that the time depends on how many cases there are, and not much on what they're like. Each
// shape of history is timed against an ordinary one of the same size, so that a slow machine passes
// too.
import comparables { Case, Declined, Fact, Feature, History }
import random
import ./measuring { day, keeps_up, timed }

const max_slowdown = 10

// With no tolerance, few cases are alike in their hours, so few find a partner for anything else.
table Hours | tolerance: comparables.Tolerance {
  rough     | 5000
  exact     | 0
}

table Dates | days: Int {
  spread    | 1000
  one_day   | 1
}

type Makes = few | mostly_one | many

data Shape { hours: Hours, dates: Dates, makes: Makes }

const ordinary = Shape { hours: :rough, dates: :spread, makes: :few }

table Job  | case_count: Int {
  estimate | 40_000
  backtest | 1500
}

fn any_make(edit rng: random.Rng, makes: Makes, case_count: Int) -> Int {
  match makes {
    :few => rng.below(5)
    :mostly_one => if rng.below(10) == 0 { rng.below(5) } else { 0 }
    :many => rng.below(case_count / 3)
  }
}

fn facts(age: Int, hours: Int, make: Int, cab: Int) -> List<Fact> {
  [:number(age), :number(hours), :category("make {make}"), :category("cab {cab}")]
}

fn history_of(shape: Shape, count: Int) -> History {
  var rng = random.new(1), past = List<Case>()
  for id in 0..count {
    (age, hours, cab) = (rng.below(10), rng.below(150_000), rng.below(2))
    make = any_make(edit rng, shape.makes, count)
    past.push(Case {
      id: "lot {id}",
      date: day(rng.below(shape.dates.days)),
      known_value: 80_000 - 1500 * age - hours / 10 + make + 2000 * cab + rng.between(-1000, 1000),
      facts: facts(age, hours, make, cab),
    })
  }

  features = [
    Feature.number("age"),
    Feature.number("hours", shape.hours.tolerance),
    Feature.category("make"),
    Feature.category("cab"),
  ]

  History.new(features, past)
}

fn time_taken(job: Job, shape: Shape) -> Duration {
  history = history_of(shape, job.case_count)
  today = day(shape.dates.days)
  timed(() => match job {
    // With many makes it may decline, but only after it has done the work.
    :estimate => _ = history.estimate(facts(4, 75_000, 0, 1), today) catch Declined(_) {}
    :backtest => _ = history.backtest(today)
  }).1
}

fn is_near_ordinary(job: Job, shape: Shape) -> Bool {
  name = "{job} of {shape} against an ordinary one"
  keeps_up(name, max_slowdown, () => time_taken(job, ordinary), () => time_taken(job, shape))
}

fn main() -> u8 {
  for job in Job.all {
    for hours in Hours.all {
      for dates in Dates.all {
        for makes in Makes.all {
          if not is_near_ordinary(job, Shape { hours, dates, makes }) { return 1 }
        }
      }
    }
  }

  0
}
