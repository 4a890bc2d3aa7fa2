// Checks that a thousand guides don't slow a backtest much. It's timed against the same backtest
// with no guides, so that a slow machine passes too.
import comparables { Case, Feature, Guide, History }
import random
import ./measuring { day, keeps_up, timed }

const days = 1000
const case_count = 1500
const max_slowdown = 2

// The guides are daily editions for the hours, or one for each change among 46 makes. Few of those
// changes have a learned rate, so most lines are then a guide's.
table Shelf | makes: Int {
  editions  | 5
  changes   | 46
}

fn guides_on(shelf: Shelf) -> List<Guide> {
  if shelf is :editions {
    return List.filled_by(days, on => Guide.number("hours", :units(-3), 1, 9000, "Daily", day(on)))
  }

  var guides = List<Guide>()
  for to in 0..shelf.makes {
    for from in 0..to {
      gain = 80 * (to - from)
      guides.push(Guide.category("make", :units(gain), "make {from}", "make {to}", "Book", day(0)))
    }
  }

  guides
}

fn history_of(shelf: Shelf, guides: [Guide]) -> History {
  var rng = random.new(1), past = List<Case>()
  for id in 0..case_count {
    (age, hours, make) = (rng.below(10), rng.below(6000), rng.below(shelf.makes))
    past.push(Case {
      id: "lot {id}",
      date: day(rng.below(days)),
      known_value: 60_000 - 1500 * age - 3 * hours + 80 * make + rng.between(-1000, 1000),
      facts: [:number(age), :number(hours), :category("make {make}")],
    })
  }

  features = [
    Feature.number("age"),
    Feature.number("hours", tolerance: 200),
    Feature.category("make"),
  ]
  History.new(features, past, guides)
}

fn time_taken(history: History) -> Duration { timed(() => history.backtest(day(days))).1 }

fn adds_little(shelf: Shelf) -> Bool {
  (plain, guided) = (history_of(shelf, []), history_of(shelf, guides_on(shelf)))
  name = "{guided.guides.size} {shelf} against none"
  keeps_up(name, max_slowdown, () => time_taken(plain), () => time_taken(guided))
}

fn main() -> u8 {
  if Shelf.all.all(adds_little) { 0 } else { 1 }
}
