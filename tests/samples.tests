// Cases that several test files use.
import comparables {
  Case, Comparable, Declined, Fact, Feature, Guide, History, Number, Options, Value,
}
import time { Date }

pub fn day(number: Int) -> Date {
  Date { year: 2026, month: 1, day: 1 }.plus_days(number) else panic("that's not a date")
}

pub fn machine_features() -> List<Feature> {
  [Feature.number("hours", tolerance: 100), Feature.category("cab")]
}

pub fn machine(hours: Number, cab: Str) -> List<Fact> { [:number(hours), :category(cab)] }

pub fn sale(id: Str, on: Int, value: Value, hours: Number, cab: Str) -> Case {
  Case { id, date: day(on), known_value: value, facts: machine(hours, cab) }
}

// These follow one rule exactly: 10,000, less 2 an hour, and 1,000 more with a closed cab.
pub fn exact_sales() -> List<Case> {
  [
    sale("a", 1, 9000, 500, "open"),
    sale("b", 2, 10_000, 500, "closed"),
    sale("c", 3, 8000, 1000, "open"),
    sale("d", 4, 9000, 1000, "closed"),
    sale("e", 5, 7000, 1500, "open"),
    sale("f", 6, 8000, 1500, "closed"),
    sale("g", 7, 6000, 2000, "open"),
    sale("h", 8, 7000, 2000, "closed"),
  ]
}

pub const april_first = Date { year: 2026, month: 4, day: 1 }

pub const new_year = Date { year: 2026, month: 1, day: 1 }

const march_first = Date { year: 2026, month: 3, day: 1 }

pub fn march(day_of_month: Int) -> Date { Date { year: 2026, month: 3, day: day_of_month } }

// Sales that are each given as (id, value, facts), a day apart from March 1st unless it's told
// otherwise.
pub fn sold(
  sales: [(Text, Int, List<Fact>)],
  days_apart: Int = 1,
  first: Date = march_first,
) -> List<Case> {
  List.filled_by(sales.size, at => {
    (id, known_value, facts) = sales[at]
    date = first.plus_days(days_apart * at) else panic("that's not a date")
    Case { id, date, known_value, facts }
  })
}

// Sales with just their hours, each given as (id, value, hours).
pub fn hours_history(
  tolerance: Int,
  sales: [(Text, Int, Int)],
  guides: [Guide] = [],
  days_apart: Int = 1,
) -> History {
  past = sold(sales.map(((id, value, hours)) => (id, value, hours_only(hours))), days_apart)
  History.new([Feature.number("hours", tolerance)], past, guides)
}

pub fn hours_only(hours: Number) -> List<Fact> { [:number(hours)] }

// With a tolerance of 100, their rate is 0, from three pairs, with a span of 1,000.
pub const flat_sales: List<(Text, Int, Int)> = [
  ("A", 9000, 500),
  ("B", 9000, 1500),
  ("C", 9000, 700),
  ("D", 9000, 1300),
  ("E", 9000, 900),
  ("F", 9000, 1100),
]

// These are too few to learn any rate from.
pub fn short_sales() -> List<Case> {
  sold([
    ("A", 9000, machine(1000, "open")),
    ("B", 10_000, machine(1500, "closed")),
    ("C", 8000, machine(2000, "open")),
  ])
}

pub fn short_history(guides: [Guide]) -> History {
  History.new(machine_features(), short_sales(), guides)
}

pub const blue_book =
  Guide.number("hours", :units(-500), per: 1000, span: 2000, source: "Blue Book", date: new_year)

pub const dealer = Guide.category(
  "cab",
  :basis_points(800),
  from: "open",
  to: "closed",
  source: "Dealer",
  date: new_year,
)

pub fn ids(cases: [Comparable]) -> List<Text> { cases.map(each => each.case.id) }

pub fn refusal(
  history: History,
  subject: [Fact],
  on: Date = april_first,
  options: Options = Options {},
) -> Declined {
  found = history.estimate(subject, on, options) catch Declined(why) { return why }
  panic("it should decline, and gave {found.value}")
}
