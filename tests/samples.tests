// Cases that several test files use.
import comparables { Case, Comparable, Declined, Fact, Feature, Guide, History, Number, Value }
import time { Date }

pub fn day(number: Int) -> Date {
  Date { year: 2026, month: 1, day: 1 }.plus_days(number) else panic("that's not a date")
}

pub fn machine_features() -> List<Feature> {
  [Feature.number("hours", tolerance: 100), Feature.category("cab")]
}

pub fn machine(hours: Number, cab: Str) -> List<Fact> { [:number(hours), :category(cab)] }

pub fn sale(id: Str, on: Int, value: Value, hours: Number, cab: Str) -> Case {
  Case { id, date: day(on), known_value: value, facts: machine(hours, cab) }
}

// These follow one rule exactly: 10,000, less 2 an hour, and 1,000 more with a closed cab.
pub fn exact_sales() -> List<Case> {
  [
    sale("a", 1, 9000, 500, "open"),
    sale("b", 2, 10_000, 500, "closed"),
    sale("c", 3, 8000, 1000, "open"),
    sale("d", 4, 9000, 1000, "closed"),
    sale("e", 5, 7000, 1500, "open"),
    sale("f", 6, 8000, 1500, "closed"),
    sale("g", 7, 6000, 2000, "open"),
    sale("h", 8, 7000, 2000, "closed"),
  ]
}

pub const april_first = Date { year: 2026, month: 4, day: 1 }

pub const new_year = Date { year: 2026, month: 1, day: 1 }

pub fn march(day_of_month: Int) -> Date { Date { year: 2026, month: 3, day: day_of_month } }

// Sales with just their hours, each given as (id, value, hours), a day apart from March 1st.
pub fn hours_history(tolerance: Int, sales: [(Text, Int, Int)], guides: [Guide] = []) -> History {
  past = List.filled_by(sales.size, at => {
    (id, known_value, hours) = sales[at]
    Case { id, date: march(1 + at), known_value, facts: [:number(hours)] }
  })

  History.new([Feature.number("hours", tolerance)], past, guides)
}

// These are too few to learn any rate from.
pub fn short_sales() -> List<Case> {
  [
    Case { id: "A", date: march(1), known_value: 9000, facts: machine(1000, "open") },
    Case { id: "B", date: march(2), known_value: 10_000, facts: machine(1500, "closed") },
    Case { id: "C", date: march(3), known_value: 8000, facts: machine(2000, "open") },
  ]
}

pub fn short_history(guides: [Guide]) -> History {
  History.new(machine_features(), short_sales(), guides)
}

pub const blue_book =
  Guide.number("hours", :units(-500), per: 1000, span: 2000, source: "Blue Book", date: new_year)

pub const dealer = Guide.category(
  "cab",
  :basis_points(800),
  from: "open",
  to: "closed",
  source: "Dealer",
  date: new_year,
)

pub fn ids(cases: [Comparable]) -> List<Text> { cases.map(each => each.case.id) }

pub fn refusal(history: History, subject: [Fact], on: Date = april_first) -> Declined {
  found = history.estimate(subject, on) catch Declined(why) { return why }
  panic("it should decline, and gave {found.value}")
}
