// Cases that several test files use.
import comparables { Case, Fact, Feature, Number, Value }
import time { Date }

pub fn day(number: Int) -> Date {
  Date { year: 2026, month: 1, day: 1 }.plus_days(number) else panic("that's not a date")
}

pub fn machine_features() -> List<Feature> {
  [Feature.number("hours", tolerance: 100), Feature.category("cab")]
}

pub fn machine(hours: Number, cab: Str) -> List<Fact> { [:number(hours), :category(cab)] }

pub fn sale(id: Str, on: Int, value: Value, hours: Number, cab: Str) -> Case {
  Case { id, date: day(on), known_value: value, facts: machine(hours, cab) }
}
