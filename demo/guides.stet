// Prices a machine from three sales, which are too few to learn any rate from, by taking the rates
// from price guides. One of the guides adjusts for prices that drift.
import comparables { Case, Declined, Fact, Feature, Guide, History, Number, Value }
import time { Date }

// With a tolerance this wide, all the days are alike. So they never stop two cases from pairing,
// and no rate is learned for them.
const century = 36_500

const features: List<Feature> = [
  Feature.number("hours", tolerance: 100),
  Feature.category("cab"),
  Feature.number("day", tolerance: century),
]

const edition = Date { year: 2026, month: 1, day: 1 }
const today = Date { year: 2026, month: 4, day: 1 }

const guides: List<Guide> = [
  Guide.number("hours", :units(-500), per: 1000, span: 2000, source: "Blue Book", date: edition),
  Guide.category("cab", :basis_points(800), "open", "closed", source: "Dealer", date: edition),
  // Prices rise by 4% a year. A sale that's older than the span would be set aside.
  Guide.number("day", :basis_points(400), per: 365, span: century, source: "Index", date: edition),
]

fn facts(hours: Number, cab: Str, date: Date) -> List<Fact> {
  [:number(hours), :category(cab), :number(date.day_number())]
}

fn sale(id: Str, date: Date, price: Value, hours: Number, cab: Str) -> Case {
  Case { id, date, known_value: price, facts: facts(hours, cab, date) }
}

fn print_estimate(history: History) {
  found = history.estimate(facts(1200, "closed", today), today) catch Declined(declined) {
    Console.print("No estimate: {declined}")
    return
  }

  Console.print("{found}")
}

fn main() {
  past = [
    sale("A", Date { year: 2024, month: 4, day: 1 }, 9000, 1000, "open"),
    sale("B", Date { year: 2025, month: 4, day: 1 }, 10_000, 1500, "closed"),
    sale("C", Date { year: 2026, month: 3, day: 3 }, 8000, 2000, "open"),
  ]

  Console.print("With no guides")
  print_estimate(History.new(features, past))

  Console.print("\nWith guides for the hours, the cab and the day")
  print_estimate(History.new(features, past, guides))
}
