// Prices a used mini excavator from a year of made-up auction results.
import comparables { Case, Declined, Fact, Feature, History, Number, Options, Value }
import csv
import time { Date }

const sales_csv: Str = embed "sales.csv"

// Value and Number have ranges, so a cell that's outside them is refused as it's read.
data Sale { lot: Text, sold: Date, price: Value, year: Number, hours: Number, cab: Text }
Sale is csv.Csv

const features: List<Feature> = [
  Feature.number("year"),
  Feature.number("hours", tolerance: 200),
  Feature.category("cab"),
]

// Estimates are quoted to the nearest 100, and the backtest measures those round figures.
const options = Options { rounding_step: 100 }

// The cases and the subjects all get their facts here, so they're always in the features' order.
fn facts(year: Number, hours: Number, cab: Str) -> List<Fact> {
  [:number(year), :number(hours), :category(cab)]
}

fn print_estimate(history: History, subject: [Fact], on: Date) {
  found = history.estimate(subject, on, options) catch Declined(declined) {
    Console.print("No estimate: {declined}")
    return
  }

  Console.print("{found}")
}

fn main() {
  past = csv.decode<Sale>(sales_csv, ',').map(sale => Case {
    id: sale.lot,
    date: sale.sold,
    known_value: sale.price,
    facts: facts(sale.year, sale.hours, sale.cab),
  })

  history = History.new(features, past)
  today = Date { year: 2026, month: 12, day: 1 }

  Console.print("A 2021 machine with 3,000 hours and a closed cab")
  print_estimate(history, facts(2021, 3000, "closed"), today)

  Console.print("\nA 2014 machine with 7,000 hours and a canopy")
  print_estimate(history, facts(2014, 7000, "canopy"), today)

  Console.print("\n{history.backtest(today, options)}")
}
