import ../tests/samples { machine, machine_features, sale }
import ./editions { InForce }
import ./rates { learn }

// Adjusts a case at the rates that these sales give.
fn adjusted_by(past: [Case], case: Case, subject: [Fact], max_percent: Percent) -> Adjusted {
  (features, guides) = (machine_features(), InForce.of([]))
  learned = learn(features, past.map(each => Frozen.of(each)), subject, 1)
  Adjuster.new(features, subject, Prices.of(learned, guides), max_percent).adjust(Frozen.of(case))
}

// Adjusts at -2 an hour, and +1,000 from an open cab to a closed one.
fn adjusted(case: Case, subject: [Fact], max_percent: Percent = 25) -> Adjusted {
  past = [
    sale("a", 1, 9000, 500, "open"),
    sale("b", 2, 10_000, 500, "closed"),
    sale("c", 3, 7000, 1500, "open"),
  ]

  adjusted_by(past, case, subject, max_percent)
}

fn lines(row: Adjusted) -> List<(Text, Int)> {
  row.adjustments.map(line => (line.feature, Int(line.amount)))
}

test "opposite adjustments cancel in the value, but not in the total" {
  row = adjusted(sale("x", 4, 8000, 1000, "open"), machine(1500, "closed"))
  expect lines(row) == [("hours", -1000), ("cab", 1000)]
  expect (row.adjusted_value, row.total_adjustment) == (8000, 2000)
}

test "a case is close up to the limit, and not one unit past it" {
  subject = machine(1500, "closed")
  expect adjusted(sale("x", 4, 8000, 1000, "open"), subject).total_adjustment == 2000
  expect adjusted(sale("x", 4, 7999, 1000, "open"), subject) fails :too_far
}

test "a case that's the same as the subject needs no adjustment, even if it's worth nothing" {
  row = adjusted(sale("x", 4, 0, 1000, "open"), machine(1000, "open"), 0)
  expect lines(row).is_empty() and row.adjusted_value == 0
}

test "a difference within the tolerance is still priced, if there's a rate" {
  expect lines(adjusted(sale("x", 4, 8000, 1000, "open"), machine(990, "open"))) == [("hours", 20)]
}

test "a difference with no rate rules a case out, unless it's within the tolerance" {
  expect adjusted(sale("x", 4, 8000, 1000, "canopy"), machine(1000, "open")) fails :no_rate("cab")

  case = sale("x", 4, 8000, 1000, "open")
  expect adjusted_by([], case, machine(1101, "open"), 25) fails :no_rate("hours")

  row = adjusted_by([], case, machine(1100, "open"), 25)
  expect lines(row) == [("hours", 0)] and row.adjustments[0].rate is none
}

test "an enormous difference is beyond the span, and doesn't overflow" {
  expect adjusted(
    sale("x", 4, largest, -largest, "open"),
    machine(largest, "open"),
    100,
  ) fails :beyond_span("hours")
}

test "an enormous adjustment is too far, and doesn't overflow" {
  // Both pairs are as steep as can be, and they're at the two ends of the numbers.
  past = [
    sale("a", 1, 0, -largest, "open"),
    sale("b", 2, largest, 101 - largest, "open"),
    sale("c", 3, 0, largest - 101, "open"),
    sale("d", 4, largest, largest, "open"),
  ]

  case = sale("x", 5, largest, -largest, "open")
  expect adjusted_by(past, case, machine(largest, "open"), 100) fails :too_far
}
