// Writes an estimate out for a person to check.
import unicode
import ./adjusting { Adjustment, Comparable }
import ./cases { Fact }
import ./rates { Rate }
import ./weighing { Weight }

// Returns a table with a line for each adjustment. `format_table` keeps a line break in an id or a
// category from forging a line of its own.
pub fn adjustment_table(comparables: [Comparable], weights: [Weight]) -> Text {
  require weights.size == comparables.size

  var rows = List<List<Text>>()
  for at, each in comparables {
    if at > 0 { rows.push([]) }
    rows.push(["{each.case.id}, {each.case.date}", each.case.known_value.with_commas()])
    for line in each.adjustments { rows.push(adjustment_row(line)) }
    rows.push([
      "  adjusted value",
      each.adjusted_value.with_commas(),
      "total adjustment {each.total_adjustment.with_commas()}, weight {weights[at]}",
    ])
  }

  unicode.format_table(rows, [:left, :right])
}

fn adjustment_row(line: Adjustment) -> List<Text> {
  basis = if line.rate is some(rate) { describe_rate(rate) } else { "within tolerance, no rate" }
  [
    "  {line.feature}: {describe_fact(line.from)} to {describe_fact(line.to)}",
    signed(line.amount),
    basis,
  ]
}

fn describe_fact(fact: Fact) -> Text {
  match fact {
    :number(number) => "{number}"  // It has no commas, since it may be a year.
    :category(name) => name
  }
}

fn describe_rate(rate: Rate) -> Text {
  evidence = "from {rate.pairs.size.with_noun("pair")}"
  match rate.change {
    :one_more => "{signed(rate.gain)} per {rate.steps.with_commas()}, {evidence}"
    :between(_, _) => evidence
  }
}

fn signed(amount: Int) -> Text {
  if amount > 0 { "+{amount.with_commas()}" } else { amount.with_commas() }
}
