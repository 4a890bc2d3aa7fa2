// Writes an estimate out for a person to check.
import unicode
import ./cases { Fact }
import ./guides { BasisPoints, Gain, Guide }
import ./pricing { Adjustment }
import ./ranking { Comparable }
import ./rates { Rate }
import ./weighing { Weight }

// Returns a table with a line for each adjustment. `format_table` keeps a line break in an id, a
// category or a source from forging a line of its own.
pub fn adjustment_table(comparables: [Comparable], weights: [Weight]) -> Text {
  require weights.size == comparables.size

  var rows = List<List<Text>>()
  for at, each in comparables {
    if at > 0 { rows.push([]) }
    rows.push(["{each.case.id}, {each.case.date}", each.case.known_value.with_commas()])
    for line in each.adjustments { rows.push(adjustment_row(line)) }
    rows.push([
      "  adjusted value",
      each.adjusted_value.with_commas(),
      "total adjustment {each.total_adjustment.with_commas()}, weight {weights[at]}",
    ])
  }

  unicode.format_table(rows, [:left, :right])
}

fn adjustment_row(line: Adjustment) -> List<Text> {
  basis = match (line.rate, line.guide) {
    (some(rate), _) => describe_rate(rate)
    (none, some(guide)) => describe_guide(guide, line.from)
    (none, none) => "within tolerance, no rate"
  }

  [
    "  {line.feature}: {describe_fact(line.from)} to {describe_fact(line.to)}",
    signed(line.amount),
    basis,
  ]
}

fn describe_fact(fact: Fact) -> Text {
  match fact {
    :number(number) => "{number}"  // It has no commas, since it may be a year.
    :category(name) => name
  }
}

fn describe_rate(rate: Rate) -> Text {
  evidence = "from {rate.pairs.size.with_noun("pair")}"
  match rate.change {
    :one_more => "{signed(rate.gain)} per {rate.steps.with_commas()}, {evidence}"
    :between(_, _) => evidence
  }
}

fn describe_guide(guide: Guide, from: Fact) -> Text {
  rate = match guide.scope {
    :number(steps, _) => "{describe_gain(guide.gain, false)} per {steps.with_commas()}"
    :category(_, end) => describe_gain(guide.gain, from is :category(name) and name == end)
  }

  "guide: {rate} ({guide.source}, {guide.date})"
}

fn describe_gain(gain: Gain, is_way_back: Bool) -> Text {
  match gain {
    :units(units) => signed(if is_way_back { -units } else { units })
    :basis_points(points) => signed_percent(if is_way_back { -points } else { points })
  }
}

fn signed_percent(points: BasisPoints) -> Text {
  sign = if points > 0 { "+" } else if points < 0 { "-" } else { "" }
  "{sign}{points.abs() / 100}.{(points.abs() % 100).zero_pad(2)}%"
}

fn signed(amount: Int) -> Text {
  if amount > 0 { "+{amount.with_commas()}" } else { amount.with_commas() }
}
