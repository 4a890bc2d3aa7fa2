// Writes an estimate or a refusal out for a person to check.
import unicode
import ./cases { Fact }
import ./declining { Declined, MissingRate }
import ./estimating { Estimate }
import ./guides { BasisPoints, Gain, Guide }
import ./pricing { Adjustment }
import ./ranking { Comparable }
import ./rates { Rate }
import ./rounding { round_within }
import ./weighing { Weight }

const max_missing_shown = 5

// The estimate, its range, how it was rounded, whether ids chose its cases, and the table of every
// adjustment.
pub fn describe_estimate(found: Estimate) -> Text {
  range = "{found.low.with_commas()} to {found.high.with_commas()}"
  var heading = "Estimate: {found.value.with_commas()} (range {range})"
  if found.rounding_step > 1 { heading.add("\n{describe_rounding(found)}") }
  tied = found.left_out_by_id()
  if tied > 0 {
    heading.add("\nLeft out by id: {tied.with_noun("case")} as close as the last one used")
  }

  "{heading}\n\n{adjustment_table(found.comparables, found.weights).trim_end()}"
}

fn describe_rounding(found: Estimate) -> Text {
  (unrounded, step) = (found.unrounded.with_commas(), found.rounding_step.with_commas())
  match round_within(found.unrounded, found.rounding_step, found.low, found.high).way {
    :nearest => "Rounded from {unrounded} to the nearest {step}"
    :nearest_inside => "Rounded from {unrounded} to the nearest {step} inside the range"
    :not_rounded => "Not rounded, since no multiple of {step} is inside the range"
  }
}

// How many cases were close, why the others weren't, and the rates that most of them lacked.
pub fn describe_refusal(why: Declined) -> Text {
  too_far = why.set_aside.count(each => each.obstacle is :too_far)
  no_rate = why.set_aside.count(each => each.obstacle is :no_rate(_))
  beyond_span = why.set_aside.count(each => each.obstacle is :beyond_span(_))
  var reasons = "{too_far} too far, {no_rate} with a difference that has no rate"
  if beyond_span > 0 {
    reasons.add(", {beyond_span} with a difference wider than its rate's span")
  }

  // `format_table` keeps a line break in a name from forging a line of its own.
  var rows: List<List<Text>> = [
    ["too few close cases: {why.close} of the {why.needed} needed ({reasons})"],
  ]
  for rate in why.missing.first_items(max_missing_shown) { rows.push(["  {rate}"]) }
  unicode.format_table(rows, []).trim_end()
}

pub fn describe_missing(rate: MissingRate) -> Text {
  change = if rate.change is :between(from, to) { ": {from} to {to}" } else { "" }
  "needs a rate for {rate.feature}{change} ({rate.case_count.with_noun("case")})"
}

// Returns a table with a line for each adjustment. `format_table` keeps a line break in an id, a
// category or a source from forging a line of its own.
fn adjustment_table(comparables: [Comparable], weights: [Weight]) -> Text {
  require weights.size == comparables.size

  var rows = List<List<Text>>()
  for at, each in comparables {
    if at > 0 { rows.push([]) }
    rows.push(["{each.case.id}, {each.case.date}", each.case.known_value.with_commas()])
    for line in each.adjustments { rows.push(adjustment_row(line)) }
    rows.push([
      "  adjusted value",
      each.adjusted_value.with_commas(),
      "total adjustment {each.total_adjustment.with_commas()}, weight {weights[at]}",
    ])
  }

  unicode.format_table(rows, [:left, :right])
}

fn adjustment_row(line: Adjustment) -> List<Text> {
  basis = match (line.rate, line.guide) {
    (some(rate), _) => describe_rate(rate)
    (none, some(guide)) => describe_guide(guide, line.from)
    (none, none) => "within tolerance, no rate"
  }

  [
    "  {line.feature}: {describe_fact(line.from)} to {describe_fact(line.to)}",
    signed(line.amount),
    basis,
  ]
}

fn describe_fact(fact: Fact) -> Text {
  match fact {
    :number(number) => "{number}"  // It has no commas, since it may be a year.
    :category(name) => name
  }
}

fn describe_rate(rate: Rate) -> Text {
  evidence = "from {rate.pairs.size.with_noun("pair")}"
  match rate.change {
    :one_more => "{signed(rate.gain)} per {rate.steps.with_commas()}, {evidence}"
    :between(_, _) => evidence
  }
}

fn describe_guide(guide: Guide, from: Fact) -> Text {
  rate = match guide.scope {
    :number(steps, _) => "{describe_gain(guide.gain, false)} per {steps.with_commas()}"
    :category(_, end) => describe_gain(guide.gain, from is :category(name) and name == end)
  }

  "guide: {rate} ({guide.source}, {guide.date})"
}

fn describe_gain(gain: Gain, is_way_back: Bool) -> Text {
  match gain {
    :units(units) => signed(if is_way_back { -units } else { units })
    :basis_points(points) => signed_percent(if is_way_back { -points } else { points })
  }
}

fn signed_percent(points: BasisPoints) -> Text {
  sign = if points > 0 { "+" } else if points < 0 { "-" } else { "" }
  "{sign}{points.abs() / 100}.{(points.abs() % 100).zero_pad(2)}%"
}

fn signed(amount: Int) -> Text {
  if amount > 0 { "+{amount.with_commas()}" } else { amount.with_commas() }
}
