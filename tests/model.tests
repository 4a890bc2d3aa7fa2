// Compares the package with a slow, plain version of the method that shares none of its code.
import comparables {
  Case, Change, Comparable, Declined, Fact, Feature, Figures, Gain, Guide, GuideSteps, History,
  Obstacle, Options, Rate, Trial,
}
import random
import time { Date }
import ../method/differences { Difference }
import ../method/matcher { Matcher }
import ./samples { day }
import ./worlds { Scale, World, any_world, crowded_world, guided_world, largest, rounded_world }

fn tolerance(feature: Feature) -> Int {
  if feature.kind is :number(allowed) { allowed } else { 0 }
}

// How far it is from a to b. Any two categories are one apart.
fn distance(a: Fact, b: Fact) -> Int {
  if (a, b) is (:number(x), :number(y)) { y - x } else if a == b { 0 } else { 1 }
}

fn rounded(top: i128, bottom: i128) -> i128 {
  top.sign() * ((2 * top.abs() + bottom) / (2 * bottom))
}

fn rounded_up(top: i128, bottom: i128) -> Int { Int((top + bottom - 1) / bottom) }

// All that a caller can read in an estimate or a refusal, with ids in place of cases.
type Answer = estimated(Working) | declined(Refusal)

data Refusal {
  close: Int,
  needed: Int,
  set_aside: List<(Text, Obstacle)>,
  missing: List<(Text, Change, Int)>,
}

data Working {
  figures: Figures,
  unrounded: Int,
  common_value: Int,
  rows: List<Row>,
  weights: List<Int>,
  runners_up: List<Row>,
  left_out_by_id: Int,
  set_aside: List<(Text, Obstacle)>,
}

data Row {
  id: Text,
  lines: List<Line>,
  adjusted: Int,
  total: Int,
  gap: Int,
  ranking_total: Int = 0,
  zero_gap: Int = 0,
}

data Line { feature: Text, from: Fact, to: Fact, amount: Int, basis: Basis?, guide: Guide? = none }
data Basis { feature: Text, change: Change, gain: Int, steps: Int, span: Int?, pairs: List<Match> }
data Match { from: Text, to: Text, gain: Int, steps: Int }

// The pairs that bear on going from one fact to another.
fn evidence(world: World, known: [Case], studied: Int, from: Fact, to: Fact) -> List<Match> {
  cases = known.filter(case => from is :number(_) or [from, to].has(case.facts[studied]))
  var is_paired = List.filled(cases.size, false), pairs = List<Match>()
  for newer, case in cases {
    var offers = List<(Int, Int, Int)>()
    for older in 0..newer {
      var is_match = not is_paired[older], looseness = 0
      gaps = List.filled_by(
        case.facts.size,
        at => distance(cases[older].facts[at], case.facts[at]).abs(),
      )
      for at, feature in world.features {
        if (gaps[at] > tolerance(feature)) != (at == studied) { is_match = false }
        if is_match and at != studied and tolerance(feature) > 0 {
          looseness += rounded_up(100 * i128(gaps[at]), tolerance(feature))
        }
      }

      if is_match { offers.push((looseness, -gaps[studied], older)) }
    }

    (_, _, older) = offers.min() else continue
    is_paired[older] = true
    is_paired[newer] = true
    is_backward = if from is :number(_) {
      distance(cases[older].facts[studied], case.facts[studied]) < 0
    } else {
      case.facts[studied] == from
    }

    (start, end) = if is_backward { (case, cases[older]) } else { (cases[older], case) }
    pairs.push(Match {
      from: start.id,
      to: end.id,
      gain: end.known_value - start.known_value,
      steps: distance(start.facts[studied], end.facts[studied]),
    })
  }

  pairs
}

fn plain_basis(world: World, known: [Case], studied: Int, from: Fact) -> Basis? {
  to = world.subject[studied]
  var pairs = List<Match>()
  for pair in evidence(world, known, studied, from, to) {
    place = pairs.count(other => i128(other.gain) * pair.steps <= i128(pair.gain) * other.steps)
    pairs.insert(place, pair)
  }

  if pairs.size < world.options.min_pairs { return none }

  var gain = pairs[pairs.size / 2].gain, steps = pairs[pairs.size / 2].steps
  if pairs.size % 2 == 0 {
    gain += pairs[pairs.size / 2 - 1].gain
    steps += pairs[pairs.size / 2 - 1].steps
  }

  change: Change = if (from, to) is (:category(a), :category(b)) {
    :between(a, b)
  } else {
    :one_more
  }

  paired = known.filter(case => pairs.any(pair => pair.from == case.id or pair.to == case.id))
  widths = paired.flat_map(a => paired.map(b => distance(a.facts[studied], b.facts[studied])))
  span = if from is :number(_) { widths.max() } else { none }
  Basis { feature: world.features[studied].name, change, gain, steps, span, pairs }
}

fn guide_in_force(world: World, on: Date, feature: Feature, from: Fact, to: Fact) -> Guide? {
  editions = world.guides.filter(
    guide => guide.feature == feature.name and guide.date <= on and match guide.scope {
      :number(_, _) => true
      :category(a, b) => [from, to].has(:category(a)) and [from, to].has(:category(b))
    }
  )

  editions.max_by(guide => guide.date)
}

fn guide_amount(guide: Guide, case: Case, from: Fact, to: Fact) -> i128? {
  (gain, parts) = match guide.gain {
    :units(units) => (i128(units), i128(1))
    :basis_points(points) => (i128(points) * case.known_value, i128(10_000))
  }

  match guide.scope {
    :number(_, span) if distance(from, to).abs() > span => none
    :number(steps, _) => rounded(gain * distance(from, to), parts * steps)
    :category(start, _) => rounded(if from == :category(start) { gain } else { -gain }, parts)
  }
}

fn plain_line(world: World, on: Date, case: Case, at: Int, found: Basis?) -> Line fails Obstacle {
  (feature, from, to) = (world.features[at], case.facts[at], world.subject[at])
  width = distance(from, to).abs()
  if found is some(basis) and width <= (basis.span else width) {
    amount = rounded(i128(distance(from, to)) * basis.gain, basis.steps)
    if amount.abs() > largest { fail :too_far }
    return Line { feature: feature.name, from, to, amount: Int(amount), basis }
  }

  in_force = guide_in_force(world, on, feature, from, to)
  if in_force is some(guide) and guide_amount(guide, case, from, to) is some(amount) {
    if amount.abs() > largest { fail :too_far }
    return Line { feature: feature.name, from, to, amount: Int(amount), basis: none, guide }
  }

  if found is not none or in_force is not none { fail :beyond_span(feature.name) }
  if width > tolerance(feature) { fail :no_rate(feature.name) }
  Line { feature: feature.name, from, to, amount: 0, basis: none }
}

// The rates that one estimate has worked out so far, by feature and category. A number has just
// one.
type Bases = Map<(Int, Text), Basis?>

fn basis_for(world: World, known: [Case], at: Int, fact: Fact, edit bases: Bases) -> Basis? {
  bases.get_or_insert_by((at, category_of(fact)), () => plain_basis(world, known, at, fact))
}

fn category_of(fact: Fact) -> Text {
  if fact is :category(name) { name } else { "" }
}

fn plain_row(world: World, on: Date, known: [Case], case: Case, edit bases: Bases) -> Row
    fails Obstacle {
  var lines = List<Line>(), gap = 0
  for at, fact in case.facts {
    if fact == world.subject[at] { continue }
    line = plain_line(world, on, case, at, basis_for(world, known, at, fact, edit bases))
    if line.basis is none and line.guide is none {
      width = distance(line.from, line.to).abs()
      gap += rounded_up(100 * i128(width), tolerance(world.features[at]))
    }

    lines.push(line)
  }

  total = lines.sum(line => i128(line.amount.abs()))
  if 100 * total > i128(world.options.max_adjustment_percent) * case.known_value { fail :too_far }
  Row {
    id: case.id,
    lines,
    adjusted: case.known_value + lines.sum(line => line.amount),
    total: Int(total),
    gap,
  }
}

fn plain_ranked(case: Case, row: Row, common_value: Int) -> Row {
  var total: i128 = 0, zero_gap = 0
  for line in row.lines {
    amount = if line.guide is some(guide) {
      guide_amount(guide, Case { ..case, known_value: common_value }, line.from, line.to)
        else panic("it priced this line")
    } else {
      i128(line.amount)
    }

    total += amount.abs()
    if amount == 0 and (line.basis is not none or line.guide is not none) {
      zero_gap += plain_zero_gap(line)
    }
  }

  Row { ..row, ranking_total: if total > largest { largest } else { Int(total) }, zero_gap }
}

fn plain_zero_gap(line: Line) -> Int {
  if line.from is :category(_) { return 100 }
  span = match line.guide?.scope {
    some(:number(_, width)) => Int(width)
    else => line.basis?.span else panic("a number's rate has a span")
  }

  rounded_up(100 * i128(distance(line.from, line.to).abs()), span)
}

fn plain_missing(
  world: World,
  on: Date,
  known: [Case],
  edit bases: Bases,
) -> List<(Text, Change, Int)> {
  var lacking = List<(Int, Text)>()
  for case in known {
    for at, fact in case.facts {
      if fact == world.subject[at] { continue }
      _ = plain_line(world, on, case, at, basis_for(world, known, at, fact, edit bases)) catch why {
        if why != :too_far { lacking.push((at, category_of(fact))) }
      }
    }
  }

  ranked =
    Set.of(lacking).map(key => (-lacking.count(other => other == key), key.0, key.1)).sorted()
  ranked.map(((rank, at, from)) => {
    change: Change = if world.subject[at] is :category(to) { :between(from, to) } else { :one_more }
    (world.features[at].name, change, -rank)
  })
}

// It tries the multiples on both sides of the figure. The higher wins a tie.
fn plain_quote(figure: Int, step: Int, low: Int, high: Int) -> Int {
  multiples = [2, 1, 0, -1].map(offset => (figure / step + offset) * step)
  inside = multiples.filter(multiple => low <= multiple <= high)
  inside.min_by(multiple => ((multiple - figure).abs(), -multiple)) else figure
}

fn plain_estimate(world: World, on: Date) -> Answer {
  known = world.past.filter(case => case.date <= on).sorted_by(case => (case.date, copy case.id))
  var close = List<(Case, Row)>(), set_aside = List<(Text, Obstacle)>(), bases: Bases = Map()
  for case in known {
    row = plain_row(world, on, known, case, edit bases) catch obstacle {
      set_aside.push((case.id, obstacle))
      continue
    }

    close.push((case, row))
  }

  needed = world.options.min_cases
  if close.size < needed {
    missing = plain_missing(world, on, known, edit bases)
    return :declined(Refusal { close: close.size, needed, set_aside, missing })
  }

  prices = close.map(((case, _)) => Int(case.known_value)).sorted()
  common_value = prices[if prices.size % 2 == 1 { prices.size / 2 } else { prices.size / 2 - 1 }]
  close = close.map(((case, row)) => (case, plain_ranked(case, row, common_value)))
  close.sort_by(((case, row)) => {
    (row.ranking_total, row.gap, row.zero_gap, -case.date.day_number(), copy case.id)
  })

  chosen = close.first_items(world.options.max_cases)
  (last_case, last_row) = chosen[chosen.size - 1]

  rows = chosen.map(((_, row)) => row)
  half_point = max(1, chosen.sum(((case, _)) => i128(case.known_value)) / (20 * chosen.size))
  weights = rows.map(row => rounded_up(100 * half_point, half_point + row.total))
  mean = rounded(
    List.filled_by(rows.size, at => i128(weights[at]) * rows[at].adjusted).sum(),
    weights.sum(),
  )
  values = rows.map(row => row.adjusted).sorted()
  (unrounded, low, high) = (Int(mean), values[0], values[values.size - 1])
  value = plain_quote(unrounded, world.options.rounding_step, low, high)
  :estimated(Working {
    figures: Figures { value, low, high },
    unrounded,
    common_value,
    rows,
    weights,
    runners_up: close[chosen.size..].map(((_, row)) => row),
    left_out_by_id: close[chosen.size..].count(((case, row)) => {
      case.date == last_case.date
        and (row.ranking_total, row.gap, row.zero_gap)
          == (last_row.ranking_total, last_row.gap, last_row.zero_gap)
    }),
    set_aside,
  })
}

fn real_estimate(world: World, on: Date) -> Answer {
  history = History.new(world.features, world.past, world.guides)
  found = history.estimate(world.subject, on, world.options) catch Declined(why) {
    set_aside = why.set_aside.map(each => (each.case.id, each.obstacle))
    missing = why.missing.map(rate => (rate.feature, rate.change, rate.case_count))
    return :declined(Refusal { close: why.close, needed: why.needed, set_aside, missing })
  }

  :estimated(Working {
    figures: Figures { value: found.value, low: found.low, high: found.high },
    unrounded: found.unrounded,
    common_value: found.common_value,
    rows: found.comparables.map(real_row),
    weights: found.weights.map(weight => Int(weight)),
    runners_up: found.runners_up.map(real_row),
    left_out_by_id: found.left_out_by_id(),
    set_aside: found.set_aside.map(each => (each.case.id, each.obstacle)),
  })
}

fn real_row(comparable: Comparable) -> Row {
  Row {
    id: comparable.case.id,
    lines: comparable.adjustments.map(line => Line {
      feature: line.feature,
      from: line.from,
      to: line.to,
      amount: line.amount,
      basis: line.rate.map(rate => real_basis(rate)),
      guide: line.guide?.value,
    }),
    adjusted: comparable.adjusted_value,
    total: comparable.total_adjustment,
    gap: comparable.unpriced_gap,
    ranking_total: comparable.ranking_total,
    zero_gap: comparable.zero_gap,
  }
}

fn real_basis(rate: Rate) -> Basis {
  pairs = rate.pairs.map(pair => Match {
    from: pair.from.id,
    to: pair.to.id,
    gain: pair.gain(),
    steps: pair.steps,
  })

  Basis {
    feature: rate.feature,
    change: rate.change,
    gain: rate.gain,
    steps: rate.steps,
    span: rate.span.map(span => Int(span)),
    pairs,
  }
}

test "an estimate is the plain version's" (seed: u64, scale: Scale) {
  world = any_world(seed, scale)
  expect real_estimate(world, day(4)) == plain_estimate(world, day(4))
}

test "they agree in 300 worlds of each scale, which have adjustments, refusals and unused cases" {
  scale = each(Scale.all)
  var adjusted = 0, declined = 0, passed_over = 0, unpriced = 0, too_wide = 0
  for seed in 0..300 {
    world = any_world(u64(seed), scale)
    answer = real_estimate(world, day(4))
    expect answer == plain_estimate(world, day(4))
    :estimated(found) = answer else {
      declined += 1
      continue
    }

    if found.rows.any(row => row.total > 0) { adjusted += 1 }
    if not found.runners_up.is_empty() { passed_over += 1 }
    if found.set_aside.any(((_, obstacle)) => obstacle is :no_rate(_)) { unpriced += 1 }
    if found.set_aside.any(((_, obstacle)) => obstacle is :beyond_span(_)) { too_wide += 1 }
  }

  expect adjusted >= 30 and declined >= 30 and passed_over >= 30 and unpriced >= 30
  expect too_wide >= 10
}

test "the pairs are the plain version's, though hundreds of cases are waiting for a partner" {
  world = crowded_world(u64(each(0..10)), each(Scale.all))
  known = world.past.sorted_by(case => (case.date, copy case.id))
  for at, feature in world.features {
    (change, from, to): (Change, Fact, Fact) = if feature.kind is :category {
      (:between("common", "rare"), :category("common"), :category("rare"))
    } else {
      (:one_more, :number(0), :number(1))
    }

    var matcher = Matcher.new(world.features, Difference { feature: at, change })
    for case in known { _ = matcher.add(Frozen.of(case)) }
    expect matcher.pairs.map(pair => (pair.from.id, pair.to.id))
      == evidence(world, known, at, from, to).map(pair => (pair.from, pair.to))
  }
}

fn real_trials(world: World, on: Date) -> List<Trial> {
  History.new(world.features, world.past, world.guides).backtest(on, world.options).trials
}

fn expect_plain_trials(world: World) {
  trials = real_trials(world, day(4))
  expect trials.size == world.past.count(case => case.date <= day(4))
  for trial in trials {
    others = world.past.filter(case => case.id != trial.case.id)
    answer =
      plain_estimate(World { ..world, past: others, subject: trial.case.facts }, trial.case.date)
    expect trial.outcome
      == if answer is :estimated(found) { :estimated(found.figures) } else { :declined }
  }
}

test "a trial is the plain version's estimate without that case" (seed: u64, scale: Scale) {
  expect_plain_trials(any_world(seed, scale))
}

test "changing a case's value doesn't change its own trial" (seed: u64, value: comparables.Value) {
  world = any_world(seed, :small)
  trials = History.new(world.features, world.past).backtest(day(4), world.options).trials
  for at, trial in trials {
    past = world.past.map(case => if case.id == trial.case.id {
      Case { ..case, known_value: value }
    } else {
      case
    })

    expect History.new(world.features, past).backtest(day(4), world.options).trials[at].outcome
      == trial.outcome
  }
}

test "neither later cases nor the order of the cases change anything" (seed: u64, scale: Scale) {
  world = any_world(seed, scale)
  var rng = random.new(seed), fewer = world.past.filter(case => case.date <= day(3))
  rng.shuffle(edit fewer)
  expect real_estimate(World { ..world, past: fewer }, day(3)) == real_estimate(world, day(3))
  expect History.new(world.features, fewer).backtest(day(3), world.options).trials
    == History.new(world.features, world.past).backtest(day(3), world.options).trials
}

test "any values and numbers that the types allow give the plain version's figures" (
  rows: [(comparables.Value, comparables.Number, comparables.Number)],
  subject: (comparables.Number, comparables.Number),
  allowed: comparables.Tolerance,
) {
  set_time_limit(120s)
  past = List.filled_by(rows.size, at => {
    (known_value, a, b) = rows[at]
    Case { id: "{at}", date: day(0), known_value, facts: [:number(a), :number(b)] }
  })

  features = [Feature.number("a", allowed), Feature.number("b", allowed)]
  options = Options { min_cases: 1, min_pairs: 1, max_adjustment_percent: 100 }
  world = World { features, past, subject: [:number(subject.0), :number(subject.1)], options }
  expect real_estimate(world, day(0)) == plain_estimate(world, day(0))
  expect_plain_trials(world)
  for trial in History.new(features, past).backtest(day(0), options).trials {
    if trial.outcome is :estimated(figures) {
      expect 0 <= figures.low <= figures.value <= figures.high
    }
  }
}

test "with guides, an estimate and a trial are the plain version's" (seed: u64, scale: Scale) {
  world = guided_world(seed, scale)
  expect real_estimate(world, day(4)) == plain_estimate(world, day(4))
  expect_plain_trials(world)
}

test "they agree in 300 guided worlds of each scale, which mix guides with learned rates" {
  scale = each(Scale.all)
  var guided = 0, mixed = 0, lacking = 0
  for seed in 0..300 {
    world = guided_world(u64(seed), scale)
    answer = real_estimate(world, day(4))
    expect answer == plain_estimate(world, day(4))
    match answer {
      :declined(why) => if why.missing.size > 1 { lacking += 1 }
      :estimated(found) => {
        lines = (found.rows + found.runners_up).flat_map(row => row.lines)
        if not lines.any(line => line.guide is not none) { continue }
        guided += 1
        if lines.any(line => line.basis is not none) { mixed += 1 }
      }
    }
  }

  expect guided >= 30 and mixed >= 10 and lacking >= 10
}

test "neither later guides nor the order of the guides change anything" (seed: u64, scale: Scale) {
  world = guided_world(seed, scale)
  fewer = World { ..world, guides: world.guides.filter(guide => guide.date <= day(3)).reversed() }
  expect real_estimate(fewer, day(3)) == real_estimate(world, day(3))
  expect real_trials(fewer, day(3)) == real_trials(world, day(3))
}

test "any guide that the types allow gives the plain version's figures" (
  known_value: comparables.Value,
  gain: Gain,
  steps: GuideSteps,
  span: GuideSteps,
  width: GuideSteps,
) {
  world = World {
    features: [Feature.number("a")],
    past: [Case { id: "x", date: day(0), known_value, facts: [:number(0)] }],
    subject: [:number(each(width, -width, span, -span - 1))],
    options: Options { min_cases: 1, max_adjustment_percent: 100 },
    guides: [Guide.number("a", gain, steps, span, "Dealer", day(0))],
  }

  expect real_estimate(world, day(0)) == plain_estimate(world, day(0))
}

test "with a step, an estimate and a trial are the plain version's" (seed: u64, scale: Scale) {
  world = rounded_world(seed, scale)
  expect real_estimate(world, day(4)) == plain_estimate(world, day(4))
  expect_plain_trials(world)
}

test "they agree in 1,500 rounded worlds, where the range often gets in the way" {
  scale = each<Scale>(:small, :wide)
  var nearest = 0, next_nearest = 0, unrounded = 0
  for seed in 0..1500 {
    world = rounded_world(u64(seed), scale)
    answer = real_estimate(world, day(4))
    expect answer == plain_estimate(world, day(4))
    :estimated(found) = answer else continue
    (value, step) = (found.figures.value, world.options.rounding_step)
    if value % step != 0 {
      unrounded += 1
    } else if 2 * (value - found.unrounded).abs() > step {
      next_nearest += 1
    } else {
      nearest += 1
    }
  }

  expect nearest >= 30 and next_nearest >= 5 and unrounded >= 30
}

test "the step changes nothing but the figure that's quoted" (seed: u64, scale: Scale) {
  var answer = real_estimate(rounded_world(seed, scale), day(4))
  if edit answer is :estimated(found) { found.figures.value = found.unrounded }
  expect answer == real_estimate(guided_world(seed, scale), day(4))
}
