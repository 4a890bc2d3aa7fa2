// Which of the close cases are chosen, and in what order: by the ranking total, the unpriced gap,
// the zero gap, the date and then the id. The tests are in that order too.
import comparables { Case, Declined, Estimate, Fact, Feature, Figures, Guide, History, Options }
import time { Date }
import ./samples {
  april_first, blue_book, day, dealer, exact_sales, hours_history, ids, machine, machine_features,
  new_year, sale, sold,
}
import ./worlds { Scale, World, guided_world, largest, most_steps }

// The longer histories start here, so that they end before the estimate.
const last_year = Date { year: 2025, month: 1, day: 1 }

fn estimate(past: [Case], options: Options = Options {}) -> Estimate {
  History.new(machine_features(), past).estimate(machine(1200, "closed"), day(30), options)
}

test "a case whose adjustments cancel isn't taken for a close one" {
  // This needs +1,000 and -1,000.
  found = estimate(exact_sales() + [sale("cancels", 9, 8600, 700, "open")])
  expect not ids(found.comparables).has("cancels")
  expect ids(found.runners_up) == ["e", "cancels"]
}

fn open_cabs() -> List<Case> {
  facts: List<Fact> = [:category("open")]
  sold(
    List.filled_by(41, i => (i.zero_pad(2), 8000 + 100 * (17 * i % 41), facts)),
    first: last_year,
  )
}

test "a percentage guide doesn't choose the cheapest of sales that are alike" {
  history = History.new([Feature.category("cab")], open_cabs(), [dealer])
  found = history.estimate([:category("closed")], april_first)
  expect (found.low, found.value, found.high) == (9396, 11_024, 12_744)
  expect ids(found.comparables) == ["40", "39", "38", "37", "36"]
  expect found.comparables.map(each => Int(each.total_adjustment)) == [832, 696, 888, 752, 944]
  expect found.common_value == 10_000
  expect (found.comparables + found.runners_up).all(each => each.ranking_total == 800)
  expect found.weights == [39, 43, 37, 41, 36]
}

test "percentages are compared with units at the middle value of the close cases" {
  past = sold([
    ("A", 12_000, machine(1000, "open")),
    ("B", 8000, machine(1100, "open")),
    ("C", 9000, machine(2500, "closed")),
    ("D", 10_000, machine(2400, "closed")),
    ("E", 1000, machine(2000, "closed")),
  ])

  history = History.new(machine_features(), past, [dealer, blue_book])
  found = history.estimate(machine(1000, "closed"), april_first, Options { max_cases: 3 })
  expect (found.low, found.value, found.high) == (9750, 11_037, 12_960)
  expect ids(found.comparables) == ["D", "A", "C"]
  expect found.common_value == 9000
  expect (found.comparables + found.runners_up).map(each => Int(each.ranking_total))
    == [700, 720, 750, 770]
  expect found.weights == [43, 35, 41]
  expect found.comparables[1].adjustments.map(line => Int(line.amount)) == [960]
  expect found.runners_up.map(each => (each.case.id, Int(each.total_adjustment))) == [("B", 690)]
  expect found.set_aside.map(each => (each.case.id, each.obstacle)) == [("E", :too_far)]
}

test "a case that's worth nothing isn't the closest, however large its percentage" {
  past = sold([
    ("X", largest, [:number(most_steps)]),
    ("Y", largest, [:number(most_steps)]),
    ("Z", 0, [:number(0)]),
    ("W", largest, [:number(most_steps)]),
  ])

  guide = Guide.number("size", :basis_points(10_000), 1, most_steps, "Book", new_year)
  history = History.new([Feature.number("size")], past, [guide])
  found = history.estimate([:number(most_steps)], april_first, Options { max_cases: 3 })
  expect found.value == largest
  expect ids(found.comparables) == ["W", "Y", "X"]
  expect found.runners_up.map(each => (each.case.id, Int(each.total_adjustment))) == [("Z", 0)]
  expect found.runners_up[0].ranking_total == largest
}

// No two differ by more than a tolerance of 1,000, so there's no rate.
const one_match: List<(Text, Int, Int)> = [
  ("A", 9000, 500),
  ("B", 7800, 1100),
  ("C", 7800, 1100),
  ("D", 7800, 1100),
  ("E", 7800, 1100),
  ("F", 7800, 1100),
]

test "an exact match comes before newer cases with an unpriced difference" {
  found = hours_history(1000, one_match).estimate([:number(500)], april_first)
  expect (found.low, found.value, found.high) == (7800, 8040, 9000)
  expect ids(found.comparables) == ["A", "F", "E", "D", "C"]
  expect found.weights == [100, 100, 100, 100, 100]
  expect ids(found.runners_up) == ["B"]
}

test "a trial takes the exact match too" {
  trials = hours_history(1000, one_match + [("G", 9000, 500)]).backtest(april_first).trials
  expect trials[6].outcome == :estimated(Figures { value: 8040, low: 7800, high: 9000 })
}

test "an unpriced gap is rounded up to a whole percent of its tolerance" {
  sales: List<(Text, Int, Int)> = [
    ("P", 9000, 500),
    ("Q", 9000, 501),
    ("R", 9000, 510),
    ("S", 9000, 511),
  ]
  found = hours_history(1000, sales).estimate([:number(500)], april_first)
  expect ids(found.comparables) == ["P", "R", "Q", "S"]
  expect found.comparables.map(each => Int(each.unpriced_gap)) == [0, 1, 1, 2]
}

test "the gaps in several features are added, and they order the runners-up too" {
  rows = [("both", 40, 4), ("older", 0, 7), ("busier", 90, 0), ("near", 10, 1)]
  past = rows.map(((id, hours, age)) => Case {
    id,
    date: day(1),
    known_value: 9000,
    facts: [:number(hours), :number(age)],
  })

  history = History.new([Feature.number("hours", 100), Feature.number("age", 10)], past)
  options = Options { min_cases: 1, max_cases: 1 }
  found = history.estimate([:number(0), :number(0)], april_first, options)
  expect ids(found.comparables) == ["near"]
  expect found.runners_up.map(each => (each.case.id, Int(each.unpriced_gap)))
    == [("older", 70), ("both", 80), ("busier", 90)]
}

// Only neighbors are paired, and most of those have the same round price, so the rate is 0.
fn in_order_of_hours(days_apart: Int) -> History {
  sales = List.filled_by(200, i => {
    facts: List<Fact> = [:number(25 * i)]
    (i.zero_pad(3), (20_000 - 50 * i + 250) / 500 * 500, facts)
  })

  History.new([Feature.number("hours")], sold(sales, days_apart, last_year))
}

test "an exact match comes before newer cases whose differences are priced at 0" {
  found = in_order_of_hours(days_apart: 1).estimate([:number(500)], april_first)
  expect (found.low, found.value, found.high) == (19_000, 19_000, 19_000)
  expect ids(found.comparables) == ["020", "021", "019", "023", "022"]
  expect found.comparables.map(each => Int(each.zero_gap)) == [0, 1, 1, 2, 2]
  rate = found.comparables[1].adjustments[0].rate else panic("it has a rate")
  expect rate.gain == 0 and rate.span == 4975
}

test "an exact match comes before lower ids whose differences are priced at 0" {
  found = in_order_of_hours(days_apart: 0).estimate([:number(4500)], april_first)
  expect found.value == 11_000
  expect ids(found.comparables) == ["180", "179", "181", "177", "178"]
  expect found.left_out_by_id() == 2
}

fn used(hours: Int, cab: Str, age: Int) -> List<Fact> {
  [:number(hours), :category(cab), :number(age)]
}

test "differences that a guide prices at 0 go by their width, and come before unpriced ones" {
  features = [Feature.number("hours"), Feature.category("cab"), Feature.number("age", 10)]
  past = sold([
    ("P", 9000, used(500, "open", 5)),
    ("Q", 9000, used(501, "open", 5)),
    ("R", 9000, used(510, "open", 5)),
    ("S", 9000, used(511, "open", 5)),
    ("T", 9000, used(500, "closed", 5)),
    ("U", 9000, used(500, "open", 6)),
  ])

  history = History.new(features, past, [
    Guide.number("hours", :units(0), per: 1, span: 1000, source: "Book", date: new_year),
    Guide.category("cab", :units(0), "open", "closed", source: "Book", date: new_year),
  ])

  found = history.estimate(used(500, "open", 5), april_first)
  expect ids(found.comparables) == ["P", "R", "Q", "S", "T"]
  expect found.comparables.map(each => Int(each.zero_gap)) == [0, 1, 1, 2, 100]
  expect found.runners_up.map(each => (each.case.id, Int(each.unpriced_gap))) == [("U", 10)]
}

fn near_a_hundred_hours(first_value: Int) -> Estimate {
  guide = Guide.number("hours", :basis_points(1), per: 1, span: 10, source: "Book", date: new_year)
  sales: List<(Text, Int, Int)> = [("A", first_value, 100), ("B", 4500, 101), ("C", 20_000, 99)]
  hours_history(0, sales, [guide]).estimate([:number(100)], april_first)
}

test "the zero gap goes by the common value, and not by the line" {
  (first_value, value, common_value, ranking_total, zero_gap) =
    each((4000, 9501, 4500, 0, 10), (6000, 10_167, 6000, 1, 0))
  found = near_a_hundred_hours(first_value)
  expect (found.value, found.common_value) == (value, common_value)
  expect ids(found.comparables) == ["A", "C", "B"]
  expect found.comparables.map(each => Int(each.total_adjustment)) == [0, 2, 0]
  expect found.comparables.map(each => Int(each.ranking_total)) == [0, ranking_total, ranking_total]
  expect found.comparables.map(each => Int(each.zero_gap)) == [0, zero_gap, zero_gap]
}

test "of cases that tie, the newer is taken, and then the lower id" {
  twins = [("old", 1), ("z", 2), ("y", 2), ("new", 3)].map(
    ((id, on)) => sale(id, on, 900, 1200, "closed")
  )
  expect ids(estimate(twins, Options { max_cases: 3 }).comparables) == ["new", "y", "z"]
}

test "close cases with the same facts are listed newest first, and then by id" {
  var twins = 0
  scale = each(Scale.all)
  for seed in 0..300 {
    world = guided_world(u64(seed), scale)
    history = History.new(world.features, world.past, world.guides)
    found = history.estimate(world.subject, day(4), world.options) catch Declined(_) { continue }
    listed = (found.comparables + found.runners_up).map(each => each.case)
    for _, alike in listed.group_by(case => copy case.facts) {
      expect alike.map(case => (-case.date.day_number(), copy case.id)).is_sorted()
      if alike.size > 1 and alike[0].facts != world.subject { twins += 1 }
    }
  }

  expect twins >= 30
}

test "ids are compared as text, and a history may have no features" {
  past = sold(List.filled_by(6, i => ("{7 + i}", 100 * (7 + i), List<Fact>())), days_apart: 0)
  history = History.new([], past)
  found = history.estimate([], april_first)
  expect (found.low, found.value, found.high) == (700, 960, 1200)
  expect ids(found.comparables) == ["10", "11", "12", "7", "8"]
  expect found.left_out_by_id() == 1

  backtest = history.backtest(april_first)
  expect backtest.trials.map(trial => trial.case.id) == ["10", "11", "12", "7", "8", "9"]
  expect backtest.trials.filter_map(
    trial => trial.miss().map(miss => trial.case.known_value + miss)
  ) == [940, 920, 900, 1000, 980, 960]
  expect backtest.in_range() == 4
}

// They all match the subject, and are numbered in order of price.
fn numbered_by_price(count: Size, options: Options = Options {}, days_apart: Int = 0) -> Estimate {
  facts = machine(500, "open")
  sales = List.filled_by(count, i => (i.zero_pad(2), 9000 + 100 * i, facts))
  past = sold(sales, days_apart, last_year)
  History.new(machine_features(), past).estimate(facts, april_first, options)
}

// The lines above the blank one and the table.
fn heading(found: Estimate) -> Text { "{found}".cut_text("\n\n").0 }

test "it says how many cases only their ids left out" {
  rounded = numbered_by_price(40, Options { rounding_step: 100 })
  expect rounded.left_out_by_id() == 35
  expect heading(rounded) == """
    Estimate: 9,200 (range 9,000 to 9,400)
    Rounded from 9,200 to the nearest 100
    Left out by id: 35 cases as close as the last one used
    """

  expect "{numbered_by_price(40)}".starts_with(
    "Estimate: 9,200 (range 9,000 to 9,400)\n"
      + "Left out by id: 35 cases as close as the last one used\n\n00, 2025-01-01"
  )

  expect heading(numbered_by_price(40, Options { max_cases: 39 }))
    .ends_with("\nLeft out by id: 1 case as close as the last one used")
  expect heading(numbered_by_price(1005))
    .ends_with("\nLeft out by id: 1,000 cases as close as the last one used")
}

test "it says nothing of ids if every case is used, or if dates decide" {
  expect heading(numbered_by_price(40, Options { max_cases: 40 }))
    == "Estimate: 10,950 (range 9,000 to 12,900)"

  found = numbered_by_price(40, days_apart: 1)
  expect heading(found) == "Estimate: 12,700 (range 12,500 to 12,900)"
  expect ids(found.comparables) == ["39", "38", "37", "36", "35"]
}

// The places in the world's list of the cases that are used, if they're given these ids, and the
// estimate's heading.
fn chosen_with(world: World, names: [Text]) -> (List<Int>, Text) {
  past = List.filled_by(world.past.size, at => Case { ..world.past[at], id: names[at] })

  // Ids also set the order of pairing within a date, so only the guides are used here.
  options = Options { ..world.options, min_pairs: past.size + 1 }
  found = History.new(world.features, past, world.guides).estimate(world.subject, day(4), options)
  (ids(found.comparables).filter_map(id => names.find(id)).sorted(), heading(found))
}

test "it mentions ids exactly when numbering the cases the other way would choose others" {
  scale = each(Scale.all)
  var changed = 0, unchanged = 0
  for seed in 0..300 {
    world = guided_world(u64(seed), scale)
    names = List.filled_by(world.past.size, at => at.zero_pad(2))
    (chosen, text) = chosen_with(world, names) catch Declined(_) { continue }
    is_changed = chosen_with(world, names.reversed()).0 != chosen
    expect text.contains("Left out by id") == is_changed
    if is_changed { changed += 1 } else { unchanged += 1 }
  }

  expect changed >= 20 and unchanged >= 20
}
