// A refusal lists the rates that it lacked.
import comparables { Case, Declined, Fact, Feature, Guide, History, MissingRate, Options }
import ./samples {
  blue_book, day, dealer, exact_sales, machine, machine_features, march, refusal, sale,
  short_history, sold,
}

fn lacks(why: Declined) -> List<Text> {
  why.missing.map(rate => "{rate}".trim_prefix("needs a rate for "))
}

test "a refusal counts every feature of each case, with no guides" {
  why = refusal(short_history([]), machine(1200, "closed"))
  expect why.missing == [
    MissingRate { feature: "hours", change: :one_more, case_count: 3 },
    MissingRate { feature: "cab", change: :between("open", "closed"), case_count: 2 },
  ]
  expect "{why}" == """
    too few close cases: 0 of the 3 needed (0 too far, 3 with a difference that has no rate)
      needs a rate for hours (3 cases)
      needs a rate for cab: open to closed (2 cases)
    """
}

test "it leaves out what the guides price" {
  expect lacks(refusal(short_history([blue_book, dealer]), machine(1200, "canopy")))
    == ["cab: open to canopy (2 cases)", "cab: closed to canopy (1 case)"]
}

test "a difference that's within the tolerance lacks nothing, and nor does a later case" {
  expect lacks(refusal(short_history([dealer]), machine(1100, "open"))) == ["hours (2 cases)"]
  expect lacks(refusal(short_history([dealer]), machine(1101, "open"), day(59)))
    == ["hours (1 case)"]
}

test "a difference that's beyond a learned rate's span lacks a rate" {
  history = History.new(machine_features(), exact_sales())
  expect lacks(refusal(history, machine(3400, "open"))) == ["hours (6 cases)"]
}

test "a case that's too far in one feature is still counted in the next" {
  steep = Guide { ..blue_book, gain: :units(1_000_000_000_000_000_000), scope: :number(1, 2000) }
  why = refusal(short_history([steep]), machine(1200, "closed"))
  expect why.set_aside.all(each => each.obstacle is :too_far)
  expect lacks(why) == ["cab: open to closed (2 cases)"]
}

test "the order is by count, feature and category, and the text has the first five" {
  rows = [("z", "y", 0), ("b", "x", 0), ("a", "x", 0), ("B", "own", 1)]
  past = rows.map(((make, cab, age)) => Case {
    id: make,
    date: day(0),
    known_value: 900,
    facts: [:category(make), :category(cab), :number(age)],
  })

  features = [Feature.category("make"), Feature.category("cab"), Feature.number("age")]
  why = refusal(History.new(features, past), [:category("own"), :category("own"), :number(0)])
  expect lacks(why) == [
    "cab: x to own (2 cases)",
    "make: B to own (1 case)",
    "make: a to own (1 case)",
    "make: b to own (1 case)",
    "make: z to own (1 case)",
    "cab: y to own (1 case)",
    "age (1 case)",
  ]
  expect "{why}".lines().size == 6 and "{why}".ends_with("make: z to own (1 case)")
}

fn machine_of(make: Str, hours: Int) -> List<Fact> { [:category(make), :number(hours)] }

test "it lists only what's lacking among many learned rates" {
  made = List.filled_by(40, i => (i.zero_pad(2), 1000, machine_of("m{i.zero_pad(2)}", 0)))
  later: List<(Text, Int, List<Fact>)> = [
    ("own", 9000, machine_of("own", 0)),
    ("X", 9000, machine_of("other", 50)),
  ]
  past = sold(made, days_apart: 0) + sold(later, first: march(2))
  history = History.new([Feature.category("make"), Feature.number("hours")], past)
  expect "{refusal(history, machine_of("own", 0), options: Options { min_pairs: 1 })}" == """
    too few close cases: 1 of the 3 needed (40 too far, 1 with a difference that has no rate)
      needs a rate for make: other to own (1 case)
      needs a rate for hours (1 case)
    """
}

test "categories are compared as they're spelled" {
  cabs = [("A", "open"), ("B", "Open"), ("C", "OPEN")]
  past = sold(cabs.map(((id, cab)) => (id, 9000, [Fact.category(cab)])))
  why = refusal(History.new([Feature.category("cab")], past), [:category("open")])
  expect why.close == 1
  expect lacks(why) == ["cab: OPEN to open (1 case)", "cab: Open to open (1 case)"]
}

test "a category can't forge a line of a refusal" {
  history = History.new(machine_features(), [sale("a", 0, 900, 10, "a\nb")])
  expect "{refusal(history, machine(10, "open"))}".lines()[1..]
    == ["  needs a rate for cab: a\u{fffd}b to open (1 case)"]
}
