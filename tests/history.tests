import comparables { Case, Feature, Flaw, Guide, History, Options }
import ./samples {
  april_first, blue_book, day, dealer, hours_history, machine_features, sale, short_history,
}

test "cases are put in order of date, and then of id" {
  history = History.new(machine_features(), [
    sale("b", 2, 900, 10, "open"),
    sale("c", 1, 900, 10, "open"),
    sale("a", 2, 900, 10, "open"),
  ])

  expect history.cases.map(case => case.id) == ["c", "a", "b"]
}

test "a feature or an id can't be given twice" {
  expect History.new([Feature.number("age"), Feature.category("age")], []) fails :repeated_feature(
    "age"
  )

  twice = [sale("a", 1, 900, 10, "open"), sale("a", 2, 800, 20, "open")]
  expect History.new(machine_features(), twice) fails :repeated_id("a")
}

test "a case needs one fact of the right kind for each feature" {
  var case = Case { id: "a", date: day(1), known_value: 900, facts: [:number(10)] }
  expect History.new(machine_features(), [case]) fails :case_facts("a")

  case.facts = [:category("open"), :number(10)]
  expect History.new(machine_features(), [case]) fails :case_facts("a")

  case.facts = [:number(10), :category("open"), :number(3)]
  expect History.new(machine_features(), [case]) fails :case_facts("a")
}

test "a history says which guide is invalid, and why" {
  flawed: List<(Guide, Flaw, Text)> = [
    (Guide { ..dealer, feature: "colour" }, :unknown_feature, "is for an unknown feature"),
    (Guide { ..blue_book, feature: "cab" }, :wrong_kind, "is of the wrong kind for its feature"),
    (Guide { ..dealer, feature: "hours" }, :wrong_kind, "is of the wrong kind for its feature"),
    (Guide { ..dealer, source: "", date: day(1) }, :empty_source, "has an empty source"),
    (
      Guide { ..dealer, scope: :category("open", "open") },
      :same_category,
      "has the same category twice",
    ),
    (
      Guide { ..dealer, scope: :category("closed", "open") },
      :same_date_as(1),
      "prices the same thing as the one at index 1, on the same date",
    ),
    (
      Guide { ..blue_book, source: "Auction", scope: :number(1, 1) },
      :same_date_as(0),
      "prices the same thing as the one at index 0, on the same date",
    ),
  ]

  (guide, flaw, text) = flawed[each(0..7)]
  _ = short_history([blue_book, dealer, guide]) catch why {
    expect why == :guide(2, flaw)
    expect "{why}" == "the guide at index 2 {text}"
    return
  }

  panic("it should be invalid")
}

test "a fault in the cases is reported first, and then the first bad guide" {
  once: List<(Text, Int, Int)> = [("A", 9000, 1000)]
  (empty, space) = (Guide { ..blue_book, source: "" }, Guide { ..blue_book, source: " " })
  for_age = Guide { ..blue_book, feature: "age" }
  expect hours_history(0, once + once, [empty, for_age]) fails :repeated_id("A")
  expect hours_history(0, once, [empty, for_age]) fails :guide(0, :empty_source)
  expect hours_history(0, once, [space, for_age]) fails :guide(1, :unknown_feature)

  history = hours_history(0, once, [space])
  expect history.estimate([:number(1200)], april_first, Options { min_cases: 1 }).value == 8900
}

test "guides may share a date or a thing, and the order that they came in is forgotten" {
  way_back = Guide { ..dealer, scope: :category("closed", "open"), date: day(1) }
  canopy = Guide { ..dealer, scope: :category("open", "canopy") }
  history = short_history([way_back, blue_book, dealer, canopy])
  expect history.guides.map(guide => guide.value) == [canopy, dealer, blue_book, way_back]
  expect short_history([canopy, blue_book, way_back, dealer]).guides == history.guides
}
