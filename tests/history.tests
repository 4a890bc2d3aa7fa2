import comparables { Case, Feature, History }
import ./samples { day, machine_features, sale }

test "cases are put in order of date, and then of id" {
  history = History.new(machine_features(), [
    sale("b", 2, 900, 10, "open"),
    sale("c", 1, 900, 10, "open"),
    sale("a", 2, 900, 10, "open"),
  ])

  expect history.cases.map(case => case.id) == ["c", "a", "b"]
}

test "a feature or an id can't be given twice" {
  expect History.new([Feature.number("age"), Feature.category("age")], []) fails :repeated_feature(
    "age"
  )

  twice = [sale("a", 1, 900, 10, "open"), sale("a", 2, 800, 20, "open")]
  expect History.new(machine_features(), twice) fails :repeated_id("a")
}

test "a case needs one fact of the right kind for each feature" {
  var case = Case { id: "a", date: day(1), known_value: 900, facts: [:number(10)] }
  expect History.new(machine_features(), [case]) fails :case_facts("a")

  case.facts = [:category("open"), :number(10)]
  expect History.new(machine_features(), [case]) fails :case_facts("a")

  case.facts = [:number(10), :category("open"), :number(3)]
  expect History.new(machine_features(), [case]) fails :case_facts("a")
}
