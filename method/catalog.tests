import ../tests/samples { day }

fn ids_for(difference: Difference) -> List<Text> {
  // The two features have the same names for their categories.
  rows = [("a", "red", "blue"), ("b", "green", "red"), ("c", "blue", "green"), ("d", "red", "red")]
  catalog = Catalog.of(rows.map(((id, body, trim)) => Frozen.of(Case {
    id,
    date: day(1),
    known_value: 100,
    facts: [:category(body), :category(trim), :number(0)],
  })))

  catalog.bearing_on(difference).map(case => case.id)
}

test "a change of category gets the cases that have either one in that feature, in order" {
  expect ids_for(Difference { feature: 0, change: :between("blue", "red") }) == ["a", "c", "d"]
  expect ids_for(Difference { feature: 1, change: :between("blue", "red") }) == ["a", "b", "d"]
  expect ids_for(Difference { feature: 1, change: :between("blue", "new") }) == ["a"]
}

test "a number gets every case" {
  expect ids_for(Difference { feature: 2, change: :one_more }) == ["a", "b", "c", "d"]
}
