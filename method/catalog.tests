import ../tests/samples { day }

fn ids_for(difference: Difference, start: Size) -> List<Text> {
  // The two features have the same names for their categories.
  rows = [("a", "red", "blue"), ("b", "green", "red"), ("c", "blue", "green"), ("d", "red", "red")]
  catalog = Catalog.of(rows.map(((id, body, trim)) => Frozen.of(Case {
    id,
    date: day(1),
    known_value: 100,
    facts: [:category(body), :category(trim), :number(0)],
  })))

  catalog.bearing_on(difference, start).map(case => case.id)
}

test "a change of category gets the cases that have either one in that feature, in order" {
  expect ids_for(Difference { feature: 0, change: :between("blue", "red") }, 0) == ["a", "c", "d"]
  expect ids_for(Difference { feature: 1, change: :between("blue", "red") }, 1) == ["b", "d"]
  expect ids_for(Difference { feature: 1, change: :between("blue", "new") }, 0) == ["a"]
}

test "a number gets every case from the start on" {
  expect ids_for(Difference { feature: 2, change: :one_more }, 2) == ["c", "d"]
}
