import ../tests/samples { day, machine_features, sale }

fn paired(features: [Feature], difference: Difference, past: [Case]) -> List<Text> {
  var matcher = Matcher.new(features, difference)
  for case in past { _ = matcher.add(Frozen.of(case)) }
  matcher.pairs.map(pair => "{pair.from.id} to {pair.to.id}: {pair.gain()} for {pair.steps}")
}

fn by_hours(past: [Case]) -> List<Text> {
  paired(machine_features(), Difference { feature: 0, change: :one_more }, past)
}

fn by_cab(past: [Case]) -> List<Text> {
  paired(machine_features(), Difference { feature: 1, change: :between("open", "closed") }, past)
}

test "a pair runs from less of a number to more, whichever came first" {
  worn = sale("worn", 1, 7000, 1500, "open")
  fresh = sale("fresh", 1, 9000, 500, "open")
  expect by_hours([worn, fresh]) == ["fresh to worn: -2000 for 1000"]
  expect by_hours([fresh, worn]) == ["fresh to worn: -2000 for 1000"]
}

test "a pair has to differ by more than the tolerance in the studied feature" {
  first = sale("a", 1, 9000, 500, "open")
  expect by_hours([first, sale("b", 2, 8800, 600, "open")]).is_empty()
  expect by_hours([first, sale("b", 2, 8800, 601, "open")]) == ["a to b: -200 for 101"]
}

test "a pair has to be within the tolerance in every other feature" {
  first = sale("a", 1, 9000, 500, "open")
  expect by_cab([first, sale("b", 2, 9900, 600, "closed")]) == ["a to b: 900 for 1"]
  expect by_cab([first, sale("b", 2, 9900, 601, "closed")]).is_empty()
  expect by_hours([first, sale("b", 2, 9900, 1500, "closed")]).is_empty()
}

test "a third category says nothing about the other two" {
  expect by_cab([sale("a", 1, 9000, 500, "open"), sale("b", 2, 9400, 500, "canopy")]).is_empty()
}

test "a case is in one pair at most" {
  expect by_cab([
    sale("freak", 1, 99_000, 500, "closed"),
    sale("a", 2, 9000, 500, "open"),
    sale("b", 3, 9000, 500, "open"),
  ]) == ["a to freak: 90000 for 1"]
}

test "the closest partner is taken, and the first of those that tie" {
  expect by_cab([
    sale("loose", 1, 9000, 420, "open"),
    sale("close", 2, 9000, 490, "open"),
    sale("as close", 3, 9000, 510, "open"),
    sale("new", 4, 9900, 500, "closed"),
  ]) == ["close to new: 900 for 1"]
}

test "of partners that match equally well, the one with the widest gap is taken" {
  expect by_hours([
    sale("near", 1, 8900, 550, "open"),
    sale("far", 2, 9000, 500, "open"),
    sale("new", 3, 8000, 1000, "open"),
  ]) == ["far to new: -1000 for 500"]
}

test "small differences in several features are compared by their share of each tolerance" {
  features = [Feature.number("size"), Feature.number("hours", 1000), Feature.number("age", 2)]
  past = [("older", 1, 0, 1), ("busier", 1, 400, 0), ("new", 2, 0, 0)].map(
    ((id, size, hours, age)) => {
      Case {
        id,
        date: day(1),
        known_value: 100,
        facts: [:number(size), :number(hours), :number(age)],
      }
    }
  )

  expect paired(features, Difference { feature: 0, change: :one_more }, past)
    == ["busier to new: 0 for 1"]
}

test "a gap is rounded up to a whole percent of its tolerance" {
  features = [Feature.number("hours", tolerance: 1000), Feature.category("cab")]
  difference = Difference { feature: 1, change: :between("open", "closed") }
  (first_gap, second_gap, partner) = each((10, 1, "first"), (11, 10, "second"), (1, 0, "second"))
  expect paired(features, difference, [
    sale("first", 1, 9000, first_gap, "open"),
    sale("second", 2, 9000, second_gap, "open"),
    sale("new", 3, 9900, 0, "closed"),
  ]) == ["{partner} to new: 900 for 1"]
}
