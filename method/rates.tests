import ../tests/samples { machine, machine_features, sale }

fn learned(past: [Case], cab: Str = "open", min_pairs: Count = 1) -> List<Frozen<Rate>> {
  learn(machine_features(), past.map(case => Frozen.of(case)), machine(0, cab), min_pairs)
}

// Makes a pair for each (gain, hours). Each has a cab of its own, so that the pairs stay apart.
fn hours_rate(changes: [(Int, Int)]) -> Frozen<Rate> {
  var past = List<Case>()
  for at, (gain, hours) in changes {
    past.push(sale("fresh {at}", at, 50_000, 0, "cab {at}"))
    past.push(sale("worn {at}", at, 50_000 + gain, hours, "cab {at}"))
  }

  learned(past, "other")[0]
}

test "the rate is the middle pair's, however wild the others are" {
  rate = hours_rate([(40_000, 200), (-1000, 1000), (-900, 300), (-4000, 2000), (-49_000, 101)])
  expect (rate.gain, rate.steps) == (-4000, 2000)
  expect rate.pairs.map(pair => pair.gain()) == [-49_000, -900, -4000, -1000, 40_000]
}

test "two middle pairs are pooled" {
  rate = hours_rate([(-9000, 200), (-900, 300), (-1000, 1000), (500, 500)])
  expect (rate.gain, rate.steps) == (-1900, 1300)
}

test "a price is rounded once, and is the opposite on the way back" {
  rate = hours_rate([(-100, 200)])
  expect rate.price(:number(0), :number(5)) == -3
  expect rate.price(:number(5), :number(0)) == 3
  expect hours_rate([(100, 300)]).price(:number(0), :number(3000)) == 1000
}

test "each change of category has its own rate, if it has enough pairs" {
  past = [
    sale("a", 1, 9000, 500, "open"),
    sale("b", 2, 9900, 500, "closed"),
    sale("c", 3, 9400, 500, "canopy"),
    sale("d", 4, 7000, 1500, "open"),
    sale("e", 5, 8000, 1500, "closed"),
  ]

  [_, from_open, from_canopy] = learned(past, "closed") else panic("three rates")
  expect from_open.price(:category("open"), :category("closed")) == 950
  expect from_open.price(:category("canopy"), :category("closed")) is none
  expect from_canopy.price(:category("canopy"), :category("closed")) == 500

  expect learned(past, "closed", 2).map(rate => rate.change)
    == [:one_more, :between("open", "closed")]
  expect learned(past, "closed", 3).is_empty()
}

test "the largest values and numbers don't overflow" {
  [rate] = learned([
    sale("a", 1, 0, -largest, "open"),
    sale("b", 2, largest, largest, "open"),
    sale("c", 3, 0, -largest, "open"),
    sale("d", 4, largest, largest, "open"),
  ]) else panic("one rate")

  expect rate.price(:number(largest), :number(-largest)) == i128(-largest)
}
