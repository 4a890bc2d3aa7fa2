import ../tests/samples { machine, machine_features, sale }
import ./cases { Case }
import ./rates { learn }

test "each change finds its own rate, among a few or among many" {
  count = each(3, short - 1, short, 100)
  var past = List<Frozen<Case>>()
  for at in 0..count {
    past.push(Frozen.of(sale("{at}", 1, 9000 - at, 0, "cab {at}")))
  }

  past.push(Frozen.of(sale("fresh", 2, 9000, 0, "closed")))
  past.push(Frozen.of(sale("worn", 3, 8000, 500, "closed")))

  index = RateIndex.of(learn(machine_features(), past, machine(0, "closed"), 1))
  expect index.rates.size == count + 1
  expect index.rate_for("hours", :number(0), :number(9000))?.gain == -1000
  for at in 0..count {
    expect index.rate_for("cab", :category("cab {at}"), :category("closed"))?.gain == at
    expect index.rate_for("cab", :category("closed"), :category("cab {at}"))?.gain == at
  }

  expect index.rate_for("cab", :category("cab 0"), :category("cab 1")) is none
  expect index.rate_for("make", :category("cab 0"), :category("closed")) is none
}
