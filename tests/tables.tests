import comparables { History, Options }
import ./samples { day, exact_sales, machine, machine_features, sale }

test "the table lists every adjustment, and what it rests on" {
  history = History.new(machine_features(), exact_sales())
  found = history.estimate(machine(1200, "closed"), day(30), Options { max_cases: 3 })
  expect "{found}" == """
    Estimate: 8,600 (range 8,600 to 8,600)

    d, 2026-01-05           9,000
      hours: 1000 to 1200    -400  -2,000 per 1,000, from 4 pairs
      adjusted value        8,600  total adjustment 400, weight 51

    f, 2026-01-07           8,000
      hours: 1500 to 1200    +600  -2,000 per 1,000, from 4 pairs
      adjusted value        8,600  total adjustment 600, weight 41

    c, 2026-01-04           8,000
      hours: 1000 to 1200    -400  -2,000 per 1,000, from 4 pairs
      cab: open to closed  +1,000  from 4 pairs
      adjusted value        8,600  total adjustment 1,400, weight 23
    """
}

test "an unpriced difference is listed, and an id can't forge a line" {
  history = History.new(machine_features(), [sale("a\nb", 0, 900, 10, "open")])
  found = history.estimate(machine(20, "open"), day(30), Options { min_cases: 1 })
  expect "{found}" == """
    Estimate: 900 (range 900 to 900)

    a\u{fffd}b, 2026-01-01    900
      hours: 10 to 20    0  within tolerance, no rate
      adjusted value   900  total adjustment 0, weight 100
    """
}
