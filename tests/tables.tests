import comparables { Fact, Gain, Guide, History, Options }
import ./samples {
  april_first, blue_book, day, dealer, exact_sales, machine, machine_features, sale, short_history,
}

test "the table lists every adjustment, and what it rests on" {
  history = History.new(machine_features(), exact_sales())
  found = history.estimate(machine(1200, "closed"), day(30), Options { max_cases: 3 })
  expect "{found}" == """
    Estimate: 8,600 (range 8,600 to 8,600)

    d, 2026-01-05           9,000
      hours: 1000 to 1200    -400  -2,000 per 1,000, from 4 pairs
      adjusted value        8,600  total adjustment 400, weight 51

    f, 2026-01-07           8,000
      hours: 1500 to 1200    +600  -2,000 per 1,000, from 4 pairs
      adjusted value        8,600  total adjustment 600, weight 41

    c, 2026-01-04           8,000
      hours: 1000 to 1200    -400  -2,000 per 1,000, from 4 pairs
      cab: open to closed  +1,000  from 4 pairs
      adjusted value        8,600  total adjustment 1,400, weight 23
    """
}

test "an unpriced difference is listed, and an id can't forge a line" {
  history = History.new(machine_features(), [sale("a\nb", 0, 900, 10, "open")])
  found = history.estimate(machine(20, "open"), day(30), Options { min_cases: 1 })
  expect "{found}" == """
    Estimate: 900 (range 900 to 900)

    a\u{fffd}b, 2026-01-01    900
      hours: 10 to 20    0  within tolerance, no rate
      adjusted value   900  total adjustment 0, weight 100
    """
}

test "a guide's line cites it" {
  found = short_history([blue_book, dealer]).estimate(machine(1200, "open"), april_first)
  expect "{found}" == """
    Estimate: 8,831 (range 8,400 to 9,350)

    A, 2026-03-01           9,000
      hours: 1000 to 1200    -100  guide: -500 per 1,000 (Blue Book, 2026-01-01)
      adjusted value        8,900  total adjustment 100, weight 82

    C, 2026-03-03           8,000
      hours: 2000 to 1200    +400  guide: -500 per 1,000 (Blue Book, 2026-01-01)
      adjusted value        8,400  total adjustment 400, weight 53

    B, 2026-03-02          10,000
      hours: 1500 to 1200    +150  guide: -500 per 1,000 (Blue Book, 2026-01-01)
      cab: closed to open    -800  guide: -8.00% (Dealer, 2026-01-01)
      adjusted value        9,350  total adjustment 950, weight 33
    """
}

// The table for one sale, which has 1,000 hours and this cab.
fn guided_table(guide: Guide, cab: Str, subject: [Fact]) -> Text {
  history = History.new(machine_features(), [sale("a", 0, 9000, 1000, cab)], [guide])
  options = Options { min_cases: 1, max_adjustment_percent: 100 }
  "{history.estimate(subject, april_first, options)}"
}

test "a category's note is signed for its line's direction, and zero has no sign" {
  (gain, there, back) = each<(Gain, Text, Text)>(
    (:basis_points(800), "+8.00%", "-8.00%"),
    (:basis_points(-5), "-0.05%", "+0.05%"),
    (:basis_points(10_000), "+100.00%", "-100.00%"),
    (:basis_points(0), "0.00%", "0.00%"),
    (:units(1200), "+1,200", "-1,200"),
    (:units(0), "0", "0"),
  )

  guide = Guide { ..dealer, gain }
  expect guided_table(guide, "open", machine(1000, "closed")).contains("guide: {there} (Dealer, ")
  expect guided_table(guide, "closed", machine(1000, "open")).contains("guide: {back} (Dealer, ")
}

test "a number's note is the guide as it was written, whichever way its line goes" {
  guide = Guide { ..blue_book, gain: :basis_points(-100), source: "Dealer" }
  expect guided_table(guide, "open", machine(each(950, 1050), "open"))
    .contains("  guide: -1.00% per 1,000 (Dealer, 2026-01-01)\n")
}

test "a source can't forge a line" {
  line_break = each("\n", "\r", "\u{b}", "\u{85}", "\u{2028}", "\u{2029}", "\u{1b}", "\u{202e}")
  guide = Guide { ..dealer, source: "a{line_break}b" }
  expect guided_table(guide, "open", machine(1000, "closed")).contains("(a\u{fffd}b, 2026-01-01)")
}
