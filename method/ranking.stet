// Puts the close cases in order, closest first.
import sorted
import ./adjusting { Comparable }
import ./cases { Value }

// The middle one of the cases' own values, or the lower of the two in the middle.
pub fn common_value_of(close: [Comparable]) -> Value {
  require not close.is_empty()

  var values = close.map(each => each.case.known_value)
  middle = (values.size - 1) / 2
  sorted.select_nth(edit values, middle, (a, b) => a < b)
  values[middle]
}

pub fn rank(edit close: List<Comparable>, common_value: Value) {
  for edit each in close { each.rank_on(common_value) }
  close.sort_with(comes_before)
}

inline fn comes_before(a: Comparable, b: Comparable) -> Bool {
  // This settles most comparisons, without reading the cases.
  if a.ranking_total != b.ranking_total { return a.ranking_total < b.ranking_total }
  (closeness(a), a.case.id[..]) < (closeness(b), b.case.id[..])
}

// All that decides a case's place but its id. The least comes first.
pub fn closeness(each: Comparable) -> (Int, Int, Int, Int) {
  (each.ranking_total, each.unpriced_gap, each.zero_gap, -each.case.date.day_number())
}
