// Puts the close cases in order, closest first.
import ./adjusting { Comparable }
import ./cases { Case, Value }

// The middle one of the cases' own values, or the lower of the two in the middle.
pub fn common_value_of(close: [Comparable]) -> Value {
  require not close.is_empty()

  claim is_common_value(result, close.map(each => each.case))

  var values = close.map(each => each.case.known_value)
  values.sort()
  proof middle_is_common(values, close.map(each => each.case))
  values[(values.size - 1) / 2]
}

pub fn rank(edit close: List<Comparable>, common_value: Value) {
  claim is_permutation(close.map(each => each.case), (old close).map(each => each.case))
  claim every each in close {
    any before in old close { each.has_table_of(before) }
  }

  claim every each in close { each.is_ranked_on(common_value) and counts_every_line(each) }
  claim is_closest_first(close)

  for edit each in close { each.rank_on(common_value) }
  close.sort_with(comes_before)
}

inline fn comes_before(a: Comparable, b: Comparable) -> Bool {
  // This settles most comparisons, without reading the cases.
  if a.ranking_total != b.ranking_total { return a.ranking_total < b.ranking_total }
  (closeness(a), a.case.id[..]) < (closeness(b), b.case.id[..])
}

// All that decides a case's place but its id. The least comes first.
pub fn closeness(each: Comparable) -> (Int, Int, Int, Int) {
  (each.ranking_total, each.unpriced_gap, each.zero_gap, -each.case.date.day_number())
}

// The rest is only for the proofs.

// Whether fewer than half of the cases are worth less than this, and at least half no more.
pub spec fn is_common_value(value: Int, close: [Frozen<Case>]) -> Bool {
  2 * close.count(case => case.known_value < value)
    < close.size
    <= 2 * close.count(case => case.known_value <= value)
}

pub spec fn is_closest_first(close: [Comparable]) -> Bool {
  every later in 0..close.size {
    every earlier in 0..later { is_as_close(close[earlier], close[later]) }
  }
}

pub spec fn is_as_close(a: Comparable, b: Comparable) -> Bool {
  if a.ranking_total != b.ranking_total { return a.ranking_total < b.ranking_total }
  if a.unpriced_gap != b.unpriced_gap { return a.unpriced_gap < b.unpriced_gap }
  if a.zero_gap != b.zero_gap { return a.zero_gap < b.zero_gap }
  wins_a_tie(a.case, b.case)
}

// Whether a case is newer than another, or has the same date and no higher an id.
pub spec fn wins_a_tie(a: Case, b: Case) -> Bool {
  a.date > b.date or (a.date == b.date and a.id <= b.id)
}

// Whether a case has nothing against it just when it has no lines.
pub spec fn counts_every_line(each: Comparable) -> Bool {
  (each.ranking_total == 0 and each.unpriced_gap == 0 and each.zero_gap == 0)
    == each.adjustments.is_empty()
}

proof fn middle_is_common(values: [Value], close: [Frozen<Case>]) {
  require not values.is_empty(), is_permutation(values, close.map(case => case.known_value))
  require every later in 0..values.size {
    every earlier in 0..later { values[earlier] <= values[later] }
  }

  claim is_common_value(values[(values.size - 1) / 2], close)

  middle = (values.size - 1) / 2
  prove values[middle..].count(value => value < values[middle]) == 0
  prove values[..middle + 1].count(value => value <= values[middle]) == middle + 1
}
