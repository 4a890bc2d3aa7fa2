// Works out each close case's ranking figures, and puts the cases in order, closest first.
import ./adjusting { Adjusted, AdjustedValue, Adjuster, Percent }
import ./cases { Case, Fact, Feature, Value, largest }
import ./guides { Guide }
import ./pricing { Adjustment, Terms }

part proofs/ranking

// A past case, with an adjustment for each way in which it differs from the subject.
pub type Comparable {
  pub readonly case: Frozen<Case>,
  pub readonly adjustments: List<Adjustment>,
  pub readonly adjusted_value: AdjustedValue,
  // How far the case is from the subject. Opposite adjustments don't cancel here.
  pub readonly total_adjustment: Value,
  // The differences that have no price, each as a whole percent of its tolerance, added up.
  pub readonly unpriced_gap: Int where it >= 0,
  // The total adjustment with each percentage worked out on the estimate's common value, so that a
  // low price can't make a case look close. It stops at the largest value.
  pub readonly ranking_total: Value,
  // The priced differences that add 0 to that, each as a whole percent of its span, added up.
  pub readonly zero_gap: Int where it >= 0,
}
  claim @case.known_value + @adjustments.sum(line => line.amount) == @adjusted_value
  claim @total_adjustment == @adjustments.sum(line => line.amount.abs())
  claim every line in @adjustments { line.is_priced_as_listed(@case.known_value) }
  claim every line in @adjustments { line.from != line.to }
  claim (@unpriced_gap == 0) == every line in @adjustments { line.is_priced() }

// The middle one of the cases' own values, or the lower of the two in the middle.
pub fn common_value_of(close: [Adjusted]) -> Value {
  require not close.is_empty()

  claim is_common_value(result, close.map(each => each.case))

  var values = close.map(each => each.case.known_value)
  values.sort()
  proof middle_is_common(values, close.map(each => each.case))
  values[(values.size - 1) / 2]
}

pub fn rank(take close: List<Adjusted>, common_value: Value) -> List<Comparable> {
  proved require every each in close { each.is_sound() }

  claim is_permutation(result.map(each => each.case), (old close).map(each => each.case))
  claim every each in result { (old close).has(each.adjusted()) }
  claim every each in result { each.is_ranked_on(common_value) and counts_every_line(each) }
  claim is_closest_first(result)

  var ranked = List<Comparable>()
  ranked.reserve(close.size)
  for at, each in take close {
    invariant ranked.map(done => done.adjusted()) == (old close)[..at]

    ranked.push(ranked_on(each, common_value))
  }

  ranked.sort_with(comes_before)
  ranked
}

fn ranked_on(take each: Adjusted, common_value: Value) -> Comparable {
  proved require each.is_sound()

  claim result.adjusted() == old each and result.is_ranked_on(common_value)

  // Every difference counts against a case in one way or another.
  claim counts_every_line(result)

  spec terms = each.terms()
  var ranking_total: Value = 0, zero_gap = 0
  for at, line in each.adjustments {
    invariant ranking_total
      == min(largest, terms[..at].sum(done => worth_on(done, common_value).abs()))
    invariant zero_gap == terms[..at].sum(done => zero_gap_on(done, common_value))
    invariant (ranking_total == 0 and zero_gap == 0)
      == every done in each.adjustments[..at] { not done.is_priced() }

    amount = amount_on(line, common_value)
    ranking_total = Int(min(ranking_total + amount.abs(), largest))
    if amount == 0 and line.is_priced() { zero_gap += percent_of_span(line) }
  }

  Adjusted { case, adjustments, adjusted_value, total_adjustment, unpriced_gap } = take each
  Comparable {
    case,
    adjustments,
    adjusted_value,
    total_adjustment,
    unpriced_gap,
    ranking_total,
    zero_gap,
  }
}

// What a line would be worth in a case of this value, which only matters to a percentage.
fn amount_on(line: Adjustment, value: Value) -> i128 {
  proved require any own: Value { line.is_priced_as_listed(own) }

  claim result == worth_on(line.terms(), value)

  guide = line.guide else return line.amount
  if guide.gain is :units(_) { return line.amount }
  guide.price(line.from, line.to, value) else never
}

// How wide a priced difference is, rounded up to a whole percent of its rate's or its guide's span.
// A change of category has no span, and counts in full.
fn percent_of_span(line: Adjustment) -> Percent {
  proved require line.is_priced() and any own: Value { line.is_priced_as_listed(own) }

  claim result == share_of_span(line.terms())
  claim line.from == line.to or result >= 1

  span: Int? = if line.guide?.scope is some(:number(_, width)) { width } else { line.rate?.span }
  (some(widest), :number(from), :number(to)) = (span, line.from, line.to) else return 100
  (to - from).abs().mul_div(100, widest, :ceiling) else never
}

inline fn comes_before(a: Comparable, b: Comparable) -> Bool {
  // This settles most comparisons, without reading the cases.
  if a.ranking_total != b.ranking_total { return a.ranking_total < b.ranking_total }
  if ties_but_for_id(a, b) { return a.case.id < b.case.id }

  // The dates are swapped, since the newer case comes first.
  (a.unpriced_gap, a.zero_gap, b.case.date) < (b.unpriced_gap, b.zero_gap, a.case.date)
}

// Whether only their ids can put these two in order.
pub inline fn ties_but_for_id(a: Comparable, b: Comparable) -> Bool {
  a.ranking_total == b.ranking_total
    and a.unpriced_gap == b.unpriced_gap
    and a.zero_gap == b.zero_gap
    and a.case.date == b.case.date
}
