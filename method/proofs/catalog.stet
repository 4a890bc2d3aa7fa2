// Proves that the catalog finds just the cases that a difference concerns, in their order.
part of catalog

spec fn is_in(case: Frozen<Case>, category: Category) -> Bool {
  case.facts.get(category.feature) is some(:category(name)) and name == category.name
}

spec fn places_in(cases: [Frozen<Case>], category: Category) -> [Int] {
  range_list(0, cases.size).filter(at => cases.get(at) is some(case) and is_in(case, category))
}

// The places before `end` of the cases that a difference concerns.
spec fn places_for(cases: [Frozen<Case>], difference: Difference, end: Int) -> [Int] {
  claim every at in result { 0 <= at < end and at < cases.size }
  claim every i in 1..result.size { result[i - 1] < result[i] }

  if end <= 0 { return [] }
  places_for(cases, difference, end - 1)
    + if cases.get(end - 1) is some(case) and difference.concerns(case) { [end - 1] } else { [] }
}

proof fn one_more_place(cases: [Frozen<Case>], case: Frozen<Case>, category: Category) {
  claim places_in(cases + [case], category)
    == places_in(cases, category) + if is_in(case, category) { [cases.size] } else { [] }

  filter_same(
    range_list(0, cases.size),
    at => (cases + [case]).get(at) is some(each) and is_in(each, category),
    at => cases.get(at) is some(each) and is_in(each, category),
  )
}

proof fn places_combine(
  cases: [Frozen<Case>],
  difference: Difference,
  first: Category,
  second: Category,
  end: Int,
) {
  require 0 <= end <= cases.size
  require difference.change is :between(from, to) and from == first.name and to == second.name
  require first.feature == difference.feature, second.feature == difference.feature
  claim is_permutation(
    places_in(cases[..end], first)
      + if first == second { [] } else { places_in(cases[..end], second) },
    places_for(cases, difference, end),
  )

  if end > 0 {
    places_combine(cases, difference, first, second, end - 1)
    one_more_place(cases[..end - 1], cases[end - 1], first)
    one_more_place(cases[..end - 1], cases[end - 1], second)
  }
}

proof fn places_give_cases(cases: [Frozen<Case>], difference: Difference, end: Int) {
  require 0 <= end <= cases.size
  claim identical(
    places_for(cases, difference, end).map(at => cases[at]),
    cases[..end].filter(case => difference.concerns(case)),
  )

  if end > 0 { places_give_cases(cases, difference, end - 1) }
}
