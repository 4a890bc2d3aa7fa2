// Says what a matcher holds and which partner it takes, and proves that it uses each case once.
part of matcher

spec fn Waiting.is_placed(
  self,
  features: [Feature],
  difference: Difference,
  likeness: Likeness,
) -> Bool {
  @is_on_scale(features, difference) and @marks == marks_for(likeness.measures, @case)
}

spec fn Waiting.is_on_scale(self, features: [Feature], difference: Difference) -> Bool {
  difference.feature < features.size
    and @case.facts.size == features.size
    and difference.change.position(@case.facts[difference.feature]) == @position
}

spec fn Matcher.is_real(self, offer: Offer, newcomer: Waiting) -> Bool {
  @waiting.get(offer.group) is some(members)
    and members.get(offer.at) is some(each)
    and each.case == offer.case
    and fit_between(@features, @difference.feature, each.case, newcomer.case) == offer.fit
}

spec fn Matcher.has_partner_for(self, case: Frozen<Case>) -> Bool {
  case.facts.size == @features.size
    and @difference.change.position(case.facts[@difference.feature]) is not none
    and any _, members in @waiting {
      any each in members {
        differ_only_in(@features, @difference.feature, each.case.facts, case.facts)
      }
    }
}

// How many times a case is here, in a pair or waiting.
spec fn Matcher.holds(self, case: Frozen<Case>) -> Int { appearances(@pairs, case) + @waits(case) }

// How many times a case is waiting.
pub spec fn Matcher.waits(self, case: Frozen<Case>) -> Int {
  claim result >= 0

  @waiting.values().sum(members => members.count(each => each.case == case))
}

// Whether this is the best of a newcomer's partners that are waiting, or is none if there are none.
pub spec fn Matcher.would_take(self, newcomer: Frozen<Case>, partner: Frozen<Case>?) -> Bool {
  opaque

  (if partner is some(taken) {
    @waits(taken) > 0 and would_choose(@features, @difference, newcomer, taken, none)
  })
    and every other: Frozen<Case> {
      if @waits(other) > 0 {
        not would_choose(@features, @difference, newcomer, other, partner)
      }
    }
}

// Whether `after` is this matcher, once a newcomer has taken this partner or begun to wait.
pub spec fn Matcher.becomes(
  self,
  newcomer: Frozen<Case>,
  partner: Frozen<Case>?,
  after: Matcher,
) -> Bool {
  opaque

  match partner {
    some(taken) => pair_of(@difference, taken, newcomer) is some(pair)
      and after.pairs == @pairs + [pair]
      and every other: Frozen<Case> { after.waits(other) == @waits(other) - Int(other == taken) }
    none => after.pairs == @pairs and every other: Frozen<Case> {
      after.waits(other)
        == @waits(other) + Int(other == newcomer and @difference.position(newcomer) is not none)
    }
  }
}

// A new matcher, once it has been given these cases in turn. It's none if they don't fit.
pub spec fn matched(features: [Feature], difference: Difference, past: [Frozen<Case>]) -> Matcher? {
  claim if result is some(matcher) {
    matcher.features == features and matcher.difference == difference
  }

  // A proof's lists have no limit on their size, and those of `empty_matcher` do.
  if features.size > Size.max_items() { return none }
  last = past.last() else return empty_matcher(features, difference)
  with_case(try matched(features, difference, past[..past.size - 1]), last)
}

// These two let `matched` call the real matcher, and never run. A claim can't call a method that
// edits, and it needs an optional result from code that could run out of memory.
fn empty_matcher(features: [Feature], difference: Difference) -> Matcher? {
  if difference.feature >= features.size { return none }
  Matcher.new(features, difference)
}

fn with_case(take matcher: Matcher, case: Frozen<Case>) -> Matcher? {
  if case.facts.size != matcher.features.size { return none }
  _ = matcher.add(case)
  matcher
}

// To leave out the cases that a difference doesn't concern changes nothing.
pub proof fn other_cases_change_nothing(
  features: [Feature],
  difference: Difference,
  past: [Frozen<Case>],
) {
  require cases.all_fit(features, past)
  claim identical(
    matched(features, difference, past.filter(case => difference.concerns(case))),
    matched(features, difference, past),
  )

  if not past.is_empty() {
    other_cases_change_nothing(features, difference, past[..past.size - 1])
  }
}

// A case is in no more pairs than the number of times that it was given.
pub proof fn cases_are_used_once(
  features: [Feature],
  difference: Difference,
  past: [Frozen<Case>],
  case: Frozen<Case>,
) {
  claim if matched(features, difference, past) is some(matcher) {
    matcher.holds(case) <= past.count_of(case)
      and appearances(matcher.pairs, case) <= past.count_of(case)
  }

  if not past.is_empty() {
    cases_are_used_once(features, difference, past[..past.size - 1], case)
  }
}

pub proof fn pairs_are_of_given_cases(
  features: [Feature],
  difference: Difference,
  past: [Frozen<Case>],
) {
  claim if matched(features, difference, past) is some(matcher) {
    every pair in matcher.pairs { past.has(pair.from) and past.has(pair.to) }
  }

  if matched(features, difference, past) is some(matcher) {
    prove every pair in matcher.pairs { past.has(pair.from) } by {
      cases_are_used_once(features, difference, past, pair.from)
    }

    prove every pair in matcher.pairs { past.has(pair.to) } by {
      cases_are_used_once(features, difference, past, pair.to)
    }
  }
}

// No two cases have the same id, so there's only one best partner.
pub proof fn takes_its_best(
  features: [Feature],
  difference: Difference,
  past: [Frozen<Case>],
  newcomer: Frozen<Case>,
  partner: Frozen<Case>?,
) {
  require past.all_distinct(case => case.id)
  claim if matched(features, difference, past + [newcomer]) is some(after) {
    matched(features, difference, past) is some(before)
      and if before.would_take(newcomer, partner) { before.becomes(newcomer, partner, after) }
  }

  if matched(features, difference, past) is some(before) {
    prove every case: Frozen<Case> {
      if before.waits(case) > 0 { past.has(case) }
    } by {
      cases_are_used_once(features, difference, past, case)
    }

    prove every other: Frozen<Case>? {
      if before.would_take(newcomer, partner) and before.would_take(newcomer, other) {
        other == partner
      }
    }
  }
}

proof fn partner_is_not_hidden(
  features: [Feature],
  difference: Difference,
  likeness: Likeness,
  a: Waiting,
  b: Waiting,
) {
  require likeness.is_for(features, difference.feature)
  require a.is_placed(features, difference, likeness), b.is_placed(features, difference, likeness)
  require differ_only_in(features, difference.feature, a.case.facts, b.case.facts)
  claim top_of(likeness, difference.change, a)
    == partners_top(difference.change, top_of(likeness, difference.change, b))
  claim are_near(likeness.measures, a.case, b.case)
  claim could_pair(features, difference, a, b)

  alike_cases_pass(likeness, features, difference.feature, a.case, b.case)
}

// Whether a case isn't a partner, or else one was found that's at least as good.
spec fn is_no_better(
  features: [Feature],
  difference: Difference,
  other: Waiting,
  newcomer: Waiting,
  found: Frozen<Case>?,
) -> Bool {
  not would_choose(features, difference, newcomer.case, other.case, found)
}
