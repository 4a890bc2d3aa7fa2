// Finds the pairs of past cases that show one difference, and little else.
import ./cases { Case, Fact, Feature, Number, largest }

// Something that has a price. `feature` is a position in the list of features.
pub data Difference { feature: Size, change: Change }

// One more unit of a number, or a change from the first category to the second.
pub type Change = one_more | between(Text, Text)

// Puts both kinds of fact on a scale. Categories that the change isn't about have no place on it.
pub fn Change.position(self, fact: Fact) -> Number? {
  match (self, fact) {
    (:one_more, :number(number)) => number
    (:between(from, _), :category(name)) if name == from => 0
    (:between(_, to), :category(name)) if name == to => 1
    else => none
  }
}

pub type Steps = Int where 1 <= it <= 2 * largest

// Two cases where `to` has `steps` more of a number, or has the new category, which is one step.
pub data Pair { from: Frozen<Case>, to: Frozen<Case>, steps: Steps }

// How much more `to` is worth than `from`.
pub fn Pair.gain(self) -> Int { @to.known_value - @from.known_value }

// Whether the two cases are `steps` of this change apart in the studied feature, aren't alike in
// it, and are alike in every other.
internal spec fn Pair.shows(self, features: [Feature], studied: Int, change: Change) -> Bool {
  if @from.facts.size != features.size or @to.facts.size != features.size { return false }
  is_that_change = match (change, @from.facts.get(studied), @to.facts.get(studied)) {
    (:one_more, some(:number(start)), some(:number(end))) => @steps == end - start
    (:between(a, b), some(:category(start)), some(:category(end))) =>
      start == a and end == b and @steps == 1
    else => false
  }

  is_that_change and every at, feature in features {
    feature.are_alike(@from.facts[at], @to.facts[at]) == (at != studied)
  }
}

// How many times a case appears in these pairs.
pub spec fn appearances(pairs: [Pair], case: Frozen<Case>) -> Int {
  pairs.count(pair => pair.from == case) + pairs.count(pair => pair.to == case)
}

// Takes cases one at a time, oldest first, and pairs each with the best of those still waiting for
// a partner. No case is in two pairs, so one freak price can't pass for several pieces of evidence.
pub type Matcher {
  pub readonly features: List<Feature>,
  pub readonly difference: Difference,
  waiting: List<Waiting> = [],
  pub readonly pairs: List<Pair> = [],
} where difference.feature < features.size
  claim every pair in @pairs {
    pair.shows(@features, @difference.feature, @difference.change)
  }
  claim every each in @waiting {
    each.case.facts.size == @features.size
      and @difference.change.position(each.case.facts[@difference.feature]) == each.position
  }

type Waiting { case: Frozen<Case>, position: Number }

pub fn Matcher.new(features: [Feature], take difference: Difference) -> Matcher {
  require difference.feature < features.size

  Matcher { features, difference }
}

pub fn Matcher.add(edit self, case: Frozen<Case>) {
  require case.facts.size == @features.size

  claim identical(@features, old @features) and @difference == old @difference
  claim every other: Frozen<Case> {
    @holds(other) <= (old self).holds(other) + Int(other == case)
  }

  position = @difference.change.position(case.facts[@difference.feature]) else return
  newcomer = Waiting { case, position }
  at = best_partner(@features, @difference.feature, @waiting, newcomer) else {
    @waiting.push(newcomer)
    return
  }

  partner = @waiting.remove(at)
  (from, to) = if partner.position < position { (partner, newcomer) } else { (newcomer, partner) }
  @pairs.push(Pair { from: from.case, to: to.case, steps: to.position - from.position })
}

// How many times a case is here, in a pair or waiting.
spec fn Matcher.holds(self, case: Frozen<Case>) -> Int {
  appearances(@pairs, case) + @waiting.count(each => each.case == case)
}

pub fn Matcher.add_all(edit self, newer: [Frozen<Case>], earlier: ProofOnly<List<Frozen<Case>>>) {
  proved require identical(matched(@features, @difference, earlier), some(self))
  proved require cases.all_fit(@features, newer)

  claim identical(matched(old @features, old @difference, earlier + newer), some(self))

  for at, case in newer {
    invariant identical(matched(old @features, old @difference, earlier + newer[..at]), some(self))

    @add(case)
  }
}

// A new matcher, once it has been given these cases in turn. It's none if they don't fit.
pub spec fn matched(features: [Feature], difference: Difference, past: [Frozen<Case>]) -> Matcher? {
  claim if result is some(matcher) {
    matcher.features == features and matcher.difference == difference
  }

  // A proof's lists have no limit on their size, and those of `started` do.
  if features.size > Size.max_items() { return none }
  last = past.last() else return started(features, difference)
  added(try matched(features, difference, past[..past.size - 1]), last)
}

// A case is in no more pairs than the number of times that it was given.
pub proof fn cases_are_used_once(
  features: [Feature],
  difference: Difference,
  past: [Frozen<Case>],
  case: Frozen<Case>,
) {
  claim if matched(features, difference, past) is some(matcher) {
    matcher.holds(case) <= past.count_of(case)
      and appearances(matcher.pairs, case) <= past.count_of(case)
  }

  if not past.is_empty() {
    cases_are_used_once(features, difference, past[..past.size - 1], case)
  }
}

fn started(features: [Feature], difference: Difference) -> Matcher? {
  if difference.feature >= features.size { return none }
  Matcher.new(features, difference)
}

fn added(take matcher: Matcher, case: Frozen<Case>) -> Matcher? {
  if case.facts.size != matcher.features.size { return none }
  matcher.add(case)
  matcher
}

// The best partner is the one that's closest in the other features. After that it's the furthest in
// the studied one, where noise in the values matters least, and then the one that came first.
fn best_partner(
  features: [Feature],
  studied: Size,
  waiting: [Waiting],
  newcomer: Waiting,
) -> Size? {
  proved require newcomer.case.facts.size == features.size
  proved require every other in waiting { other.case.facts.size == features.size }

  claim if result is some(at) {
    at < waiting.size
      and differ_only_in(features, studied, waiting[at].case.facts, newcomer.case.facts)
  }

  var best: Size? = none, best_rank = (0, 0)
  for at, other in waiting {
    if not differ_only_in(features, studied, other.case.facts, newcomer.case.facts) { continue }
    gap = (other.position - newcomer.position).abs()
    rank = (mismatch(features, studied, other.case.facts, newcomer.case.facts), -gap)
    if best is none or rank < best_rank {
      best = at
      best_rank = rank
    }
  }

  best
}

fn differ_only_in(features: [Feature], studied: Size, a: [Fact], b: [Fact]) -> Bool {
  require a.size == features.size, b.size == features.size

  features.size.all_below(at => features[at].are_alike(a[at], b[at]) == (at != studied))
}

// Adds up the small differences in the other numbers, each as a whole percentage of its tolerance.
fn mismatch(features: [Feature], studied: Size, a: [Fact], b: [Fact]) -> Int {
  require a.size == features.size, b.size == features.size
  proved require differ_only_in(features, studied, a, b)

  var total = 0
  for at, feature in features {
    invariant 0 <= total <= 100 * at

    if at == studied or a[at] == b[at] { continue }
    if (feature.kind, a[at], b[at]) is (:number(tolerance), :number(x), :number(y)) {
      total += (x - y).abs().mul_div(100, tolerance, :ceiling) else never
    }
  }

  total
}
