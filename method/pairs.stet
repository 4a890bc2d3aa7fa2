// Finds the pairs of past cases that show one difference, and little else.
import ./cases { Case, Fact, Feature, Number, largest }
import ./differences { Change, Difference }
import ./likeness { Likeness, alike_cases_pass, are_near, marks_for, marks_touch }
import ./partners {
  Fit, differ_only_in, fit_between, fit_if_eligible, is_better_partner, would_choose,
}
import ./splits { Group, Shared, Splits, crowd, near_case_is_found }

// The two cases as a pair, whichever came first. It's none unless they differ in this way.
pub inline fn pair_of(difference: Difference, a: Frozen<Case>, b: Frozen<Case>) -> Pair? {
  steps = (try difference.position(b)) - (try difference.position(a))
  if steps == 0 { return none }
  if steps > 0 { Pair { from: a, to: b, steps } } else { Pair { from: b, to: a, steps: -steps } }
}

pub type Steps = Int where 1 <= it <= 2 * largest

// Two cases where `to` has `steps` more of a number, or has the new category, which is one step.
pub data Pair { from: Frozen<Case>, to: Frozen<Case>, steps: Steps }

// How much more `to` is worth than `from`.
pub fn Pair.gain(self) -> Int { @to.known_value - @from.known_value }

// Whether the two cases are `steps` of this change apart in the studied feature, aren't alike in
// it, and are alike in every other.
internal spec fn Pair.shows(self, features: [Feature], studied: Int, change: Change) -> Bool {
  if @from.facts.size != features.size or @to.facts.size != features.size { return false }
  is_that_change = match (change, @from.facts.get(studied), @to.facts.get(studied)) {
    (:one_more, some(:number(start)), some(:number(end))) => @steps == end - start
    (:between(a, b), some(:category(start)), some(:category(end))) =>
      start == a and end == b and @steps == 1
    else => false
  }

  is_that_change and every at, feature in features {
    feature.are_alike(@from.facts[at], @to.facts[at]) == (at != studied)
  }
}

// How many times a case appears in these pairs.
pub spec fn appearances(pairs: [Pair], case: Frozen<Case>) -> Int {
  pairs.count(pair => pair.from == case) + pairs.count(pair => pair.to == case)
}

// Takes cases one at a time, oldest first, and pairs each with the best of those still waiting for
// a partner. No case is in two pairs, so one freak price can't pass for several pieces of evidence.
pub type Matcher {
  pub readonly features: List<Feature>,
  pub readonly difference: Difference,
  likeness: Likeness,
  // By group, so that a newcomer isn't compared with all of them.
  waiting: Map<Group, List<Waiting>> = Map(),
  splits: Splits = Splits.new(),
  pub readonly pairs: List<Pair> = [],
} where difference.feature < features.size
  claim every pair in @pairs {
    pair.shows(@features, @difference.feature, @difference.change)
  }
  claim @likeness.is_for(@features, @difference.feature) and @splits.use_only(@likeness.measures)
  claim every group, members in @waiting {
    every each in members {
      each.is_placed(@features, @difference, @likeness)
        and @splits.is_route(
          each.route,
          top_of(@likeness, @difference.change, each),
          each.case,
          group,
        )
    }
  }

// Its position and its marks rule most newcomers out, which is far quicker than reading its facts.
type Waiting {
  case: Frozen<Case>,
  position: Number,
  marks: u64,
  // The groups that it went through, down to the one that it's in.
  route: ProofOnly<List<Group>> = proof_only([]),
}

spec fn Waiting.is_placed(
  self,
  features: [Feature],
  difference: Difference,
  likeness: Likeness,
) -> Bool {
  @is_on_scale(features, difference) and @marks == marks_for(likeness.measures, @case)
}

spec fn Waiting.is_on_scale(self, features: [Feature], difference: Difference) -> Bool {
  difference.feature < features.size
    and @case.facts.size == features.size
    and difference.change.position(@case.facts[difference.feature]) == @position
}

pub fn Matcher.new(features: [Feature], take difference: Difference) -> Matcher {
  require difference.feature < features.size

  Matcher { features, likeness: Likeness.new(features, difference.feature), difference }
}

// Returns the waiting case that this one was paired with, if any.
pub fn Matcher.add(edit self, case: Frozen<Case>) -> Frozen<Case>? {
  require case.facts.size == @features.size

  claim identical(@features, old @features) and @difference == old @difference
  claim every other: Frozen<Case> {
    @holds(other) <= (old self).holds(other) + Int(other == case)
  }

  claim if not @difference.concerns(case) { identical(self, old self) }

  // The groups never hide a partner: a case is paired if any that's waiting will do.
  claim @pairs.size == (old @pairs).size + Int((old self).has_partner_for(case))

  // It takes the best of those that are waiting, and leaves the others.
  claim (old self).would_take(case, result) and (old self).becomes(case, result, self)

  newcomer = try @placed(case)
  top = top_of(@likeness, @difference.change, newcomer)
  partner = @take_partner(newcomer, top) else {
    @keep_waiting(newcomer, top)
    return none
  }

  @pairs.push(pair_of(@difference, partner.case, case) else never)
  partner.case
}

// The waiting case that this one would be paired with, if it were added.
pub fn Matcher.partner_for(self, case: Frozen<Case>) -> Frozen<Case>? {
  require case.facts.size == @features.size

  claim @would_take(case, result)

  newcomer = try @placed(case)
  @best_offer(newcomer, top_of(@likeness, @difference.change, newcomer))?.case
}

inline fn Matcher.placed(self, case: Frozen<Case>) -> Waiting? {
  Waiting { case, position: try @difference.position(case), marks: @likeness.marks(case) }
}

fn Matcher.keep_waiting(edit self, newcomer: Waiting, top: Shared) {
  proved require newcomer.is_placed(@features, @difference, @likeness)
  proved require top == top_of(@likeness, @difference.change, newcomer)

  claim identical(@features, old @features) and @difference == old @difference
  claim identical(@pairs, old @pairs)
  claim every other: Frozen<Case> {
    @waits(other) == (old self).waits(other) + Int(other == newcomer.case)
  }

  (group, route) = @splits.home(top, newcomer.case)
  edit members = @waiting.get_or_insert(group, [])
  members.push(Waiting { ..newcomer, route })
  if members.size == crowd {
    @splits.divide(top, newcomer.case, members.map(each => each.case), @likeness.measures)
  }
}

// Removes and returns the newcomer's best partner.
fn Matcher.take_partner(edit self, newcomer: Waiting, top: Shared) -> Waiting? {
  proved require newcomer.is_placed(@features, @difference, @likeness)
  proved require top == top_of(@likeness, @difference.change, newcomer)

  offer = try @best_offer(newcomer, top)
  edit members = @waiting.get(offer.group) else never
  members.remove(offer.at)
}

// A partner, and where it's waiting.
type Offer { case: Frozen<Case>, fit: Fit, group: Group, at: Size }

fn Matcher.best_offer(self, newcomer: Waiting, top: Shared) -> Offer? {
  proved require newcomer.is_placed(@features, @difference, @likeness)
  proved require top == top_of(@likeness, @difference.change, newcomer)

  claim if result is some(offer) { @is_real(offer, newcomer) }
  claim @would_take(newcomer.case, result?.case)

  // The groups hide no partner, and none that's better than the one that's found.
  claim every _, members in @waiting {
    every each in members {
      is_no_better(@features, @difference, each, newcomer, result?.case)
    }
  }

  groups = @splits.near(partners_top(@difference.change, top), newcomer.case)
  prove every group, members in @waiting {
    every each in members {
      if differ_only_in(@features, @difference.feature, each.case.facts, newcomer.case.facts) {
        groups.has(group) and could_pair(@features, @difference, each, newcomer)
      }
    }
  } by {
    partner_is_not_hidden(@features, @difference, @likeness, each, newcomer)
    near_case_is_found(
      @splits,
      @likeness.measures,
      partners_top(@difference.change, top),
      each.route,
      each.case,
      group,
      groups,
      newcomer.case,
    )
  }

  var best: Offer? = none
  for done, group in groups {
    invariant if best is some(offer) { @is_real(offer, newcomer) }
    invariant every seen, members in @waiting {
      if groups[..done].has(seen) {
        every each in members {
          is_no_better(@features, @difference, each, newcomer, best?.case)
        }
      }
    }

    members = @waiting.get(group) else continue
    (at, fit) = best_partner(@features, @difference, members, newcomer) else continue
    case = members[at].case
    if best is some(rival) and not is_better_partner(fit, case, rival.fit, rival.case) { continue }
    best = Offer { case, fit, group, at }
  }

  best
}

spec fn Matcher.is_real(self, offer: Offer, newcomer: Waiting) -> Bool {
  @waiting.get(offer.group) is some(members)
    and members.get(offer.at) is some(each)
    and each.case == offer.case
    and fit_between(@features, @difference.feature, each.case, newcomer.case) == offer.fit
}

spec fn Matcher.has_partner_for(self, case: Frozen<Case>) -> Bool {
  case.facts.size == @features.size
    and @difference.change.position(case.facts[@difference.feature]) is not none
    and any _, members in @waiting {
      any each in members {
        differ_only_in(@features, @difference.feature, each.case.facts, case.facts)
      }
    }
}

// How many times a case is here, in a pair or waiting.
spec fn Matcher.holds(self, case: Frozen<Case>) -> Int { appearances(@pairs, case) + @waits(case) }

// How many times a case is waiting.
pub spec fn Matcher.waits(self, case: Frozen<Case>) -> Int {
  claim result >= 0

  @waiting.values().sum(members => members.count(each => each.case == case))
}

// Whether this is the best of a newcomer's partners that are waiting, or is none if there are none.
pub spec fn Matcher.would_take(self, newcomer: Frozen<Case>, partner: Frozen<Case>?) -> Bool {
  opaque

  (if partner is some(taken) {
    @waits(taken) > 0 and would_choose(@features, @difference, newcomer, taken, none)
  })
    and every other: Frozen<Case> {
      if @waits(other) > 0 {
        not would_choose(@features, @difference, newcomer, other, partner)
      }
    }
}

// Whether `after` is this matcher, once a newcomer has taken this partner or begun to wait.
pub spec fn Matcher.becomes(
  self,
  newcomer: Frozen<Case>,
  partner: Frozen<Case>?,
  after: Matcher,
) -> Bool {
  opaque

  match partner {
    some(taken) => pair_of(@difference, taken, newcomer) is some(pair)
      and after.pairs == @pairs + [pair]
      and every other: Frozen<Case> { after.waits(other) == @waits(other) - Int(other == taken) }
    none => after.pairs == @pairs and every other: Frozen<Case> {
      after.waits(other)
        == @waits(other) + Int(other == newcomer and @difference.position(newcomer) is not none)
    }
  }
}

// The pairs that these cases make, taken in turn.
pub fn pairs_among(
  features: [Feature],
  difference: Difference,
  past: [Frozen<Case>],
) -> List<Pair> {
  proved require difference.feature < features.size, cases.all_fit(features, past)

  claim matched(features, difference, past) is some(matcher) and identical(result, matcher.pairs)

  var matcher = Matcher.new(features, difference)
  for at, case in past {
    invariant identical(matched(features, difference, past[..at]), some(matcher))

    _ = matcher.add(case)
  }

  matcher.pairs
}

// A new matcher, once it has been given these cases in turn. It's none if they don't fit.
pub spec fn matched(features: [Feature], difference: Difference, past: [Frozen<Case>]) -> Matcher? {
  claim if result is some(matcher) {
    matcher.features == features and matcher.difference == difference
  }

  // A proof's lists have no limit on their size, and those of `started` do.
  if features.size > Size.max_items() { return none }
  last = past.last() else return started(features, difference)
  added(try matched(features, difference, past[..past.size - 1]), last)
}

// To leave out the cases that a difference doesn't concern changes nothing.
pub proof fn other_cases_change_nothing(
  features: [Feature],
  difference: Difference,
  past: [Frozen<Case>],
) {
  require cases.all_fit(features, past)
  claim identical(
    matched(features, difference, past.filter(case => difference.concerns(case))),
    matched(features, difference, past),
  )

  if not past.is_empty() {
    other_cases_change_nothing(features, difference, past[..past.size - 1])
  }
}

// A case is in no more pairs than the number of times that it was given.
pub proof fn cases_are_used_once(
  features: [Feature],
  difference: Difference,
  past: [Frozen<Case>],
  case: Frozen<Case>,
) {
  claim if matched(features, difference, past) is some(matcher) {
    matcher.holds(case) <= past.count_of(case)
      and appearances(matcher.pairs, case) <= past.count_of(case)
  }

  if not past.is_empty() {
    cases_are_used_once(features, difference, past[..past.size - 1], case)
  }
}

pub proof fn pairs_are_of_given_cases(
  features: [Feature],
  difference: Difference,
  past: [Frozen<Case>],
) {
  claim if matched(features, difference, past) is some(matcher) {
    every pair in matcher.pairs { past.has(pair.from) and past.has(pair.to) }
  }

  if matched(features, difference, past) is some(matcher) {
    prove every pair in matcher.pairs { past.has(pair.from) } by {
      cases_are_used_once(features, difference, past, pair.from)
    }

    prove every pair in matcher.pairs { past.has(pair.to) } by {
      cases_are_used_once(features, difference, past, pair.to)
    }
  }
}

// No two cases have the same id, so there's only one best partner.
pub proof fn takes_its_best(
  features: [Feature],
  difference: Difference,
  past: [Frozen<Case>],
  newcomer: Frozen<Case>,
  partner: Frozen<Case>?,
) {
  require past.all_distinct(case => case.id)
  claim if matched(features, difference, past + [newcomer]) is some(after) {
    matched(features, difference, past) is some(before)
      and if before.would_take(newcomer, partner) { before.becomes(newcomer, partner, after) }
  }

  if matched(features, difference, past) is some(before) {
    prove every case: Frozen<Case> {
      if before.waits(case) > 0 { past.has(case) }
    } by {
      cases_are_used_once(features, difference, past, case)
    }

    prove every other: Frozen<Case>? {
      if before.would_take(newcomer, partner) and before.would_take(newcomer, other) {
        other == partner
      }
    }
  }
}

fn started(features: [Feature], difference: Difference) -> Matcher? {
  if difference.feature >= features.size { return none }
  Matcher.new(features, difference)
}

fn added(take matcher: Matcher, case: Frozen<Case>) -> Matcher? {
  if case.facts.size != matcher.features.size { return none }
  _ = matcher.add(case)
  matcher
}

fn top_of(likeness: Likeness, change: Change, each: Waiting) -> Shared {
  Shared { hash: likeness.hash(each.case), side: change is :between(_, _) and each.position == 1 }
}

// The only top group under which a case from this one can have a partner.
fn partners_top(change: Change, top: Shared) -> Shared {
  if change is :one_more { top } else { Shared { ..top, side: not top.side } }
}

// Whether two cases could be a pair, going only by their positions and their marks.
fn could_pair(features: [Feature], difference: Difference, a: Waiting, b: Waiting) -> Bool {
  require difference.feature < features.size

  marks_touch(a.marks, b.marks) and match (difference.change, features[difference.feature].kind) {
    (:one_more, :number(tolerance)) => (a.position - b.position).abs() > tolerance
    else => true
  }
}

proof fn partner_is_not_hidden(
  features: [Feature],
  difference: Difference,
  likeness: Likeness,
  a: Waiting,
  b: Waiting,
) {
  require likeness.is_for(features, difference.feature)
  require a.is_placed(features, difference, likeness), b.is_placed(features, difference, likeness)
  require differ_only_in(features, difference.feature, a.case.facts, b.case.facts)
  claim top_of(likeness, difference.change, a)
    == partners_top(difference.change, top_of(likeness, difference.change, b))
  claim are_near(likeness.measures, a.case, b.case)
  claim could_pair(features, difference, a, b)

  alike_cases_pass(likeness, features, difference.feature, a.case, b.case)
}

// The place and the fit of the best partner in one group.
fn best_partner(
  features: [Feature],
  difference: Difference,
  waiting: [Waiting],
  newcomer: Waiting,
) -> (Size, Fit)? {
  require difference.feature < features.size
  proved require newcomer.is_on_scale(features, difference)
  proved require every other in waiting { other.is_on_scale(features, difference) }

  claim if result is some((at, fit)) {
    at < waiting.size
      and fit_between(features, difference.feature, waiting[at].case, newcomer.case) == fit
  }

  claim every other in waiting {
    if could_pair(features, difference, other, newcomer) {
      is_no_better(
        features,
        difference,
        other,
        newcomer,
        if result is some((at, _)) { waiting[at].case } else { none },
      )
    }
  }

  var best: (Size, Fit)? = none
  for at, other in waiting {
    invariant if best is some((found, fit)) {
      found < waiting.size
        and fit_between(features, difference.feature, waiting[found].case, newcomer.case) == fit
        and fit_if_eligible(features, difference, newcomer.case, waiting[found].case) == fit
    }

    invariant every seen in waiting[..at] {
      if could_pair(features, difference, seen, newcomer)
          and fit_between(features, difference.feature, seen.case, newcomer.case) is some(fit) {
        best is some((found, best_fit))
          and not is_better_partner(fit, seen.case, best_fit, waiting[found].case)
      }
    }

    if not could_pair(features, difference, other, newcomer) { continue }

    // After a perfect match in the other features, most cases lose without their facts being read.
    if best is some((rival, best_fit)) and best_fit.mismatch == 0 {
      at_best = Fit { mismatch: 0, gap: (other.position - newcomer.position).abs() }
      prove if fit_between(features, difference.feature, other.case, newcomer.case) is some(fit) {
        fit.mismatch >= 0 and fit.gap == at_best.gap
      }

      if not is_better_partner(at_best, other.case, best_fit, waiting[rival].case) { continue }
    }

    fit = fit_between(features, difference.feature, other.case, newcomer.case) else continue
    if best is some((rival, best_fit))
        and not is_better_partner(fit, other.case, best_fit, waiting[rival].case) {
      continue
    }

    best = (at, fit)
  }

  best
}

// Whether a case isn't a partner, or else one was found that's at least as good.
spec fn is_no_better(
  features: [Feature],
  difference: Difference,
  other: Waiting,
  newcomer: Waiting,
  found: Frozen<Case>?,
) -> Bool {
  not would_choose(features, difference, newcomer.case, other.case, found)
}
