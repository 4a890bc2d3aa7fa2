// Finds the pairs of past cases that show one difference, and little else.
import ./cases { Case, Feature, Number }
import ./differences { Change, Difference }
import ./likeness { Likeness, alike_cases_pass, are_near, marks_for, marks_touch }
import ./pairs { Pair, appearances, pair_of }
import ./partners {
  Fit, differ_only_in, fit_between, fit_if_eligible, is_better_partner, would_choose,
}
import ./splits { Group, Shared, Splits, crowd, near_case_is_found }

part proofs/matcher

// The pairs that these cases make, taken in turn.
pub fn pairs_among(
  features: [Feature],
  difference: Difference,
  past: [Frozen<Case>],
) -> List<Pair> {
  proved require difference.feature < features.size, cases.all_fit(features, past)

  claim matched(features, difference, past) is some(matcher) and identical(result, matcher.pairs)

  var matcher = Matcher.new(features, difference)
  for at, case in past {
    invariant identical(matched(features, difference, past[..at]), some(matcher))

    _ = matcher.add(case)
  }

  matcher.pairs
}

// Takes cases one at a time, oldest first, and pairs each with the best of those still waiting for
// a partner. No case is in two pairs, so one freak price can't pass for several pieces of evidence.
pub type Matcher {
  pub readonly features: List<Feature>,
  pub readonly difference: Difference,
  likeness: Likeness,
  // By group, so that a newcomer isn't compared with all of them.
  waiting: Map<Group, List<Waiting>> = Map(),
  splits: Splits = Splits.new(),
  pub readonly pairs: List<Pair> = [],
} where difference.feature < features.size
  claim every pair in @pairs {
    pair.shows(@features, @difference.feature, @difference.change)
  }
  claim @likeness.is_for(@features, @difference.feature) and @splits.use_only(@likeness.measures)
  claim every group, members in @waiting {
    every each in members {
      each.is_placed(@features, @difference, @likeness)
        and @splits.is_route(
          each.route,
          top_of(@likeness, @difference.change, each),
          each.case,
          group,
        )
    }
  }

// Its position and its marks rule most newcomers out, which is far quicker than reading its facts.
type Waiting {
  case: Frozen<Case>,
  position: Number,
  marks: u64,
  // The groups that it went through, down to the one that it's in.
  route: ProofOnly<List<Group>> = proof_only([]),
}

pub fn Matcher.new(features: [Feature], take difference: Difference) -> Matcher {
  require difference.feature < features.size

  Matcher { features, likeness: Likeness.new(features, difference.feature), difference }
}

// Returns the waiting case that this one was paired with, if any.
pub fn Matcher.add(edit self, case: Frozen<Case>) -> Frozen<Case>? {
  require case.facts.size == @features.size

  claim identical(@features, old @features) and @difference == old @difference
  claim every other: Frozen<Case> {
    @holds(other) <= (old self).holds(other) + Int(other == case)
  }

  claim if not @difference.concerns(case) { identical(self, old self) }

  // The groups never hide a partner: a case is paired if any that's waiting will do.
  claim @pairs.size == (old @pairs).size + Int((old self).has_partner_for(case))

  // It takes the best of those that are waiting, and leaves the others.
  claim (old self).would_take(case, result) and (old self).becomes(case, result, self)

  newcomer = try @placed(case)
  top = top_of(@likeness, @difference.change, newcomer)
  partner = @take_partner(newcomer, top) else {
    @keep_waiting(newcomer, top)
    return none
  }

  @pairs.push(pair_of(@difference, partner.case, case) else never)
  partner.case
}

// The waiting case that this one would be paired with, if it were added.
pub fn Matcher.partner_for(self, case: Frozen<Case>) -> Frozen<Case>? {
  require case.facts.size == @features.size

  claim @would_take(case, result)

  newcomer = try @placed(case)
  @best_offer(newcomer, top_of(@likeness, @difference.change, newcomer))?.case
}

inline fn Matcher.placed(self, case: Frozen<Case>) -> Waiting? {
  Waiting { case, position: try @difference.position(case), marks: @likeness.marks(case) }
}

fn Matcher.keep_waiting(edit self, newcomer: Waiting, top: Shared) {
  proved require newcomer.is_placed(@features, @difference, @likeness)
  proved require top == top_of(@likeness, @difference.change, newcomer)

  claim identical(@features, old @features) and @difference == old @difference
  claim identical(@pairs, old @pairs)
  claim every other: Frozen<Case> {
    @waits(other) == (old self).waits(other) + Int(other == newcomer.case)
  }

  (group, route) = @splits.home(top, newcomer.case)
  edit members = @waiting.get_or_insert(group, [])
  members.push(Waiting { ..newcomer, route })
  if members.size == crowd {
    @splits.divide(top, newcomer.case, members.map(each => each.case), @likeness.measures)
  }
}

// Removes and returns the newcomer's best partner.
fn Matcher.take_partner(edit self, newcomer: Waiting, top: Shared) -> Waiting? {
  proved require newcomer.is_placed(@features, @difference, @likeness)
  proved require top == top_of(@likeness, @difference.change, newcomer)

  offer = try @best_offer(newcomer, top)
  edit members = @waiting.get(offer.group) else never
  members.remove(offer.at)
}

// A partner, and where it's waiting.
type Offer { case: Frozen<Case>, fit: Fit, group: Group, at: Size }

fn Matcher.best_offer(self, newcomer: Waiting, top: Shared) -> Offer? {
  proved require newcomer.is_placed(@features, @difference, @likeness)
  proved require top == top_of(@likeness, @difference.change, newcomer)

  claim if result is some(offer) { @is_real(offer, newcomer) }
  claim @would_take(newcomer.case, result?.case)

  // The groups hide no partner, and none that's better than the one that's found.
  claim every _, members in @waiting {
    every each in members {
      is_no_better(@features, @difference, each, newcomer, result?.case)
    }
  }

  groups = @splits.near(partners_top(@difference.change, top), newcomer.case)
  prove every group, members in @waiting {
    every each in members {
      if differ_only_in(@features, @difference.feature, each.case.facts, newcomer.case.facts) {
        groups.has(group) and could_pair(@features, @difference, each, newcomer)
      }
    }
  } by {
    partner_is_not_hidden(@features, @difference, @likeness, each, newcomer)
    near_case_is_found(
      @splits,
      @likeness.measures,
      partners_top(@difference.change, top),
      each.route,
      each.case,
      group,
      groups,
      newcomer.case,
    )
  }

  var best: Offer? = none
  for done, group in groups {
    invariant if best is some(offer) { @is_real(offer, newcomer) }
    invariant every seen, members in @waiting {
      if groups[..done].has(seen) {
        every each in members {
          is_no_better(@features, @difference, each, newcomer, best?.case)
        }
      }
    }

    members = @waiting.get(group) else continue
    (at, fit) = best_partner(@features, @difference, members, newcomer) else continue
    case = members[at].case
    if best is some(rival) and not is_better_partner(fit, case, rival.fit, rival.case) { continue }
    best = Offer { case, fit, group, at }
  }

  best
}

fn top_of(likeness: Likeness, change: Change, each: Waiting) -> Shared {
  Shared { hash: likeness.hash(each.case), side: change is :between(_, _) and each.position == 1 }
}

// The only top group under which a case from this one can have a partner.
fn partners_top(change: Change, top: Shared) -> Shared {
  if change is :one_more { top } else { Shared { ..top, side: not top.side } }
}

// Whether two cases could be a pair, going only by their positions and their marks.
fn could_pair(features: [Feature], difference: Difference, a: Waiting, b: Waiting) -> Bool {
  require difference.feature < features.size

  marks_touch(a.marks, b.marks) and match (difference.change, features[difference.feature].kind) {
    (:one_more, :number(tolerance)) => (a.position - b.position).abs() > tolerance
    else => true
  }
}

// The place and the fit of the best partner in one group.
fn best_partner(
  features: [Feature],
  difference: Difference,
  waiting: [Waiting],
  newcomer: Waiting,
) -> (Size, Fit)? {
  require difference.feature < features.size
  proved require newcomer.is_on_scale(features, difference)
  proved require every other in waiting { other.is_on_scale(features, difference) }

  claim if result is some((at, fit)) {
    at < waiting.size
      and fit_between(features, difference.feature, waiting[at].case, newcomer.case) == fit
  }

  claim every other in waiting {
    if could_pair(features, difference, other, newcomer) {
      is_no_better(
        features,
        difference,
        other,
        newcomer,
        if result is some((at, _)) { waiting[at].case } else { none },
      )
    }
  }

  var best: (Size, Fit)? = none
  for at, other in waiting {
    invariant if best is some((found, fit)) {
      found < waiting.size
        and fit_between(features, difference.feature, waiting[found].case, newcomer.case) == fit
        and fit_if_eligible(features, difference, newcomer.case, waiting[found].case) == fit
    }

    invariant every seen in waiting[..at] {
      if could_pair(features, difference, seen, newcomer)
          and fit_between(features, difference.feature, seen.case, newcomer.case) is some(fit) {
        best is some((found, best_fit))
          and not is_better_partner(fit, seen.case, best_fit, waiting[found].case)
      }
    }

    if not could_pair(features, difference, other, newcomer) { continue }

    // After a perfect match in the other features, most cases lose without their facts being read.
    if best is some((rival, best_fit)) and best_fit.mismatch == 0 {
      at_best = Fit { mismatch: 0, gap: (other.position - newcomer.position).abs() }
      prove if fit_between(features, difference.feature, other.case, newcomer.case) is some(fit) {
        fit.mismatch >= 0 and fit.gap == at_best.gap
      }

      if not is_better_partner(at_best, other.case, best_fit, waiting[rival].case) { continue }
    }

    fit = fit_between(features, difference.feature, other.case, newcomer.case) else continue
    if best is some((rival, best_fit))
        and not is_better_partner(fit, other.case, best_fit, waiting[rival].case) {
      continue
    }

    best = (at, fit)
  }

  best
}
