// Says what an estimate's lists have to hold, and proves that their order does no harm.
part of estimating

// The close cases, whether or not they were used.
pub spec fn Estimate.close(self) -> [Comparable] { @comparables + @runners_up }

// The cases in all three lists.
pub spec fn Estimate.considered(self) -> [Frozen<Case>] {
  @close().map(each => each.case) + @set_aside.map(each => each.case)
}

pub spec fn Estimate.uses(self, case: Frozen<Case>) -> Bool {
  any used in @comparables { used.case == case }
}

pub spec fn Estimate.uses_only_matches(self, subject: [Fact]) -> Bool {
  every used in @comparables { used.case.facts == subject }
}

// Whether these are just the cases that aren't close, each with a true reason.
pub spec fn lists_the_rest(
  set_aside: [SetAside],
  adjuster: Adjuster,
  past: [Frozen<Case>],
) -> Bool {
  set_aside.map(each => each.case) == past.filter(case => not adjuster.is_close(case))
    and every each in set_aside { adjuster.is_true_of(each.obstacle, each.case) }
}

// Whether cases with the same facts are in order of date and id, whatever their prices.
spec fn ignores_price(close: [Comparable]) -> Bool {
  every later in 0..close.size {
    every earlier in 0..later {
      if close[earlier].case.facts == close[later].case.facts {
        wins_a_tie(close[earlier].case, close[later].case)
      }
    }
  }
}

// Price never decides between cases with the same facts, and however many of the close cases are
// used, an exact match is never passed over for a case that differs.
proof fn the_order_does_no_harm(
  adjuster: Adjuster,
  past: [Frozen<Case>],
  close: [Comparable],
  common_value: Value,
  count: Int,
) {
  require is_closest_first(close), 0 <= count <= close.size
  require every each in close {
    is_adjusted(each, adjuster) and each.is_ranked_on(common_value) and counts_every_line(each)
  }

  require every case in past {
    not adjuster.is_close(case) or any each in close { each.case == case }
  }

  claim ignores_price(close)
  claim every case in past {
    if case.facts == adjuster.subject {
      (any used in close[..count] { used.case == case })
        or every used in close[..count] { used.case.facts == adjuster.subject }
    }
  }

  prove every a in close {
    every b in close {
      if a.case.facts == b.case.facts and is_as_close(a, b) { wins_a_tie(a.case, b.case) }
    }
  } by {
    adjusting.the_same_facts_leave_the_same_gap(adjuster, a.case, b.case)
  }

  // Only an exact match has no lines, so only it has nothing against it.
  prove every each in close {
    (each.case.facts == adjuster.subject) == each.adjustments.is_empty()
  } by {
    adjusting.only_a_match_has_no_lines(each.adjusted(), adjuster.features, adjuster.subject)
  }

  // Every exact match is close, so it's in the list.
  prove every case in past {
    if case.facts == adjuster.subject {
      any each in close { each.case == case and each.adjustments.is_empty() }
    }
  } by {
    adjusting.a_match_needs_nothing(adjuster, case)
  }
}
