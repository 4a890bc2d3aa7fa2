// Finds the pairs for each of a backtest's trials, which leaves one case out of the history,
// without pairing it all again.
//
// Each case takes the best partner that's waiting. So if one case is left out, the waiting cases
// are always those of the whole history, but for one that's missing or one that's extra. Whoever
// wanted a missing case takes its next best, which is then the one that's missing, and so on.
import ./cases { Case, Feature, all_fit }
import ./differences { Difference }
import ./matcher { Matcher, matched, takes_its_best }
import ./pairs { Pair, pair_of }
import ./partners { would_choose }

part proofs/backtest_pairs

// How a whole history was paired for one difference. It only holds the pairs, in the order that
// they were made, and not the cases that went unpaired.
pub type Pairing { pub readonly difference: Difference, choices: List<Choice> }

// The case at this place in the history took a partner, and would otherwise have taken `next_best`.
type Choice { place: Size, partner: Frozen<Case>, next_best: Frozen<Case>?, pair: Pair }

// The one way in which the waiting cases aren't those of the whole history.
type Odd = missing(Frozen<Case>) | extra(Frozen<Case>)

pub fn Pairing.of(features: [Feature], difference: Difference, past: [Frozen<Case>]) -> Pairing {
  proved require difference.feature < features.size, all_fit(features, past)

  claim result.difference == difference and result.is_of(features, past)

  var matcher = Matcher.new(features, difference), choices = List<Choice>()
  for place, case in past {
    invariant identical(matched(features, difference, past[..place]), some(matcher))
    invariant every choice in choices { was_made(features, difference, past, choice.place, choice) }

    invariant every done in 0..place {
      choices.any(choice => choice.place == done)
        or was_made(features, difference, past, done, none)
    }

    partner = matcher.add(case) else continue
    pair = matcher.pairs.last() else never
    choices.push(Choice { place, partner, next_best: matcher.partner_for(case), pair })
  }

  Pairing { difference, choices }
}

// The pairs that the cases before `end` would make, without the one at `left_out`.
pub fn Pairing.without(
  self,
  features: [Feature],
  past: [Frozen<Case>],
  left_out: Size,
  end: Size,
) -> List<Pair> {
  proved require left_out < end <= past.size, @is_of(features, past)
  proved require past.all_distinct(case => case.id)

  claim every pair in result {
    pair.shows(features, @difference.feature, @difference.change)
  }

  claim if matched(features, @difference, past[..left_out] + past[left_out + 1..end])
      is some(rest) {
    result == rest.pairs
  }

  known = @choices[..@choices.partition_point(choice => choice.place < end)]
  var next = known.partition_point(choice => choice.place < left_out)
  case = past[left_out]
  prove is_next(@choices, next, left_out) and is_next(@choices, known.size, end)
  proof every_choice_shows(self, features, past)

  // A case that was never paired made no difference to the others.
  if not known[next..].any(choice => choice.place == left_out or choice.partner == case) {
    proof unpaired_case_changes_nothing(self, features, past, left_out, end)
    proof follows_the_history(self, features, past, known.size, end)
    return known.map(choice => choice.pair)
  }

  var found = known[..next].map(choice => choice.pair), odd = Odd.missing(case)
  proof follows_the_history(self, features, past, next, left_out)
  proof choices_were_made(self, features, past, left_out)
  proof starts_in_step(features, @difference, past, left_out, @choice_at(left_out))
  if known[next].place == left_out {
    odd = :extra(known[next].partner)
    next += 1
  }

  for place in left_out + 1..end {
    invariant is_next(@choices, next, place)
    invariant is_in_step(features, @difference, past, left_out, place, odd, found)
    invariant every pair in found {
      pair.shows(features, @difference.feature, @difference.change)
    }

    proof choices_were_made(self, features, past, place)
    choice = if known.get(next) is some(made) and made.place == place { made } else { none }
    if choice is not none { next += 1 }
    spec was_odd = odd
    (partner, still_odd) = choose_again(features, @difference, past[place], choice, odd)
    prove choice == @choice_at(place)
    proof stays_in_step(
      features, @difference, past, left_out, place, choice, was_odd, found, partner, still_odd,
    )
    odd = still_odd
    taken = partner else continue
    proof partners.partners_make_a_pair(features, @difference, past[place], taken)
    found.push(pair_of(@difference, taken, past[place]) else never)
  }

  found
}

// The partner that a newcomer takes now, given its choice in the whole history, and what's odd
// after that.
fn choose_again(
  features: [Feature],
  difference: Difference,
  newcomer: Frozen<Case>,
  choice: Choice?,
  take odd: Odd,
) -> (Frozen<Case>?, Odd) {
  claim never panics
  claim terminates

  match odd {
    :missing(case) if choice is some(made) and made.partner == case => (
      made.next_best,
      if made.next_best is some(other) { :missing(other) } else { :extra(newcomer) },
    )
    :extra(case) if would_choose(features, difference, newcomer, case, choice?.partner) =>
      (case, if choice is some(made) { :extra(made.partner) } else { :missing(newcomer) })
    else => (choice?.partner, odd)
  }
}
