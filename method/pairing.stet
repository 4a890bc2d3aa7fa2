// Finds the pairs that a history would have without one of its cases, without pairing it all again.
//
// Each case takes the best partner that's waiting. So if one case is left out, the waiting cases
// are always those of the whole history, but for one that's missing or one that's extra. Whoever
// wanted a missing case takes its next best, which is then the one that's missing, and so on.
import ./cases { Case, Feature }
import ./pairs { Difference, Matcher, Pair, is_preferred }

// How a whole history was paired for one difference. It only holds the pairs, in the order that
// they were made, and not the cases that went unpaired.
pub type Pairing { difference: Difference, choices: List<Choice> }

// The case at this place in the history took a partner, and would otherwise have taken `next_best`.
type Choice { place: Size, partner: Frozen<Case>, next_best: Frozen<Case>?, pair: Pair }

// The one way in which the waiting cases aren't those of the whole history.
type Odd = missing(Frozen<Case>) | extra(Frozen<Case>)

pub fn Pairing.of(features: [Feature], difference: Difference, past: [Frozen<Case>]) -> Pairing {
  var matcher = Matcher.new(features, difference), choices = List<Choice>()
  for place, case in past {
    partner = matcher.add(case) else continue
    pair = matcher.pairs.last() else never
    choices.push(Choice { place, partner, next_best: matcher.partner_for(case), pair })
  }

  Pairing { difference, choices }
}

// The pairs that the cases before `end` would make, without the one at `left_out`.
pub fn Pairing.without(
  self,
  features: [Feature],
  past: [Frozen<Case>],
  left_out: Size,
  end: Size,
) -> List<Pair> {
  require left_out < end <= past.size

  known = @choices[..@choices.partition_point(choice => choice.place < end)]
  var next = known.partition_point(choice => choice.place < left_out)
  case = past[left_out]

  // A case that was never paired made no difference to the others.
  if not known[next..].any(choice => choice.place == left_out or choice.partner == case) {
    return known.map(choice => choice.pair)
  }

  var found = known[..next].map(choice => choice.pair), odd = Odd.missing(case)
  if known[next].place == left_out {
    odd = :extra(known[next].partner)
    next += 1
  }

  for place in left_out + 1..end {
    choice = if known.get(next) is some(made) and made.place == place { made } else { none }
    if choice is not none { next += 1 }
    (partner, still_odd) = choose_again(features, @difference, past[place], choice, odd)
    odd = still_odd
    if partner is some(taken) {
      found.push(@difference.pair_of(taken, past[place]) else never)
    }
  }

  found
}

// The partner that a newcomer takes now, given its choice in the whole history, and what's odd
// after that.
fn choose_again(
  features: [Feature],
  difference: Difference,
  newcomer: Frozen<Case>,
  choice: Choice?,
  take odd: Odd,
) -> (Frozen<Case>?, Odd) {
  match odd {
    :missing(case) if choice is some(made) and made.partner == case => (
      made.next_best,
      if made.next_best is some(other) { :missing(other) } else { :extra(newcomer) },
    )
    :extra(case) if is_preferred(features, difference, newcomer, case, choice?.partner) =>
      (case, if choice is some(made) { :extra(made.partner) } else { :missing(newcomer) })
    else => (choice?.partner, odd)
  }
}
