// Proves that following the odd case gives the pairs that a new matcher would make.
part of backtest_pairs

// Whether these are the choices that were made in this history, and no others were.
pub spec fn Pairing.is_of(self, features: [Feature], past: [Frozen<Case>]) -> Bool {
  opaque

  are_in_order(@choices)
    and (every choice in @choices { was_made(features, @difference, past, choice.place, choice) })
    and every place in 0..past.size {
      @choices.any(choice => choice.place == place)
        or was_made(features, @difference, past, place, none)
    }
}

spec fn are_in_order(choices: [Choice]) -> Bool {
  every later in 0..choices.size {
    every earlier in 0..later { choices[earlier].place < choices[later].place }
  }
}

// Whether the case at this place made this choice, or found no partner if it's none.
spec fn was_made(
  features: [Feature],
  difference: Difference,
  past: [Frozen<Case>],
  place: Int,
  choice: Choice?,
) -> Bool {
  opaque

  0 <= place < past.size
    and matched(features, difference, past[..place]) is some(before)
    and matched(features, difference, past[..place + 1]) is some(after)
    and before.would_take(past[place], choice?.partner)
    and before.becomes(past[place], choice?.partner, after)
    and if choice is some(made) {
      after.would_take(past[place], made.next_best)
        and pair_of(difference, made.partner, past[place]) == some(made.pair)
    }
}

// Whether the choices before this one are just those that were made before this place.
spec fn is_next(choices: [Choice], next: Int, place: Int) -> Bool {
  0 <= next <= choices.size
    and every at, choice in choices { (at < next) == (choice.place < place) }
}

spec fn Pairing.choice_at(self, place: Int) -> Choice? {
  @choices.first_where(choice => choice.place == place)
}

// Whether the history up to this place makes these pairs without one case, and leaves the same
// cases waiting as it does with it, but for the odd one.
spec fn is_in_step(
  features: [Feature],
  difference: Difference,
  past: [Frozen<Case>],
  left_out: Int,
  place: Int,
  odd: Odd,
  found: [Pair],
) -> Bool {
  opaque

  0 <= left_out < place <= past.size
    and matched(features, difference, past[..place]) is some(whole)
    and if matched(features, difference, past[..left_out] + past[left_out + 1..place])
        is some(rest) {
          rest.pairs == found and odd.tells_apart(whole, rest)
        }
}

spec fn Odd.tells_apart(self, whole: Matcher, rest: Matcher) -> Bool {
  every other: Frozen<Case> {
    rest.waits(other)
      == whole.waits(other) + match self {
        :missing(case) => -Int(other == case and whole.difference.position(case) is not none)
        :extra(case) => Int(other == case)
      }
  }
}

proof fn every_choice_shows(pairing: Pairing, features: [Feature], past: [Frozen<Case>]) {
  require pairing.is_of(features, past)
  claim every choice in pairing.choices {
    choice.pair.shows(features, pairing.difference.feature, pairing.difference.change)
  }
}

proof fn choices_were_made(
  pairing: Pairing,
  features: [Feature],
  past: [Frozen<Case>],
  place: Int,
) {
  require pairing.is_of(features, past), 0 <= place < past.size
  claim was_made(features, pairing.difference, past, place, pairing.choice_at(place))
}

// The choices before a place give the pairs that the history has made by then.
proof fn follows_the_history(
  pairing: Pairing,
  features: [Feature],
  past: [Frozen<Case>],
  next: Int,
  place: Int,
) {
  require pairing.is_of(features, past),
    0 <= place <= past.size,
    is_next(pairing.choices, next, place)
  claim if matched(features, pairing.difference, past[..place]) is some(whole) {
    whole.pairs == pairing.choices[..next].map(choice => choice.pair)
  }

  decreases place

  if place > 0 {
    choices_were_made(pairing, features, past, place - 1)
    if next > 0 and pairing.choices[next - 1].place == place - 1 {
      follows_the_history(pairing, features, past, next - 1, place - 1)
    } else {
      follows_the_history(pairing, features, past, next, place - 1)
    }
  }
}

proof fn starts_in_step(
  features: [Feature],
  difference: Difference,
  past: [Frozen<Case>],
  left_out: Int,
  choice: Choice?,
) {
  require 0 <= left_out < past.size, was_made(features, difference, past, left_out, choice)
  claim matched(features, difference, past[..left_out]) is some(before)
    and is_in_step(
      features,
      difference,
      past,
      left_out,
      left_out + 1,
      if choice is some(made) { :extra(made.partner) } else { :missing(past[left_out]) },
      before.pairs,
    )
}

proof fn stays_in_step(
  features: [Feature],
  difference: Difference,
  past: [Frozen<Case>],
  left_out: Int,
  place: Int,
  choice: Choice?,
  odd: Odd,
  found: [Pair],
  partner: Frozen<Case>?,
  still_odd: Odd,
) {
  require 0 <= left_out < place < past.size, past.all_distinct(case => case.id)
  require was_made(features, difference, past, place, choice)
  require is_in_step(features, difference, past, left_out, place, odd, found)
  require choose_again(features, difference, past[place], choice, odd) == (partner, still_odd)
  claim match partner {
    some(taken) => would_choose(features, difference, past[place], taken, none)
      and pair_of(difference, taken, past[place]) is some(pair)
      and is_in_step(features, difference, past, left_out, place + 1, still_odd, found + [pair])
    none => is_in_step(features, difference, past, left_out, place + 1, still_odd, found)
  }

  others = past[..left_out] + past[left_out + 1..place]
  takes_its_best(features, difference, others, past[place], partner)
  prove if partner is some(taken) { would_choose(features, difference, past[place], taken, none) }
  if matched(features, difference, past[..place]) is some(whole)
      and matched(features, difference, past[..place + 1]) is some(whole_after)
      and matched(features, difference, others) is some(rest)
      and matched(features, difference, others + [past[place]]) is some(rest_after) {
    prove odd.tells_apart(whole, rest)
    prove rest.would_take(past[place], partner)
    prove rest.becomes(past[place], partner, rest_after)
    prove still_odd.tells_apart(whole_after, rest_after)
  }
}

proof fn unpaired_case_changes_nothing(
  pairing: Pairing,
  features: [Feature],
  past: [Frozen<Case>],
  left_out: Int,
  end: Int,
) {
  require pairing.is_of(features, past), past.all_distinct(case => case.id)
  require 0 <= left_out < end <= past.size
  require every choice in pairing.choices {
    if left_out <= choice.place < end {
      choice.place != left_out and choice.partner != past[left_out]
    }
  }

  claim matched(features, pairing.difference, past[..end]) is some(whole)
    and is_in_step(
      features,
      pairing.difference,
      past,
      left_out,
      end,
      :missing(past[left_out]),
      whole.pairs,
    )
  decreases end

  (difference, place, odd) = (pairing.difference, end - 1, Odd.missing(past[left_out]))
  choice = pairing.choice_at(place)
  choices_were_made(pairing, features, past, place)
  if place == left_out {
    // The induction starts here.
    starts_in_step(features, difference, past, left_out, choice)
  } else {
    unpaired_case_changes_nothing(pairing, features, past, left_out, place)
    if matched(features, difference, past[..place]) is some(whole) {
      stays_in_step(
        features,
        difference,
        past,
        left_out,
        place,
        choice,
        odd,
        whole.pairs,
        choice?.partner,
        odd,
      )
    }
  }
}
