# Notes

## Open questions about the spec
None.

## Rules that must always hold
1. The table adds up: a case's value plus its listed adjustments is exactly its adjusted value.
2. Nothing dated after my estimate affects it, as a comparable, through a rate or as a guide. The
   same goes for a trial.
3. I get the close cases with the least ranking total, and +500 with -500 counts as 1,000. An exact
   match is never passed over for a case that differs from my subject, and price never decides
   between two close cases with the same facts.
4. With too few close cases I'm told so, and get no number. With enough, I get one.
5. Every difference from my subject is listed, and is only priced within the span of a rate or a
   guide that its line cites. A rate lists its pairs, which differ in little else. There are enough
   of them, no case is in two, and the rate is the middle one's. A difference that's too wide for
   its guide is never left in my table unpriced, and no case is set aside for its width untruly.
6. My estimate is inside its range, is never negative, and can be checked by hand: the table gives
   the unrounded figure and the range, and the step gives the rest. Rounding never changes the
   table, or whether I get an estimate.
7. A case that's left out to test the method has no part in its own estimate.
8. Each case that's known on my date is accounted for once: used, a runner-up, or set aside for a
   true reason.
9. No values, numbers or guides within the limits cause an overflow or a panic.
10. A guide never replaces a learned rate that could price the difference.

## Other rules that a user would notice
- The order in which cases or guides are given has no effect. Cases are taken by date, and then by
  id as text, so 10 comes before 7. Ids therefore set the order in which one date's cases are
  paired, and can affect a rate. The count of cases that are left out by id doesn't cover that.
- Each case, oldest first, is paired with the unpaired earlier case that's closest in the other
  features. Each of those gaps is rounded up to a whole percent of its tolerance, and they're added.
  So with a tolerance of 1,000, gaps of 1 and 10 tie, and 0 beats both. Ties go to the widest gap in
  the feature being priced, and then to the earliest case.
- Adjustments and the unrounded figure go to the nearest whole unit, with halves going away from
  zero. It's that whole figure that's rounded to the step, so a mean of 8,649.67 goes to 8,650, and
  then to 8,700 with a step of 100.
- In the weights, h is rounded down, and is at least 1.
- Categories are compared exactly as they're spelled. A learned rate for a change between two comes
  only from pairs of those two, and never by way of a third.
- A history may have no features, and then every case is an exact match.
- There's no way to say that a fact is unknown. Leave out the case, or the feature.
- A case that's set aside is given one reason, though it may have several. The first feature that
  has no rate where it needs one, is wider than every span it has, or is priced over 10^18 decides,
  and the last of those counts as too far. Within a feature, the span comes before the price, and a
  learned price that's too large isn't replaced by a guide's. If no feature decides, it's too far.
- A refusal lacks a rate for a difference that's wider than every span it has, even within the
  tolerance, and not for one that's priced too high. Its text counts the cases that are wider than a
  span only if there are any.
- A bad guide is named by its index in the list that was given. The first bad one is reported, after
  any fault in the features or the cases. A source that's only spaces isn't empty.
- In the table, a number's guide is shown as it was written, like a learned rate, whichever way the
  line goes. Only a category's is signed for the line's direction.
