# Notes

## Open questions about the spec
None.

## Rules that must always hold
1. The table adds up: a case's value plus its listed adjustments is exactly its adjusted value.
2. Nothing dated after my estimate affects it, as a comparable, through a rate or as a guide. The
   same goes for a trial.
3. I get the close cases with the least ranking total, and +500 with -500 counts as 1,000.
4. With too few close cases I'm told so, and get no number. With enough, I get one.
5. Every difference from my subject is listed, and is only priced from pairs that differ in little
   else, or by a guide that its line cites. A rate lists those pairs. There are enough of them, no
   case is in two, and the rate is the middle one's.
6. My estimate is inside its range, and is never negative.
7. A case that's left out to test the method has no part in its own estimate.
8. Each case that's known on my date is accounted for once: used, a runner-up, or set aside for a
   true reason.
9. No values, numbers or guides within the limits cause an overflow or a panic.
10. No adjustment in my table is for a wider difference than its rate's pairs span, or than its
    guide's span, and no case is set aside for that reason untruly.
11. A case that matches my subject exactly is never passed over for one that differs from it.
12. A guide never replaces a learned rate that could price the difference.
13. My estimate can be checked by hand: the table gives the unrounded figure and the range, and the
    step gives the rest.
14. Rounding never changes the table, or whether I get an estimate.
15. No case in my table has a difference that's unpriced because its guide is too narrow.
16. Of two close cases with the same facts, price never decides which is chosen.

## Other rules that a user would notice
- It's meant for estimates from up to 100,000 cases, and backtests of up to 10,000.
- Cases and guides dated on the estimate's own day are used.
- A trial is an estimate on its case's own date, so a backtest declines the earliest cases.
- The order in which cases or guides are given has no effect. Cases are taken by date, and then by
  id as text.
- Each case, oldest first, is paired with the unpaired earlier case that's closest in the other
  features. Each of those gaps is rounded up to a whole percent of its tolerance, and they're added.
  So with a tolerance of 1,000, gaps of 1 and 10 tie, and 0 beats both. Ties go to the widest gap in
  the feature being priced, and then to the earliest case.
- With an even number of pairs, the two middle ones are pooled: their gains over their steps.
- Adjustments and the unrounded figure go to the nearest whole unit, with halves going away from
  zero. It's that whole figure that's rounded to the step, so a mean of 8,649.67 goes to 8,650, and
  then to 8,700 with a step of 100.
- The range isn't rounded or stretched, so the step doesn't change how often a backtest's ranges
  held the value.
- In the weights, h is rounded down, and is at least 1.
- A line that only rounds to 0 adds to the zero gap, just as one whose rate is 0 does.
- Ids also set the order in which one date's cases are paired, so they can affect a rate. The count of
  cases that are left out by id doesn't cover that.
- Categories are compared exactly as they're spelled. A change between two is priced only from pairs
  of those two, or by a guide for those two, and never by way of a third.
- There's no way to say that a fact is unknown. Leave out the case, or the feature.
- A case that's set aside is given one reason, though it may have several. The first feature that
  has no rate where it needs one, is wider than every span it has, or is priced over 10^18 decides,
  and the last of those counts as too far. Within a feature, the span comes before the price. If no
  feature decides, it's too far.
- `Options { max_cases: 2 }` by itself is the caller's mistake, since `min_cases` is still 3.
- A refusal's text counts the cases that are wider than a span only if there are any.
- Only the latest edition of a guide is in force. If it's too narrow, an older one isn't tried.
- A learned price that's too large isn't replaced by a guide's.
- A bad guide is named by its index in the list that was given. The first bad one is reported, after
  any fault in the features or the cases. A source that's only spaces isn't empty.
- A note gives a number's guide as it was written, as it does a learned rate, whichever way the line
  goes. Only a category's is signed for the line's direction.
- A refusal lacks a rate for a difference that's wider than every span it has, even within the
  tolerance, and not for one that's priced too high.
