# Notes

## Open questions about the spec
- **What should the range mean?** It runs from the lowest adjusted value to the highest, so each end
  is a case that can be pointed at. It isn't a confidence interval. The backtest counts how often it
  held the real value.
- **May a case that's left out be estimated from later ones?** No. That trial is an estimate on the
  case's own date, so the rule about later cases covers it, and the earliest cases are declined.
- **How close is "close", and how few is "too few"?** The caller says. By default a case's total
  adjustment may be 25% of its value, an estimate needs 3 cases, and a rate needs 3 pairs.

## Rules that must always hold
1. The table adds up: a case's value plus its listed adjustments is exactly its adjusted value.
2. Nothing dated after my estimate affects it, either as a comparable or through a rate.
3. I get the cases that need the least total adjustment, and +500 with -500 counts as 1,000.
4. With too few close cases I'm told so, and get no number. With enough, I get one.
5. Every difference from my subject is listed, and is only priced from pairs that differ in little
   else. A rate lists those pairs. There are enough of them, no case is in two, and the rate is the
   middle one's.
6. My estimate is inside its range, and is never negative.
7. A case that's left out to test the method has no part in its own estimate.
8. Each case that's known on my date is accounted for once: used, a runner-up, or set aside for a
   true reason.
9. No values or numbers within the limits cause an overflow or a panic.

## Other rules that a user would notice
- Cases dated on the estimate's own day are used.
- The order in which cases are given has no effect. They're taken by date, and then by id as text.
- Each case, oldest first, is paired with the unpaired earlier case that's closest in the other
  features. Each of those gaps is rounded up to a whole percent of its tolerance, and they're added.
  So with a tolerance of 1,000, gaps of 1 and 10 tie, and 0 beats both. Ties go to the widest gap in
  the feature being priced, and then to the earliest case.
- With an even number of pairs, the two middle ones are pooled: their gains over their steps.
- Adjustments and estimates go to the nearest whole unit, with halves going away from zero.
- In the weights, h is rounded down, and is at least 1.
- Of cases that need the same total adjustment, the newer is chosen, and then the lower id.
- Categories are compared exactly as they're spelled. A change between two is priced only from pairs
  of those two, and never by way of a third.
- There's no way to say that a fact is unknown. Leave out the case, or the feature.
- A case that's set aside is given one reason, though it may have several. It's the first feature
  with no rate, unless there's none or an earlier one is priced over 10^18. Then it's too far.
