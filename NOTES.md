# Notes

## Open questions about the spec
- **Should an exact match also beat a difference that's priced at 0?** It doesn't. Only a difference
  with no rate adds to the unpriced gap, so where a rate is 0, or an amount rounds to 0, a newer case
  ties with an exact match and comes first. Five such cases can leave the match out of the table.
- **Should it find the most pairs that it can?** It pairs oldest first, and never undoes a pair. With
  a tolerance of 100, sales of open 500, closed 600, closed 500 and open 700, in that order, give one
  pair for the cab where two could be made, so an estimate can be declined for want of a rate. To
  find the most would change today's estimates, and a backtest would have to pair afresh each time.
- **Should a bad option be a failure, and not a panic?** `Options { max_cases: n }` panics if n is
  under 3 and `min_cases` is left out. So does `miss_within(0)`, though 0 is a valid `Percent`.
- **How many cases must it handle?** The spec doesn't say. README.md has the times, and the kinds of
  large history that are slow.
- **What should the range mean?** It runs from the lowest adjusted value to the highest, so each end
  is a case that can be pointed at. It isn't a confidence interval. The backtest counts how often it
  held the real value.
- **May a case that's left out be estimated from later ones?** No. That trial is an estimate on the
  case's own date, so the rule about later cases covers it, and the earliest cases are declined.
- **How close is "close", and how few is "too few"?** The caller says. By default a case's total
  adjustment may be 25% of its value, an estimate needs 3 cases, and a rate needs 3 pairs.

## Rules that must always hold
1. The table adds up: a case's value plus its listed adjustments is exactly its adjusted value.
2. Nothing dated after my estimate affects it, either as a comparable or through a rate.
3. I get the cases that need the least total adjustment, and +500 with -500 counts as 1,000.
4. With too few close cases I'm told so, and get no number. With enough, I get one.
5. Every difference from my subject is listed, and is only priced from pairs that differ in little
   else. A rate lists those pairs. There are enough of them, no case is in two, and the rate is the
   middle one's.
6. My estimate is inside its range, and is never negative.
7. A case that's left out to test the method has no part in its own estimate.
8. Each case that's known on my date is accounted for once: used, a runner-up, or set aside for a
   true reason.
9. No values or numbers within the limits cause an overflow or a panic.
10. No adjustment in my table is for a wider difference than its rate's pairs span, and no case is
    set aside for that reason untruly.
11. A case that matches my subject exactly is never passed over for one with an unpriced difference.

## Other rules that a user would notice
- Cases dated on the estimate's own day are used.
- The order in which cases are given has no effect. They're taken by date, and then by id as text.
- Each case, oldest first, is paired with the unpaired earlier case that's closest in the other
  features. Each of those gaps is rounded up to a whole percent of its tolerance, and they're added.
  So with a tolerance of 1,000, gaps of 1 and 10 tie, and 0 beats both. Ties go to the widest gap in
  the feature being priced, and then to the earliest case.
- With an even number of pairs, the two middle ones are pooled: their gains over their steps.
- Adjustments and estimates go to the nearest whole unit, with halves going away from zero.
- In the weights, h is rounded down, and is at least 1.
- Of cases that need the same total adjustment and have the same unpriced gap, the newer comes
  first, and then the lower id. Runners-up are in the same order.
- Categories are compared exactly as they're spelled. A change between two is priced only from pairs
  of those two, and never by way of a third.
- There's no way to say that a fact is unknown. Leave out the case, or the feature.
- A case that's set aside is given one reason, though it may have several. The first feature that
  has no rate where it needs one, is wider than its span, or is priced over 10^18 decides, and the
  last of those counts as too far. Within a feature, the span comes before the price. If no feature
  decides, it's too far.
- A refusal's text counts the cases that are wider than a span only if there are any.
