# Reviews

## 2027-01-09, at 4a92993
I found one bug, which is about speed, and no answer that breaks README.md or NOTES.md.

### What I tried
- A separate model, written from README.md, NOTES.md and the tickets, against 5,070 generated
  histories of up to 2,000 cases: 15,210 estimates and 5,020 backtests. They had shuffled cases, many
  ties, values of 0 and near 10^18, several editions of guides, and steps up to 10^15. Every figure,
  line, order, reason and missing rate agreed.
- Markets with known prices, with the drift priced by a guide and with it learned.
- Line breaks, tabs, direction overrides and empty text in names, and a history with no features.
- Estimates from 100,000 cases and backtests of 10,000, in a dozen shapes.
- README.md's first example, in a program that adds the package.

### Bug: a backtest of 10,000 cases from one day can take over 28 minutes
- **Input.** Four category features. Case i, for i from 0 to 9,999, has i as its id. Its four facts
  are "yes" if i is a multiple of 7, 11, 13 and 17 in turn, and otherwise "no". Its value is 10,000,
  plus 500 for each "yes". All have one date, as an undated list of jobs with four yes/no extras
  would. Run a backtest with the default options.
- **The right answer** is a result within a few minutes. The package is meant for backtests of 10,000,
  and README.md gives three to four minutes for four features on one day. The same cases take 29 s if
  case i is dated on day i mod 1,000.
- **What it did.** I stopped it after 28 minutes. The first 2,500 cases took 35 s, and the first 5,000
  took 229 s. README.md does warn of many cases that are alike, but it times only an estimate, and
  says that the time grows with the square. Here it's nearer the cube. With just one category, split
  80 to 20, 10,000 cases took 440 s on one day, and 22 s when spread out.

### For the owner to decide
README.md or NOTES.md allows each of these, but each could hurt a user.
1. **The estimate isn't always the nearest multiple, as the ticket asks.** This is the open question
   in NOTES.md. The rule that overrides the ticket, rule 6, isn't in SPEC.md or in any ticket.
   - Exact matches at 9,750, 9,773 and 9,796, with a step of 100, give 9,773 and not 9,800.
   - Four at 8,010 and one at 9,000, with a step of 1,000, take 8,208 up to 9,000, and not to 8,000.
     That's the highest sale, and 10% over the table's figure.
   - In a backtest of 2,000 machines worth about 45,000, with a step of 1,000, 81 of 1,953 estimates
     stayed unrounded and 27 went to the further multiple. With a step of 100, none did.
2. **Drift can be learned as another feature's rate.** Follow README.md's recipe for drifting prices,
   with a day guide of +4 per 1. Six machines sold for 20,000 + 4 × day: open cabs on days 0, 30 and
   60, and closed ones on days 1,400, 1,430 and 1,460. The cab is worth nothing, so an open one is
   worth 25,840 on day 1,460. It learns 5,600 for the cab, and gives 20,240 (range 20,240 to 20,240),
   which is 22% low. Any feature that's commoner in newer sales is at risk. Should a guide's drift be
   taken out of the pairs?
3. **One mistyped number can undo a rate's span.** With a tolerance of 100, eight machines sold for
   9,000, a day apart, with 500, 1,500, 700, 1,300, 900, 1,100, 1,000 and 1,200,000 hours. The last
   gets into a pair, so a machine with 1,000,000 hours is valued at 9,000, with every case at full
   weight. That's the answer that spans were added to stop.
4. **Among many ties, the ids choose the cases.** Forty exact matches on one day, with ids 00 to 39,
   sold for 9,000, 9,100 and so on up to 12,900. Their mean is 10,950, but the estimate is 9,200
   (range 9,000 to 9,400), from the five lowest ids. The text doesn't say that 35 more were as close.
   A list that was numbered in order of price will always be off in this way.

## 2027-01-09, a second look, at 2017902
I found one bug, which is about memory, and no answer that breaks README.md or NOTES.md. The code
hasn't changed since the review above, so its bug and its questions still stand.

### What I tried
- Time and peak memory for backtests of up to 10,000 cases and estimates from 100,000, with up to
  20,000 categories that were even, skewed or led by one, and with up to 30 yes/no features.
- Histories with a known answer that were sorted by a feature, priced in round figures, priced by a
  percentage guide, entered twice, or had one price mistyped.
- The largest options, an empty history, and dates in the years 1 and 9999.
- A program that adds the package: 64 tasks that share one history, comparing and printing estimates
  with 21,000 close cases, and proving it under `must only panic explicitly`. slow/importing.sh passes.

### Bug: a backtest of 10,000 cases with two features takes 4.7 GB and four and a half minutes
- **Input.** The features are hours, with the default tolerance, and the category seller. Case i, for
  i from 0 to 9,999, has i as its id, and is dated on day i mod 1,000. Its hours are 7,919 × i mod
  10,007, and its value is 60,000 - 3 × hours. Its seller is "private" if i is a multiple of 3, and
  otherwise "dealer i". Run a backtest with the default options.
- **The right answer** is a result in about a minute, in memory that an ordinary laptop can spare.
  The package is meant for backtests of 10,000, and these cases are under half a megabyte as text. With
  "dealer (i mod 7)", it takes 4 s and 28 MB. README.md warns that thousands of categories are slower,
  but it only gives 4 s for an estimate, and says nothing of memory.
- **What it did.** It finished after 271 s, with a peak of 4.7 GB. Memory grows with the square: 2,500
  cases took 292 MB, and 5,000 took 1.2 GB. With "dealer (i mod 2,003)", 10,000 took 88 s and 1.4 GB.
  Up to three of these ran at once, on four cores.

### For the owner to decide
README.md or NOTES.md allows each of these, but each could hurt a user.
1. **A history that's in order of a feature can learn a rate of 0, and be far off.** There's one
   feature, hours, with the default tolerance. 200 machines sold a day apart, with 0, 25, 50 and so on
   up to 4,975 hours, for 20,000 - 2 × hours to the nearest 500. For 500 hours, the estimate is 10,100
   (range 10,000 to 10,500), though a machine with just those hours sold for 19,000.
   - Only neighbors are paired, and most have the same price. So "0 per 50" prices a difference of
     4,475 hours, and the five newest cases win the tie with the exact match. A right guide doesn't
     help, and the backtest says "all within 500".
   - A sorted list with one date does it too: with ids 000 to 199, 4,500 hours gives 20,000 (range
     20,000 to 20,000), and not 11,000. The backtest does show that one.
   - Shuffled, both histories give the right answer. Pairing oldest first and the tie at 0 were each
     settled, but was this meant when they meet?
2. **A percentage guide chooses the cheapest cases.** A percentage of a lower price is a smaller
   adjustment, so those cases look closest. 41 open cabs sold for 8,000, 8,100 and so on up to 12,000,
   and a guide gives +8.00% for a closed one. Their mean plus 8% is 10,800, but the estimate is 8,854
   (range 8,640 to 9,072), from the five cheapest.
   - More cases make it worse: 1,000 random prices in that band gave 8,654 (range 8,648 to 8,663).
   - README.md's guide for drifting prices does the same. Sell those 41 a day apart, with case i at
     8,000 + 100 × (17i mod 41). For an estimate 104 days after the last, it gave 8,840, though
     their mean with the drift is 10,136.
3. **A price that's mistyped too high makes its own case close.** Two exact matches sold for 9,000 and
   9,100. A third sold for 6,000 and needs +3,000, so it's too far, and the estimate is declined. Type
   that as 60,000, and the estimate is 16,290 (range 9,000 to 63,000).
4. **A percentage's way back doesn't undo it.** With +25.00% from open to closed, an open cab at 10,000
   is worth 12,500 closed, but closed ones at 12,500 are worth 9,375 open. The ticket asked for this.
5. **Sales that are entered twice, under different ids, flatter a backtest.** Each is estimated from
   its twin. With the demo's sales doubled, the range holds the price 70 times in 70, and not 19 in 30.
