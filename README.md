# comparables
Estimates a value, such as a used machine's price or a job's hours, from a few similar past cases.
It learns what each difference is worth from pairs of cases that differ in little else, adjusts the
closest cases to your subject, and gives an estimate, a range and a table of every adjustment. Where
there are too few pairs, it takes the rate from a [price guide](#guide-rates) that you give it. It
can quote a [round figure](#round-figures). With too few close cases, it declines, and says which
rates it lacked.

Add it to your program with `stet add PATH/TO/THIS/FOLDER local/comparables`.

```stet
import local/comparables { Case, Declined, Feature, History }
import time { Date }

fn sale(id: Str, day: Int, price: Int, hours: Int, cab: Str) -> Case {
  date = Date { year: 2026, month: 3, day }
  Case { id, date, known_value: price, facts: [:number(hours), :category(cab)] }
}

fn main() {
  features = [Feature.number("hours", tolerance: 100), Feature.category("cab")]
  history = History.new(features, [
    sale("A", 2, 9100, 500, "open"),
    sale("B", 5, 10_000, 540, "closed"),
    sale("C", 9, 8000, 1000, "open"),
    sale("D", 12, 9050, 980, "closed"),
    sale("E", 16, 6900, 1500, "open"),
    sale("F", 19, 8100, 1450, "closed"),
    sale("G", 23, 6000, 2000, "open"),
  ])

  today = Date { year: 2026, month: 4, day: 1 }
  found = history.estimate([:number(1200), :category("closed")], today) catch Declined(why) {
    Console.print("No estimate: {why}")
    return
  }

  Console.print("{found}")
}
```
```text
Estimate: 8,602 (range 8,575 to 8,640)

D, 2026-03-12           9,050
  hours: 980 to 1200     -475  -950 per 440, from 3 pairs
  adjusted value        8,575  total adjustment 475, weight 47

F, 2026-03-19           8,100
  hours: 1450 to 1200    +540  -950 per 440, from 3 pairs
  adjusted value        8,640  total adjustment 540, weight 44

(and three more cases)
```
[demo/main.stet](demo/main.stet) is a fuller program, which reads its cases from CSV, quotes round
figures and runs a backtest.

## Guide rates
A short history has too few pairs to learn from. With just three sales, the estimate above is
declined, and the refusal says what to look up:
```stet
past = [
  sale("A", 1, 9000, 1000, "open"),
  sale("B", 2, 10_000, 1500, "closed"),
  sale("C", 3, 8000, 2000, "open"),
]
```
```text
No estimate: too few close cases: 0 of the 3 needed (0 too far, 3 with a difference that has no rate)
  needs a rate for hours (3 cases)
  needs a rate for cab: open to closed (2 cases)
```
Import `Guide` too, and give the history those rates, each with its source and date:
```stet
edition = Date { year: 2026, month: 1, day: 1 }
history = History.new(features, past, [
  Guide.number("hours", :units(-500), per: 1000, span: 2000, source: "Blue Book", date: edition),
  Guide.category("cab", :basis_points(800), "open", "closed", source: "Dealer", date: edition),
])
```
```text
Estimate: 9,773 (range 9,040 to 10,150)

B, 2026-03-02          10,000
  hours: 1500 to 1200    +150  guide: -500 per 1,000 (Blue Book, 2026-01-01)
  adjusted value       10,150  total adjustment 150, weight 75

A, 2026-03-01           9,000
  hours: 1000 to 1200    -100  guide: -500 per 1,000 (Blue Book, 2026-01-01)
  cab: open to closed    +720  guide: +8.00% (Dealer, 2026-01-01)
  adjusted value        9,620  total adjustment 820, weight 36

(and one more case)
```
- A gain is `:units(n)`, or `:basis_points(n)`, which are hundredths of a percent of the past case's
  own value. A category's way back has the opposite sign, and no change goes by way of a third.
- Your own cases come first. A guide only prices a difference that has no learned rate, or that's
  wider than that rate's span. It then prices all of it, if that's within the guide's own span. If it
  isn't, the case is set aside, even if the difference is within the tolerance.
- You can give several editions. For each thing priced, only the latest that's dated on or before the
  estimate is in force. If it's too narrow, an older one isn't tried. A backtest's trial goes by its
  own date, so a guide that's dated today does nothing for the trials before it.
- A line's `guide` is the one that priced it. It's none if the line has a learned `rate`.

### Drifting prices
The date itself isn't adjusted for. If prices drift, add a number feature for the day, whose fact is
`:number(date.day_number())`. Give it a very wide tolerance, so that it never stops two cases from
pairing, and a guide such as this one for 4% a year:
```stet
Feature.number("day", tolerance: 36_500)
Guide.number("day", :basis_points(400), per: 365, span: 36_500, source: "Index", date: edition)
```
A sale for 9,000 two years ago then gets this line:
```text
  day: 19814 to 20544    +720  guide: +4.00% per 365 (Index, 2026-01-01)
```
A case that's older than the span is set aside, so make the span as long as you trust the guide for.
The drift isn't compounded, and it isn't taken out of the pairs that other rates are learned from.
[demo/guides.stet](demo/guides.stet) is the whole program. With many cases, you can have the drift
learned instead, with a tolerance such as 90.

## Round figures
Three sales can't price a machine at exactly 9,773. Import `Options`, and give a rounding step:
```stet
options = Options { rounding_step: 100 }
found = history.estimate([:number(1200), :category("closed")], today, options)
```
```text
Estimate: 9,800 (range 9,040 to 10,150)
Rounded from 9,773 to the nearest 100
```
`found.value` is then the nearest multiple of the step, with halves going up, and `found.unrounded`
is the figure that the table gives. The table, the range and any refusal stay as they were. Give a
backtest the same options, and its misses are those of the figures that you'd have quoted.

**An estimate never leaves its range.** If the nearest multiple is outside it, you get the nearest
one inside. If there's none, as when the cases agree closely, the estimate isn't rounded:
```text
Estimate: 9,000 (range 8,010 to 9,000)
Rounded from 8,340 to the nearest 1,000 inside the range
```
```text
Estimate: 9,773 (range 9,040 to 10,150)
Not rounded, since no multiple of 3,000 is inside the range
```

## The calls
| Call | What it does |
|-|-|
| `Feature.number(name, tolerance)` | A feature that's priced by the unit. Numbers within the tolerance, which is 0 by default, count as alike when pairs are matched. |
| `Feature.category(name)` | A feature such as a make. Each change from one category to another has its own rate. |
| `Guide.number(feature, gain, per, span, source, date)` | A guide that gives this gain for `per` more of a number, in differences up to `span`. |
| `Guide.category(feature, gain, from, to, source, date)` | A guide that gives this gain for a change of category. |
| `History.new(features, cases, guides)` | Checks and keeps the cases, and the guides, which can be left out. Each case has a fact for every feature, in the features' order. It fails with `Invalid` if they don't fit, or if an id or a feature's name is repeated. `:guide(index, flaw)` names a guide that has an unknown feature, the wrong kind, an empty source or the same category twice, or that prices the same thing as another on the same date. |
| `history.estimate(facts, date, options)` | Returns an `Estimate`, with `value`, `unrounded`, `rounding_step`, `low`, `high`, `common_value`, `comparables`, `weights`, and the cases that weren't used, as `runners_up` and `set_aside`. It fails with `Declined`, or with `Invalid` if the facts don't fit. A refusal's `missing` lists each rate that it lacked, with its `case_count`, largest first, and its text shows the first five. |
| `history.backtest(date, options)` | Leaves out each case up to that date in turn, and estimates it from the others, as of its own date. The result has `trials`, `estimated()`, `in_range()` and `miss_within(percent)` for 1 to 100, and prints as a summary. |

The options can be left out. Pass, say, `Options { min_pairs: 2 }` to change one.

| Option | Default | Meaning |
|-|-|-|
| `min_cases` | 3 | With fewer close cases, it declines. It can't be more than `max_cases`. |
| `max_cases` | 5 | No more than this many are used. |
| `max_adjustment_percent` | 25 | A case is close if its total adjustment is at most this much of its value. It's at most 100. |
| `min_pairs` | 3 | With fewer pairs, no rate is learned for a difference. |
| `rounding_step` | 1 | The estimate is [rounded](#round-figures) to a multiple of this. It's a `RoundingStep`, from 1 to 10^15, and 1 rounds nothing. |

Values are whole units from 0 to 10^18, and numbers are whole and within ±10^18, so use cents or
tenths where you need them. `Value.of(n)` and `Number.of(n)` check a number that comes from outside.
A guide's units are a `Number`, its `BasisPoints` are within ±10,000, and its `per` and `span` are
`GuideSteps`, from 1 to 10^15.

## The method
1. **Pair.** Two cases make a pair for a feature if they differ in it by more than its tolerance, and
   are alike in every other. No case is in two pairs for one rate. Cases are paired oldest first,
   and a pair is never undone, so there may be fewer pairs than you could make by hand.
2. **Learn.** The rate is the middle pair's. Each adjustment has its `rate`, which lists its `pairs`.
   A number's rate has a `span`, which is the highest number in those pairs, less the lowest.
3. **Adjust.** Each difference from the subject is priced by its learned rate, or failing that by the
   guide in force, and rounded to a whole unit. If neither prices it, and there's a rate or a guide
   that's too narrow, the case is set aside as `:beyond_span`. If there's no rate or guide at all,
   it's set aside as `:no_rate`, unless the difference is within the tolerance. Both name the
   feature. A case that needs too much adjustment is set aside as `:too_far`.
4. **Choose.** The close cases with the least `ranking_total` are taken. That's the total adjustment,
   in which +500 and -500 make 1,000, but with each percentage worked out on the estimate's
   `common_value`, so that cheap cases don't look closer. That value is the middle one of the close
   cases' own, or the lower of two in the middle. A total over 10^18 counts as 10^18. Ties go, in
   turn, to:
   - the least `unpriced_gap`. Each difference that's within the tolerance and has no price is rounded
     up to a whole percent of its tolerance, and they're added.
   - the least `zero_gap`. Each priced difference that adds 0 to the ranking total is rounded up to a
     whole percent of its rate's or guide's span, or is 100 for a category, and they're added.
   - the newer case, and then the lower id. If runners-up tie with the last case used in all but
     their ids, `left_out_by_id()` counts them, and the text has a line such as
     `Left out by id: 35 cases as close as the last one used`. Raise `max_cases` to use them too.

   Runners-up are in the same order. These figures decide only the order, not the lines or weights.
5. **Weigh.** A case's weight is 100 × h / (h + its total adjustment), rounded up, where h is a
   twentieth of the chosen cases' mean value. The unrounded figure is their weighted mean, to the
   nearest whole unit.
6. **Round.** The estimate is the nearest multiple of the step that's inside the range, or the
   unrounded figure if there's none.

The range runs from the lowest adjusted value to the highest. **It isn't a confidence interval:** in
the demo's backtest it holds the real price 19 times in 30. Run a backtest on your own cases to see
how large the misses are.

**Closeness is judged only by the size of the adjustments.** A rate is a straight line, which prices
any difference up to its span, even between numbers that are outside its pairs' own. A difference
that's priced at 0, or that's within the tolerance and has no price, only breaks ties, and doesn't
lower a case's weight.

## Limits
- It's meant for estimates from up to 100,000 cases, and backtests of up to 10,000.
- A trial is an estimate on its case's own date, so a backtest declines the earliest cases.
- A percentage's way back doesn't undo the way there. With +25.00%, 10,000 goes to 12,500, and 12,500
  comes back to 9,375.
- A history that's in order of a feature can learn a poor rate, since only neighbors get paired.
- Drift in prices can be learned as the rate of a feature that's commoner in newer sales.
- Mistyped numbers and prices are believed, and sales that are entered twice flatter a backtest.

## Speed
With four features, an estimate takes about a millisecond from 1,000 cases, and a third of a second
and 100 MB from 100,000. A backtest takes a fifth of a second for 1,000 cases, and half a minute and
15 MB for 10,000. Twice the cases take four to six times as long. [bench/main.stet](bench/main.stet)
times both. A thousand guides add about a tenth to a backtest of 1,500 cases, or less.

A backtest's memory grows no faster than its history. Two kinds of 10,000 cases cost more than most.
- **They're all on one day.** Each trial then has twice the cases to go through, so it takes from half
  a minute to two minutes.
- **A feature has nearly a hundred categories, of about the same size.** The pairs for every change
  are kept, which takes about 75 MB for each such feature whose cases pair off easily.

If all four features are measurements with narrow tolerances, an estimate takes a quarter of a second
from 30,000 cases, and a second from 100,000. Twice the cases take two to three times as long.

Some kinds of large history make an estimate slower, though none of these takes over 150 MB. In the
first two, the time grows with nearly the square of the number of cases.
- **Many cases are alike in every feature.** They can't pair with each other, so each is tried
  against all the rest. If 30,000 cases are all within the tolerance of each other in four numbers,
  an estimate takes 2 s, and 100,000 take 20 s.
- **There are many numbers, and their tolerances are wide.** No few of them tell the cases apart, and
  yet few cases are alike in all of them. With 40 numbers that each range over three tolerances, an
  estimate from 10,000 cases takes 10 s. If they range over 100, one from 60,000 takes 3 s.
- **There are thousands of categories.** The cases of the subject's are paired again for each of the
  others. If 9,000 of 100,000 cases have it, and there are 2,000 others, an estimate takes about 4 s.

## What's proved
These rules are proved of the values that a call gives you, and their printed text is only tested.
A case is "known" if it's dated on or before the estimate. Finding every pair is only tested, so
"learned rate" and "close" here go by the rates that the package did find.
- **The cases.** A history has exactly the cases and guides that it was given, and no id or feature's
  name twice. Each known case is in exactly one of `comparables`, `runners_up` and `set_aside`, and
  no later case is in any. Later cases and guides never change an estimate, or whether you get one.
- **The table.** A case's value plus its listed adjustments is exactly its adjusted value. Its total
  adjustment is the sum of their sizes, so they don't cancel. There's one line for each difference
  from the subject. A line's amount is what its listed rate or guide gives, to the nearest whole
  unit, and its difference is never wider than that rate's or guide's span. A line with no rate or
  guide is within the tolerance, and its amount is 0.
- **The guides.** A line only cites the guide in force: the latest of your guides for that feature
  and change that's dated on or before the estimate. A guide never prices a difference that a
  learned rate could. No line is left unpriced while a guide for it is in force.
- **The evidence.** A listed rate has at least `min_pairs` pairs, and no case is in two of them. Each
  pair is two known cases that differ in the thing being priced, by more than any tolerance that it
  has, and are alike in every other feature. The pairs run from the lowest rate to the highest, and
  the middle one gives the rate. If there are two in the middle, their gains and steps are added. A
  number's `span` is the highest number in those pairs, less the lowest.
- **The choice.** It declines exactly when fewer than `min_cases` known cases are close. Otherwise it
  uses as many close ones as `max_cases` allows. A known case is set aside exactly when it isn't
  close, and the reason given is true.
- **The order.** The common value, and each close case's ranking total and two gaps, are as
  [the method](#the-method) says. The cases used and then the runners-up are in its order, down to the
  id. An exact match is never passed over for a case that differs from the subject. If one of two
  close cases with the same facts is used, it's the newer, or the lower id, whatever their prices.
- **The figures.** The weights follow the formula above, and the unrounded figure is the weighted
  mean, to the nearest whole unit. The range runs from the lowest adjusted value of the cases used to
  the highest. The unrounded figure and the estimate are both inside it, and aren't negative.
- **The rounding.** Of the multiples of your step that are inside the range, the estimate is the
  nearest to the unrounded figure, and the higher of two that tie. If there are none, it's the
  unrounded figure itself. Rounding always moves it by less than a step. The step has no effect on
  whether there's an estimate, or on its lists of cases, their lines, the common value, the weights,
  the range or the unrounded figure.
- **The backtest.** Each case up to the backtest's date has one trial. Its result is what you'd get by
  estimating that case on its own date, from a history without it. Later cases and guides play no
  part.
- **No crashes.** Nothing in the package overflows or panics, unless it runs out of memory or you make
  one of the mistakes that are [listed at the end](#whats-checked-at-run-time). But if your own
  program says `must not panic`, Stet won't accept its calls to this package. Write
  `must only panic explicitly` there instead.

The claims are on `History`'s calls, on the types that they return, and in proved.stet.

## What's only tested
The proofs say that the pairs which were found are sound, and not that none was missed. These things
are compared with a separate plain version, on generated histories whose numbers go up to 10^18:
- that it finds every pair and rate that pairing oldest first gives
- which partner a case is paired with
- the order of the cases that are set aside, and which reason is given if there are several
- the count of cases that are left out by id
- the rates that a refusal lists as missing, their counts and their order
- that cases and guides with the same date are always put in the same order, however they're given.
  The proved rules about later cases and guides, and about trials, rely on that.
- that the step has no effect on what a refusal says

Examples test whether facts fit their features, which guides are refused, which `Invalid` is given, a
backtest's counts and misses, and all printed text. Accuracy is tested on a made-up market whose true
prices are known. [bench/shapes.stet](bench/shapes.stet) checks that shared dates, exact numbers,
and many or lopsided categories don't make it ten times as slow, in one market with two numbers and
two categories. [bench/backtests.stet](bench/backtests.stet) checks, in 18 shapes of history, that a
backtest of four times the cases takes no more than 30 times as long, or 10 KB for each case.
[bench/large.stet](bench/large.stet) runs three awkward ones of 10,000 cases.
[bench/growth.stet](bench/growth.stet) checks that eight times as many measured cases take no more
than 24 times as long, and [bench/guides.stet](bench/guides.stet) that a thousand guides don't
double a backtest's time.

## What's checked at run time
It's a panic in your own code to give a number that's outside its type's range, a `min_cases` that's
over `max_cases`, or 0 to `miss_within`.
