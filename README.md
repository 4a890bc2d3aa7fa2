# comparables
This package estimates a value, such as a used machine's price or a job's hours, from a few similar
past cases. It's for people who have to defend an estimate case by case. It learns what each
difference is worth from pairs of cases that differ in little else, and adjusts the closest cases to
your subject. You get an estimate, a range and a table of every adjustment. If too few cases are
close, it declines, and says which rates it lacked.

Start with [getting an estimate](#getting-an-estimate), and then see [what's proved](#whats-proved)
and [what's only tested](#whats-only-tested). The [calls and options](#calls-and-options), the
[method](#the-method), the [limits](#limits) and the [costs](#costs) are at the end.

## Getting an estimate
Add the package to your program with `stet add PATH/TO/THIS/FOLDER local/comparables`. Then name the
features that matter, give each past case a fact for each of them, and ask about your subject.

```stet
import local/comparables { Case, Declined, Feature, History }
import time { Date }

fn sale(id: Str, day: Int, price: Int, hours: Int, cab: Str) -> Case {
  date = Date { year: 2026, month: 3, day }
  Case { id, date, known_value: price, facts: [:number(hours), :category(cab)] }
}

fn main() {
  features = [Feature.number("hours", tolerance: 100), Feature.category("cab")]
  history = History.new(features, [
    sale("A", 2, 9100, 500, "open"),
    sale("B", 5, 10_000, 540, "closed"),
    sale("C", 9, 8000, 1000, "open"),
    sale("D", 12, 9050, 980, "closed"),
    sale("E", 16, 6900, 1500, "open"),
    sale("F", 19, 8100, 1450, "closed"),
    sale("G", 23, 6000, 2000, "open"),
  ])

  today = Date { year: 2026, month: 4, day: 1 }
  found = history.estimate([:number(1200), :category("closed")], today) catch Declined(why) {
    Console.print("No estimate: {why}")
    return
  }

  Console.print("{found}")
}
```
```text
Estimate: 8,602 (range 8,575 to 8,640)

D, 2026-03-12           9,050
  hours: 980 to 1200     -475  -950 per 440, from 3 pairs
  adjusted value        8,575  total adjustment 475, weight 47

F, 2026-03-19           8,100
  hours: 1450 to 1200    +540  -950 per 440, from 3 pairs
  adjusted value        8,640  total adjustment 540, weight 44

B, 2026-03-05          10,000
  hours: 540 to 1200   -1,425  -950 per 440, from 3 pairs
  adjusted value        8,575  total adjustment 1,425, weight 23

C, 2026-03-09           8,000
  hours: 1000 to 1200    -432  -950 per 440, from 3 pairs
  cab: open to closed  +1,050  from 3 pairs
  adjusted value        8,618  total adjustment 1,482, weight 23

E, 2026-03-16           6,900
  hours: 1500 to 1200    +648  -950 per 440, from 3 pairs
  cab: open to closed  +1,050  from 3 pairs
  adjusted value        8,598  total adjustment 1,698, weight 20
```
Each block is a past sale, closest first, with a line for each way in which it differs from the
subject. The estimate is the weighted mean of the adjusted values, and the range runs from the
lowest of them to the highest.

**The range isn't a confidence interval.** To see how large the misses are, print
`history.backtest(today)`, which estimates each of your past cases from the others.
[demo/main.stet](demo/main.stet) does that for sales that it reads from CSV, and its range holds the
real price 19 times in 30.

### When there are too few cases
A short history has too few pairs to learn from. If the program above has only sales A, B and C,
it prints this refusal:
```text
No estimate: too few close cases: 0 of the 3 needed (0 too far, 3 with a difference that has no rate)
  needs a rate for hours (3 cases)
  needs a rate for cab: open to closed (2 cases)
```
Look those rates up in a price guide. Then import `Guide` too, and give them to the history after
its list of `past` sales, each with its source and date. The table cites a guide on every line that
it prices.
```stet
edition = Date { year: 2026, month: 1, day: 1 }
history = History.new(features, past, [
  Guide.number("hours", :units(-500), per: 1000, span: 2000, source: "Blue Book", date: edition),
  Guide.category("cab", :basis_points(800), "open", "closed", source: "Dealer", date: edition),
])
```
A gain is given in whole units, or in basis points, which are hundredths of a percent of the past
case's own value. A category's way back has the opposite sign. You can give several editions of a
guide, and only the latest that's dated on or before the estimate is in force. So a guide that's
dated today does nothing for a backtest's earlier trials.

### When prices drift
The date itself isn't adjusted for. If prices drift, add a number feature for the day, whose fact is
`:number(date.day_number())`. Give it a very wide tolerance, so that it never stops two cases from
pairing, and a guide such as this one for 4% a year:
```stet
Feature.number("day", tolerance: 36_500)
Guide.number("day", :basis_points(400), per: 365, span: 36_500, source: "Index", date: edition)
```
A case that's older than the span is set aside, and the drift isn't compounded.
[demo/guides.stet](demo/guides.stet) is a whole program that does this. With many cases, you can
have the drift learned instead, with a tolerance such as 90.

### Quoting a round figure
Import `Options`, and pass `Options { rounding_step: 100 }` after the date. The estimate is then a
multiple of 100, and its text says what it was rounded from. An estimate never leaves its range. If
the nearest multiple is outside it, you get the nearest one inside, and if there's none, it isn't
rounded. The text says when either happens. Give a backtest the same options, and its misses are
those of the figures that you'd have quoted.

## What's proved
These rules are proved of the values that a call gives you. A case is "known" if it's dated on or
before the estimate. Finding every pair is only tested, so "learned rate" and "close" here go by the
rates that the package did find.
- **The cases.** A history has exactly the cases and guides that it was given, and no id or
  feature's name twice. Each known case is in exactly one of `comparables`, `runners_up` and
  `set_aside`, and no later case is in any. Later cases and guides never change an estimate, or
  whether you get one.
- **The table.** A case's value plus its listed adjustments is exactly its adjusted value. Its total
  adjustment is the sum of their sizes, so they don't cancel. There's one line for each difference
  from the subject. A line's amount is what its listed rate or guide gives, to the nearest whole
  unit, and its difference is never wider than that rate's or guide's span. A line with no rate or
  guide is within the tolerance, and its amount is 0.
- **The guides.** A line only cites the guide in force: the latest of your guides for that feature
  and change that's dated on or before the estimate. A guide never prices a difference that a
  learned rate could. No line is left unpriced while a guide for it is in force.
- **The evidence.** A listed rate has at least `min_pairs` pairs, and no case is in two of them.
  Each pair is two known cases that differ in the thing being priced, by more than any tolerance
  that it has, and are alike in every other feature. The pairs run from the lowest rate to the
  highest, and the middle one gives the rate. If there are two in the middle, their gains and steps
  are added. A number's `span` is the highest number in those pairs, less the lowest.
- **The choice.** It declines exactly when fewer than `min_cases` known cases are close. Otherwise
  it uses as many close ones as `max_cases` allows. A known case is set aside exactly when it isn't
  close, and the reason given is true.
- **The order.** The common value, and each close case's ranking total and two gaps, are as
  [the method](#the-method) says. The cases used and then the runners-up are in its order, down to
  the id. An exact match is never passed over for a case that differs from the subject. If one of
  two close cases with the same facts is used, it's the newer, or the lower id, whatever their
  prices.
- **The figures.** The weights follow the method's formula, and the unrounded figure is the weighted
  mean, to the nearest whole unit. The range runs from the lowest adjusted value of the cases used
  to the highest. The unrounded figure and the estimate are both inside it, and aren't negative.
- **The rounding.** Of the multiples of your step that are inside the range, the estimate is the
  nearest to the unrounded figure, and the higher of two that tie. If there are none, it's the
  unrounded figure itself. Rounding always moves it by less than a step. The step has no effect on
  whether there's an estimate, or on its lists of cases, their lines, the common value, the weights,
  the range or the unrounded figure.
- **The backtest.** Each case up to the backtest's date has one trial. Its result is what you'd get
  by estimating that case on its own date, from a history without it. Later cases and guides play no
  part.
- **No crashes.** Nothing in the package overflows or panics, unless it runs out of memory or you
  make one of three mistakes, which are checked as it runs. They are a number outside its type's
  range, a `min_cases` over `max_cases`, and 0 for `miss_within`. If your own program says
  `must not panic`, Stet won't accept its calls to this package, so write
  `must only panic explicitly` there instead.

The claims are on `History`'s calls, on the types that they return, and in proved.stet.

## What's only tested
The proofs say that the pairs which were found are sound, and not that none was missed. Tests
compare the package with a separate plain version, on generated histories whose numbers go up to
10^18. They check these things, which aren't proved:
- It finds every pair and rate that pairing oldest first gives, and each case gets the right
  partner.
- The cases that are set aside are in the right order, with the right reason if there are several.
- The count of cases that are left out by id is right.
- A refusal lists the right missing rates, with their counts and in order, whatever the rounding
  step.
- Cases and guides with the same date are always put in the same order, however they're given. The
  proved rules about later cases and guides, and about trials, rely on that.

Examples test all printed text, whether facts fit their features, which guides are refused, which
`Invalid` is given, and a backtest's counts and misses. Accuracy is tested on a made-up market whose
true prices are known. The programs in [bench/](bench) test time and memory on awkward histories.

## Calls and options
| Call | What it does |
|-|-|
| `Feature.number(name, tolerance)` | It makes a feature that's priced by the unit. Numbers within the tolerance, which is 0 by default, count as alike when pairs are matched. |
| `Feature.category(name)` | It makes a feature such as a make. Each change from one category to another has its own rate. |
| `Guide.number(feature, gain, per, span, source, date)` | It makes a guide that gives this gain for `per` more of a number, in differences up to `span`. |
| `Guide.category(feature, gain, from, to, source, date)` | It makes a guide that gives this gain for a change of category. No change goes by way of a third. |
| `History.new(features, cases, guides)` | It checks and keeps the cases, and the guides, which can be left out. Each case has a fact for every feature, in the features' order. It fails with `Invalid` if they don't fit, or if an id or a feature's name is repeated. `:guide(index, flaw)` names a guide that has an unknown feature, the wrong kind, an empty source or the same category twice, or that prices the same thing as another on the same date. |
| `history.estimate(facts, date, options)` | It returns an `Estimate`, with `value`, `unrounded`, `rounding_step`, `low`, `high`, `common_value`, `comparables`, `weights`, and the cases that weren't used, as `runners_up` and `set_aside`. It fails with `Declined`, or with `Invalid` if the facts don't fit. A refusal's `missing` lists each rate that it lacked, with its `case_count`, largest first, and its text shows the first five. |
| `history.backtest(date, options)` | It leaves out each case up to that date in turn, and estimates it from the others, as of its own date. The result has `trials`, `estimated()`, `in_range()` and `miss_within(percent)` for 1 to 100, and prints as a summary. |

The options can be left out. Pass, say, `Options { min_pairs: 2 }` to change one.

| Option | Default | Meaning |
|-|-|-|
| `min_cases` | 3 | With fewer close cases, it declines. It can't be more than `max_cases`. |
| `max_cases` | 5 | No more than this many are used. |
| `max_adjustment_percent` | 25 | A case is close if its total adjustment is at most this much of its value. It's at most 100. |
| `min_pairs` | 3 | With fewer pairs, no rate is learned for a difference. |
| `rounding_step` | 1 | The estimate is rounded to a multiple of this. It's a `RoundingStep`, from 1 to 10^15, and 1 rounds nothing. |

Values are whole units from 0 to 10^18, and numbers are whole and within ±10^18, so use cents or
tenths where you need them. `Value.of(n)` and `Number.of(n)` check a number that comes from outside.
A guide's units are a `Number`, its `BasisPoints` are within ±10,000, and its `per` and `span` are
`GuideSteps`, from 1 to 10^15.

## The method
1. **Pair.** Two cases make a pair for a feature if they differ in it by more than its tolerance,
   and are alike in every other. No case is in two pairs for one rate. Cases are paired oldest
   first, and a pair is never undone, so there may be fewer pairs than you could make by hand.
2. **Learn.** The rate is the middle pair's. A number's rate has a `span`, which is the highest
   number in its `pairs`, less the lowest.
3. **Adjust.** Each difference from the subject is priced by its learned `rate`, and rounded to a
   whole unit. If there's no such rate, or the difference is wider than its span, the `guide` in
   force prices all of it. An older edition is never tried. A case is set aside for one of three
   reasons:
   - It's `:beyond_span` if a feature has a rate or a guide, but neither is wide enough for its
     difference. That holds within the tolerance too.
   - It's `:no_rate` if a feature has no rate or guide at all, and differs by more than its
     tolerance.
   - It's `:too_far` if it needs more adjustment than the options allow.
4. **Choose.** The close cases with the least `ranking_total` are taken. That's the total
   adjustment, in which +500 and -500 make 1,000, but with each percentage worked out on the
   estimate's `common_value`, so that cheap cases don't look closer. That value is the middle one of
   the close cases' own, or the lower of two in the middle. A total over 10^18 counts as 10^18. Ties
   go, in turn, to:
   - the least `unpriced_gap`. Each difference that's within the tolerance and has no price is
     rounded up to a whole percent of its tolerance, and they're added.
   - the least `zero_gap`. Each priced difference that adds 0 to the ranking total is rounded up to
     a whole percent of its rate's or guide's span, or is 100 for a category, and they're added.
   - the newer case, and then the lower id. If runners-up tie with the last case used in all but
     their ids, `left_out_by_id()` counts them, and the text has a line such as
     `Left out by id: 35 cases as close as the last one used`. Raise `max_cases` to use them too.

   Runners-up are in the same order. These figures decide only the order, not the lines or weights.
5. **Weigh.** A case's weight is 100 × h / (h + its total adjustment), rounded up, where h is a
   twentieth of the chosen cases' mean value. The unrounded figure is their weighted mean, to the
   nearest whole unit.
6. **Round.** The estimate is the nearest multiple of the step that's inside the range, with halves
   going up, or the unrounded figure if there's none. The table and the range aren't rounded.

## Limits
- It's meant for estimates from up to 100,000 cases, and backtests of up to 10,000.
- Closeness is judged only by the size of the adjustments. A difference that's priced at 0, or
  that's within the tolerance and has no price, only breaks ties, and doesn't lower a case's weight.
- A rate is a straight line. It prices any difference up to its span, even between numbers that are
  outside its pairs' own.
- A percentage's way back doesn't undo the way there. With +25.00%, 10,000 goes to 12,500, and
  12,500 comes back to 9,375.
- A history that's in order of a feature can learn a poor rate, since only neighbors get paired.
- Drift in prices can be learned as the rate of a feature that's commoner in newer sales, since a
  guide's drift isn't taken out of the pairs.
- Mistyped numbers and prices are believed, and sales that are entered twice flatter a backtest.
- A trial is an estimate on its case's own date, so a backtest declines the earliest cases.

## Costs
With four features, an estimate takes about a millisecond from 1,000 cases, and a third of a second
and 100 MB from 100,000. A backtest takes a fifth of a second for 1,000 cases, and half a minute and
15 MB for 10,000. Twice the cases take it four to six times as long, and its memory grows no faster
than its history. A thousand guides add about a tenth to a backtest of 1,500 cases.
[bench/main.stet](bench/main.stet) times both on your machine.

Some kinds of history cost more, though none of these estimates takes over 150 MB.

| The history | What it costs |
|-|-|
| All the cases are on one day. | A backtest of 10,000 takes from half a minute to two minutes. |
| A feature has nearly a hundred categories of about the same size. | A backtest of 10,000 takes about 75 MB for each such feature whose cases pair off easily. |
| All four features are numbers with narrow tolerances. | An estimate takes a quarter of a second from 30,000 cases, and a second from 100,000. |
| Many cases are alike in every feature, so they can't pair. | With four numbers, an estimate takes 2 s from 30,000 such cases, and 20 s from 100,000. |
| There are many numbers, and their tolerances are wide. | With 40 numbers that each range over three tolerances, an estimate takes 10 s from 10,000 cases, and twice the cases take nearly four times as long. If they range over 100, it takes 3 s from 60,000. |
| There are thousands of categories. | If 9,000 of 100,000 cases have the subject's, and there are 2,000 others, an estimate takes about 4 s. |
