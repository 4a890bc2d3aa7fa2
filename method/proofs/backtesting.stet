// Says what a trial's outcome has to be, and proves which cases it comes from.
part of backtesting

// Whether a trial's outcome is what these cases give, at rates that are learned afresh from them,
// and with the guides that were in force on its date.
pub spec fn comes_from(
  trial: Trial,
  features: [Feature],
  known: [Frozen<Case>],
  guides: [Frozen<Guide>],
  options: Options,
) -> Bool {
  opaque

  subject = trial.case.facts
  if not all_fit(features, known) or not cases.fits(features, subject) { return false }
  if rates.learn(features, known, subject, options.min_pairs) returns learned {
    if InForce.of(guides.filter(guide => guide.date <= trial.case.date)) returns in_force {
      outcome(features, known, learned, in_force, subject, options) returns _
        and trial.outcome == outcome(features, known, learned, in_force, subject, options)
    }
  }
}

pub proof fn known_without_ignores_later(past: [Frozen<Case>], case: Frozen<Case>, on: Date) {
  require case.date <= on
  claim identical(
    known_without(past.filter(each => each.date <= on), case),
    known_without(past, case),
  )
}

proof fn others_are_known(past: [Frozen<Case>], at: Int, end: Int) {
  require 0 <= at < end <= past.size, past.all_distinct(case => case.id)
  require every place, case in past { (place < end) == (case.date <= past[at].date) }
  claim identical(known_without(past, past[at]), past[..at] + past[at + 1..end])

  case = past[at]
  filter_all(past[..at], other => other.id != case.id and other.date <= case.date)
  filter_all(past[at + 1..end], other => other.id != case.id and other.date <= case.date)
}
