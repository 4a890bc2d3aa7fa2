// This file is only here for its proofs, which compare two calls. Users can't import it.
import time { Date }
import ./comparables { Estimate, Fact, History, Options }

// Two histories that agree up to a date give the same estimate on that date, whatever
// either holds after it. So a later case can't get in through a rate either.
pub proof fn later_cases_change_nothing(
  a: History,
  b: History,
  subject: [Fact],
  on: Date,
  options: Options,
) {
  require identical(a.features, b.features)
  require identical(
    a.cases.filter(case => case.date <= on),
    b.cases.filter(case => case.date <= on),
  )

  claim identical(attempt(a, subject, on, options), attempt(b, subject, on, options))
}

fn attempt(history: History, subject: [Fact], on: Date, options: Options) -> Estimate? {
  history.estimate(subject, on, options) catch _ { none }
}
