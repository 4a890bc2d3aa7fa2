// Explains a refusal, and says which rates it lacked, so that the caller knows what to look up.
import ./adjusting { Adjuster }
import ./cases { Case, all_fit }
import ./differences { Change }
import ./estimating { SetAside, TooFewClose }
import ./rates { Count }
import ./report

// There were too few close cases. `set_aside` says what was wrong with each of the others, and
// `missing` lists the rates that they lacked, with the one that most cases need first.
pub data Declined {
  close: Size,
  needed: Count,
  set_aside: List<SetAside>,
  missing: List<MissingRate> = [],
}

Declined is Shown {
  fn text(self) -> Text { report.describe_refusal(self) }
}

// A number, or a change to the subject's category, and how many known cases have a difference there
// that has no price, and is outside the tolerance or wider than a guide's span.
pub data MissingRate { feature: Text, change: Change, case_count: Int }

MissingRate is Shown {
  fn text(self) -> Text { report.describe_missing(self) }
}

pub fn refusal(take why: TooFewClose, adjuster: Adjuster, past: [Frozen<Case>]) -> Declined {
  proved require all_fit(adjuster.features, past)

  TooFewClose { close, needed, set_aside } = take why
  Declined { close, needed, set_aside, missing: missing_rates(adjuster, past) }
}

// The largest count comes first. Ties go by the features' order, and then by the case's category.
fn missing_rates(adjuster: Adjuster, past: [Frozen<Case>]) -> List<MissingRate> {
  proved require all_fit(adjuster.features, past)

  var missing = List<MissingRate>()
  for at, feature in adjuster.features {
    wanted = adjuster.subject[at]

    // These are by the case's category. A number has just one count, under no name.
    var counts = Map<Text, Int>()
    for case in past {
      if adjuster.prices.lacks_rate(feature, case.facts[at], wanted, case.known_value) {
        counts.increment(if case.facts[at] is :category(name) { name } else { "" })
      }
    }

    for count in counts.entry_list().sorted_by(entry => entry.key[..]) {
      change: Change = if wanted is :category(to) { :between(count.key, to) } else { :one_more }

      missing.push(MissingRate { feature: feature.name, change, case_count: count.value })
    }
  }

  // The sort is stable, so ties stay in the order above.
  missing.sort_with((a, b) => a.case_count > b.case_count)
  missing
}
