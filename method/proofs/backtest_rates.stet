// Says which cases a trial learns from, and proves that the catalog gives those.
part of backtest_rates

// Whether these are the other cases that were known on one's date, and come first in the history.
pub spec fn Learner.are_others(self, others: [Frozen<Case>], left_out: Int) -> Bool {
  0 <= left_out <= others.size < @past.cases.size
    and identical(others, known_without(@past.cases, @past.cases[left_out]))
    and identical(others, @past.cases[..left_out] + @past.cases[left_out + 1..others.size + 1])
}

proof fn filters_swap(past: [Frozen<Case>], difference: Difference, case: Frozen<Case>) {
  claim identical(
    known_without(past.filter(other => difference.concerns(other)), case),
    known_without(past, case).filter(other => difference.concerns(other)),
  )

  if not past.is_empty() { filters_swap(past[..past.size - 1], difference, case) }
}
