import system { FakeLog, FakeStdout }

test "the demo says which rates it lacks, and then prices the machine by its guides" {
  var stdout = FakeStdout.new()
  code = with Console = edit stdout, Log = FakeLog.new() { main() }
  printed = stdout.out.utf8_lossy()
  expect code == 0
  expect printed.contains("  needs a rate for cab: open to closed (2 cases)")
  expect printed.contains("Estimate: 10,046 (range 9,065 to 10,550)")

  // Two years at 4% of 9,000.
  expect printed.contains("day: 19814 to 20544    +720  guide: +4.00% per 365 (Index, 2026-01-01)")
}
