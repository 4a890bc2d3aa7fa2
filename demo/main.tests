import system { FakeLog, FakeStdout }

test "the demo prices one machine, declines the other, and tests the method" {
  var stdout = FakeStdout.new()
  code = with Console = edit stdout, Log = FakeLog.new() { main() }
  printed = stdout.out.utf8_lossy()
  expect code == 0
  expect printed.contains("Estimate: 25,500 (range 24,582 to 25,871)")
  expect printed.contains("Rounded from 25,513 to the nearest 100")
  expect printed.contains("year: 2020 to 2021")
  expect printed.contains("No estimate: too few close cases: 0 of the 3 needed")
  expect printed.contains("Left out 40 cases in turn: 30 estimated, 10 declined.")
}
