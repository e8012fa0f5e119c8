import system { FakeLog, FakeStdout }

test "the example prints what the README says" {
  var stdout = FakeStdout.new()
  code = with Console = edit stdout, Log = FakeLog.new() { main() }
  expect code == 0
  expect stdout.out.utf8_lossy().lines() == [
    "Without inheritance:",
    "  ballast: 10 of 50 jobs late, 0 overdue, worst response 19 ticks",
    "  radio: 0 of 20 jobs late, 0 overdue, worst response 14 ticks",
    "  chart: 0 of 10 jobs late, 0 overdue, worst response 18 ticks",
    "With inheritance:",
    "  ballast: 0 of 50 jobs late, 0 overdue, worst response 7 ticks",
    "  radio: 0 of 20 jobs late, 0 overdue, worst response 18 ticks",
    "  chart: 0 of 10 jobs late, 0 overdue, worst response 6 ticks",
  ]
}
