import system { FakeLog, FakeStdout }

test "the example prints what the README says" {
  var stdout = FakeStdout.new()
  code = with Console = edit stdout, Log = FakeLog.new() { main() }
  expect code == 0
  expect stdout.out.utf8_lossy().lines()
    == ["radio: 0 of 5 jobs late, 5 overdue", "ballast: 5 of 10 jobs late, 0 overdue"]
}
