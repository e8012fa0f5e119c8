import system { FakeLog, FakeStdout }

test "the example prints what the README says" {
  var stdout = FakeStdout.new()
  code = with Console = edit stdout, Log = FakeLog.new() { main() }
  expect code == 0
  expect stdout.out.utf8_lossy() == "tick 10: 910 m\ntick 22: 920 m\ntick 34: 930 m\n"
}
