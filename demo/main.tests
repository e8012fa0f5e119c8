import system { FakeLog, FakeStdout }

test "the demonstration shows late trims only without inheritance" {
  var stdout = FakeStdout.new()
  code = with Console = edit stdout, Log = FakeLog.new() { main() }
  lines = stdout.out.utf8_lossy().lines().map(line => Text(line))
  expect code == 0
  expect lines.has("Worst delay                   6.80 s        1.10 s")
  expect lines.has("Later than 1.30 s         92 of 1440     0 of 1440")
  expect lines.count(line => line.starts_with("  ballast |     x")) == 2
}
