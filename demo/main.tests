import system { FakeLog, FakeStdout }

test "the demonstration shows late trims only without inheritance" {
  var stdout = FakeStdout.new()
  code = with Console = edit stdout, Log = FakeLog.new() { main() }
  lines = stdout.out.utf8_lossy().lines().map(line => Text(line))
  expect code == 0
  expect lines.has("Mean delay                    0.43 s        0.22 s")
  expect lines.has("Worst delay                   6.80 s        1.10 s")
  expect lines.has("Later than 1.30 s         92 of 1440     0 of 1440")
  expect lines.count(line => line.starts_with("  ballast |     x")) == 2

  // Each flight has its table, whose columns from `closed` on agree with the lines above.
  rows = lines
    .filter(line => line.starts_with("ballast "))
    .map(line => line.words().list()[8..].join(" "))
  expect rows == ["1440 92 0 1 4.30 68 33350", "1440 0 0 1 2.18 11 5350"]
}
