import system { FakeLog, FakeStdout }

fn printed_lines() -> List<Text> {
  var stdout = FakeStdout.new()
  code = with Console = edit stdout, Log = FakeLog.new() { main() }
  expect code == 0
  stdout.out.utf8_lossy().lines().map(line => Text(line))
}

test "the demonstration shows late trims only without inheritance" {
  lines = printed_lines()
  expect lines.has("Mean delay                    0.43 s        0.22 s")
  expect lines.has("Worst delay                   6.80 s        1.10 s")
  expect lines.has("Later than 1.30 s         92 of 1440     0 of 1440")
  expect lines.has("Worst drift in height          4.0 m         2.9 m")
  expect lines.count(line => line.starts_with("  ballast |     x")) == 2

  // Each flight has its table, whose columns from `closed` on agree with the lines above.
  rows = lines
    .filter(line => line.starts_with("ballast "))
    .map(line => line.words().list()[8..].join(" "))
  expect rows == ["1440 92 0 1 4.30 68 33350", "1440 0 0 1 2.18 11 5350"]
}

test "the picture of the worst delay shows the radio preempting the chart display" {
  expect printed_lines()[8..14] == [
    "The worst delay without inheritance, from tick 33345:",
    "  ballast |     xxxxxxxxxxxxxxxxxxxxxxxxxxxxxxxxxxxxxxxxxxxxxxxxxxxxxxxxxxxxxxxxxxx###     |",
    "  engines |                    #######                       #######                       |",
    "    radio |    ################-------#######################-------##############         |",
    "    chart |####-------------------------------------------------------------------#---     |",
    "  logbook |---------------------------------------------------------------------------#### |",
  ]
}

test "the picture with inheritance shows the logbook and the chart display inheriting in turn" {
  expect printed_lines()[15..21] == [
    "The worst delay with inheritance, from tick 5345:",
    "  ballast |     xxxxxxxxxx#              #                        #                        |",
    "  engines |#####-----------                       #######                       #######    |",
    "    radio |                                                                                |",
    "    chart |xxxxxxx^^^^^^^^-                   ####-------####                   -------xx##|",
    "  logbook |-----^^---------             #-###             ---####             ##-------^^--|",
  ]
}
