// Flies the same hour twice, with and without priority inheritance, and compares the two.
import punctual { Responses }
import ./airship { Activity, Flight, Role, ballast_deadline, ballast_period, ticks_per_second }

const flight_ticks = 3600 * ticks_per_second
const seed = 1
const chart_width = 80

table symbol(activity: Activity) -> Str {
  :running         => "#"
  :running_boosted => "^"
  :preempted       => "-"
  :blocked         => "x"
  :idle            => " "
}

fn seconds(ticks: F64) -> Text { "{(ticks / F64(ticks_per_second)).to_fixed(2)} s" }

fn delays(flight: Flight) -> Responses {
  flight.trims.responses else panic("a flight has some trims")
}

fn print_row(title: Str, flights: [Flight], cell: fn(Flight) -> Text) {
  Console.print(title.pad_end(22) + flights.map(flight => cell(flight).pad_start(14)).join(""))
}

fn print_worst_delay(title: Str, flight: Flight) {
  start = max(delays(flight).worst_release - 5, 0)
  Console.print("\nThe worst delay {title}, from tick {start}:")
  for role in Role.all {
    row = flight.ticks[start..].first_items(chart_width).map(tick => symbol(tick[Int(role)]))
    Console.print("{role.title.pad_start(9)} |{row.join("")}|")
  }
}

fn main() {
  without = airship.fly(flight_ticks, seed, false)
  inheriting = airship.fly(flight_ticks, seed, true)
  flights = [without, inheriting]

  Console.print(
    "An hour aloft. Ballast is due to be trimmed every {seconds(F64(ballast_period))}.\n"
  )
  Console.print("Priority inheritance".pad_end(22) + "off".pad_start(14) + "on".pad_start(14))
  print_row("Mean delay", flights, flight => seconds(delays(flight).mean))
  print_row("Worst delay", flights, flight => seconds(F64(delays(flight).worst)))
  print_row("Later than {seconds(F64(ballast_deadline))}", flights, flight => {
    "{flight.trims.late} of {flight.trims.closed}"
  })

  print_row("Worst drift in height", flights, flight => "{flight.worst_drift.to_fixed(1)} m")

  print_worst_delay("without inheritance", without)
  print_worst_delay("with inheritance", inheriting)
  Console.print(
    "\n  # running   ^ running at an inherited priority   - ready   x waiting for a lock"
  )

  Console.print("\nWhere the ticks went without inheritance:\n{without.timing_table.trim_end()}")
  Console.print("\nWhere the ticks went with inheritance:\n{inheriting.timing_table.trim_end()}")
}
