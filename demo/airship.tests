test "with inheritance, no trim is late, whatever the radio traffic" (seed: u32) {
  flight = fly(2000, seed, true)
  expect flight.trims.closed == 2000 / ballast_period and flight.trims.late == 0
  expect flight.trims.responses is some(delays) and delays.worst <= ballast_deadline
}

test "without inheritance, the radio and the engines hold up ballast control" {
  flight = fly(6000, each(1..=5), false)
  expect flight.trims.responses is some(delays) and delays.worst > 2 * ballast_deadline
  expect flight.ticks.any(
    tick => tick[Int(Role.ballast)] == :blocked and tick[Int(Role.radio)] == :running
  )
}

test "the worst drift can go either way, though no trim is late with inheritance" {
  (seed, is_larger) = each((1, false), (4, true))
  inheriting = fly(36_000, seed, true)
  expect inheriting.trims.late == 0
  expect (inheriting.worst_drift > fly(36_000, seed, false).worst_drift) == is_larger
}

// These would move if a burst of telegrams or a gust came one tick sooner or later.
test "the hour's drift, late trims and idle ticks follow from its seed" {
  (seed, inheritance, drift, late, idle) = each(
    (1, false, "4.031670", 92, 9384),
    (1, true, "2.892859", 0, 9350),
    (4, false, "3.036972", 73, 9165),
    (4, true, "3.069056", 0, 9256),
  )

  flight = fly(36_000, seed, inheritance)
  expect flight.worst_drift.to_fixed(6) == drift
  expect flight.trims.closed == 1440 and flight.trims.late == late
  expect flight.timing_table.ends_with("Idle for {idle} of 36000 ticks\n")
}

test "the logbook inherits from ballast control, through the chart display" {
  expect fly(6000, 1, true).ticks.any(tick => {
    tick[Int(Role.ballast)] == :blocked
      and tick[Int(Role.chart)] == :blocked
      and tick[Int(Role.radio)] == :preempted
      and tick[Int(Role.logbook)] == :running_boosted
  })
}

fn Flight.ticks_spent(self, role: Role, activities: [Activity]) -> Int {
  @ticks.count(tick => activities.has(tick[Int(role)]))
}

test "the hour's records have each task running and ready for as long as it was" {
  (inheritance, expected) = each(
    (false, [(4627, 1624), (8072, 7549), (4144, 18388)]),
    (true, [(4627, 2079), (8120, 7627), (4168, 18286)]),
  )

  flight = fly(36_000, 1, inheritance)
  for index, role in [Role.radio, Role.chart, Role.logbook] {
    running = flight.ticks_spent(role, [:running, :running_boosted])
    expect (running, flight.ticks_spent(role, [:preempted])) == expected[index]
  }
}

// The scheduler counts the table's ticks itself, so they owe nothing to the flight's record.
fn Flight.expect_to_add_up(self) {
  for role in Role.all {
    row = @timing_table.lines()[1 + Int(role)].words().filter_map(cell => cell.to_int())
    [running, ready, locking, at_mailbox, asleep, ..] = row else panic("a row has every time")
    expect @ticks_spent(role, [:running, :running_boosted]) == running
    expect @ticks_spent(role, [:preempted]) == ready
    expect @ticks_spent(role, [:blocked]) == locking
    expect @ticks_spent(role, [:idle]) == at_mailbox + asleep
  }
}

test "any flight's record adds up to its timing table" (seed: u32, inheritance: Bool) {
  fly(2000, seed, inheritance).expect_to_add_up()
}

// Two wrong ticks could cancel out in one total, but not in the totals up to each tick.
test "a record adds up whichever tick the flight ends at" {
  seed = each(1..=3)
  inheritance = each(false, true)
  for tick_count in 0..500 { fly(tick_count, seed, inheritance).expect_to_add_up() }
}

// The table doesn't say at what priority a task ran.
test "a task is recorded as inheriting just while a more urgent one waits" (
  seed: u32,
  inheritance: Bool,
) {
  for tick in fly(2000, seed, inheritance).ticks {
    runner = tick.find_where(doing => doing is :running | :running_boosted) else continue
    expect (tick[runner] == :running_boosted) == (inheritance and tick[..runner].has(:blocked))
  }
}
