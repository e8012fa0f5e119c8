import punctual { Schedule }
import ./scripts { Script, cycle, each_period, follow, new_setup, script }

test "the table has every figure, in a row for each task" {
  var setup = new_setup()
  lock = setup.add_lock("lock")
  box = setup.add_mailbox("box", 0)
  holding = script([:lock(lock, :forever), :work(7), :unlock(lock), :receive(box, :after(9))])
  _ = setup.add_task("Höhe", 1, holding)
  control = Script {
    actions: [:lock(lock, :after(1)), :work(1), :close_job],
    repeated: [:lock(lock, :forever), :work(3), :unlock(lock), :close_job],
  }

  _ = setup.add_periodic_task("control", 2, control, Schedule {
    period: 5,
    first_release: 1,
    deadline: 4,
  })

  _ = setup.add_periodic_task("starved", 0, cycle([:sleep(99)]), each_period(7))

  var scheduler = setup.start()
  _ = scheduler.run(36, follow)
  expect scheduler.timing_table() == """
    task     running  ready  lock  mailbox  asleep  finished  longest lock wait  closed  late  overdue  best  mean  worst  worst's release
    Höhe           7      8     0        9       0        12                  0
    control       19      0     3        0      14         0                  2       7     1        0     2  3.14      5                6
    starved        0     14     0        0      22         0                  0       0     0        5     -     -      -                -
    Idle for 10 of 36 ticks

    """
}

test "a name can't break the table's rows" {
  var setup = new_setup()
  _ = setup.add_task(each("", "two\nlines"), 1, script([]))
  expect setup.start().timing_table().trim().lines().size == 3
}

test "a scheduler with no tasks has only idle ticks" {
  var scheduler = new_setup().start()
  _ = scheduler.run(1000, follow)
  expect scheduler.timing_table().lines()[1] == "Idle for 1000 of 1000 ticks"
}
