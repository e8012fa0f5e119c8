import punctual { Jobs, Misuse, Outcome, Schedule }
import ./scripts { Script, cycle, each_period, follow, new_setup, script, timeline }

test "a periodic task sleeps until each release, and each turn tells it when that was" {
  var setup = new_setup(), turns = List<(Int, Outcome<Text>, Int?)>()
  schedule = Schedule { period: 10, first_release: 3, deadline: 10 }
  task = setup.add_periodic_task("p", 1, cycle([:work(2), :close_job]), schedule)
  _ = setup.add_task("plain", 1, script([]))
  var scheduler = setup.start()
  expect scheduler.status(task) == :sleeping
  progress = scheduler.run(22, (edit state, take turn) => {
    turns.push((turn.now, turn.outcome, turn.release))
    follow(edit state, turn)
  })

  expect progress == :ongoing and scheduler.status(task) == :sleeping
  expect turns
    == [(0, :started, none), (3, :started, 3), (5, :done, 3), (13, :done, 13), (15, :done, 13)]
}

test "first sleeps begin before any turn, in the order added" {
  var setup = new_setup()
  _ = setup.add_task("s", 1, script([:sleep(2), :work(1)]))
  for (name, first_release) in [("a", 2), ("z", 0), ("b", 2)] {
    schedule = Schedule { period: 9, first_release, deadline: 9 }
    _ = setup.add_periodic_task(name, 1, cycle([:work(1), :close_job]), schedule)
  }

  _ = setup.add_task("y", 1, script([:work(1)]))
  var scheduler = setup.start()
  expect timeline(edit scheduler, 6) == "zyabs."
}

test "a task that's behind goes straight on, and doesn't give way" {
  (first_work, expected) = each((3, "ppppe.p"), (4, "pppppep"))
  var setup = new_setup()
  slow_start = Script { actions: [:work(first_work), :close_job], repeated: [:work(1), :close_job] }
  _ = setup.add_periodic_task("p", 1, slow_start, each_period(3))
  _ = setup.add_task("e", 1, script([:work(1)]))
  var scheduler = setup.start()
  expect timeline(edit scheduler, 7) == expected
}

test "a release ends no other sleep or wait" {
  var setup = new_setup()
  box = setup.add_mailbox("box", 1)
  actions = script([:sleep(7), :receive(box, :after(7))])
  task = setup.add_periodic_task("p", 1, actions, each_period(2))
  var scheduler = setup.start()
  expect scheduler.run(20, follow) == :finished
  expect scheduler.state(task).told == [(7, :done), (14, :timed_out)]
}

test "a release at the clock's last tick comes, and one past it doesn't" {
  last = Int.max_value()
  var setup = new_setup()
  tasks = [0, 1, last].map(first_release => {
    schedule = Schedule { period: last, first_release, deadline: last }
    setup.add_periodic_task("p", 1, cycle([:close_job]), schedule)
  })

  var scheduler = setup.start()
  expect scheduler.run(last, follow) == :ongoing
  expect tasks.map(task => scheduler.state(task).told.size) == [1, 0, 0]
  expect tasks.all(task => scheduler.status(task) == :sleeping)
}

test "a task that isn't periodic can't close a job, whatever it owns" {
  var setup = new_setup()
  lock = setup.add_lock("lock")
  task = setup.add_task("a", 1, script([each(:give_way, :lock(lock, :forever)), :close_job]))
  var scheduler = setup.start()
  expect scheduler.run(5, follow) fails Misuse.closed_without_period(task)
  expect scheduler.jobs(task) is none
  expect "{Misuse.closed_without_period(task)}" == "task 0 tried to close a job, but isn't periodic"
}

test "a task can't close a job while it owns a lock" {
  var setup = new_setup()
  lock = setup.add_lock("lock")
  actions = cycle([:lock(lock, :forever), :work(3), :close_job, :unlock(lock), :close_job])
  task = setup.add_periodic_task("p", 1, actions, each_period(10))
  var scheduler = setup.start()
  expect scheduler.run(9, follow) fails Misuse.closed_while_owning(task, lock)
  expect scheduler.jobs(task) == Jobs {}
  expect scheduler.run(9, follow) == :ongoing and scheduler.state(task).told[2] == (3, :failed)
  expect scheduler.jobs(task) is some(jobs) and jobs.closed == 1 and jobs.responses?.worst == 3
  expect "{Misuse.closed_while_owning(task, lock)}"
    == "task 0 tried to close a job while it owned lock 0"
}
