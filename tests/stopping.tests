// A task that's stopped from outside: its work, then its jobs, its locks and its messages.
import punctual { Action, Jobs, Responses, Schedule, StopRefused, Times }
import ./scripts { cycle, each_period, follow, new_setup, one_job, script, timeline }

test "a task that's stopped in the middle of its work gives up the processor at once" {
  var setup = new_setup()
  a = setup.add_task("a", 2, script([:work(10)]))
  b = setup.add_task("b", 1, script([:work(5)]))
  var scheduler = setup.start()
  _ = scheduler.run(4, follow)
  scheduler.stop(a)
  expect scheduler.running() == b and scheduler.status(a) == :finished
  expect scheduler.run(20, follow) == :finished and scheduler.idle_ticks() == 11
  expect scheduler.times(a) == Times { running: 4, finished: 16 }
  expect scheduler.times(b) == Times { running: 5, ready: 4, finished: 11 }
  expect scheduler.state(a) == script([:work(10)])
}

test "a task can be stopped before its first turn or in its sleep, and again to no effect" {
  var setup = new_setup(), resumed = List<Int>()
  first = setup.add_task("first", 1, script([:work(1)]))
  sleeper = setup.add_task("sleeper", 1, script([:sleep(100)]))
  var scheduler = setup.start()
  scheduler.stop(first)
  _ = scheduler.run(30, (edit state, take turn) => {
    resumed.push(turn.task.index)
    follow(edit state, turn)
  })

  scheduler.stop(sleeper)
  expect resumed == [1]
  expect scheduler.run(200, (edit _, take _) => panic("a stopped task had a turn")) == :finished
  expect scheduler.times(first) == Times { finished: 200 }
  expect scheduler.times(sleeper) == Times { sleeping: 30, finished: 170 }
  before = scheduler.timing_table()
  scheduler.stop(sleeper)
  expect scheduler.timing_table() == before and scheduler.run(200, follow) == :finished
}

test "a stopped task's jobs go on falling overdue" {
  var setup = new_setup()
  task = setup.add_periodic_task("task", 1, cycle([:work(3), :close_job]), each_period(10))
  var scheduler = setup.start()
  _ = scheduler.run(21, follow)
  scheduler.stop(task)
  responses = Responses { best: 3, worst: 3, mean: 3.0, worst_release: 0 }
  for (until, overdue) in [(30, 0), (31, 1), (55, 3)] {
    expect scheduler.run(until, follow) == :finished
    expect scheduler.jobs(task) == Jobs { closed: 2, overdue, responses }
  }

  expect scheduler.times(task) == Times { running: 7, sleeping: 14, finished: 34 }
}

test "a task that's stopped just before it would finish goes on falling behind" {
  var setup = new_setup()
  task = setup.add_periodic_task("task", 1, script([:work(100)]), each_period(10))
  var scheduler = setup.start()
  _ = scheduler.run(99, follow)
  scheduler.stop(task)
  expect scheduler.run(1000, follow) == :finished and scheduler.jobs(task) == Jobs { overdue: 99 }
}

test "a task that's stopped before its first release falls behind, up to the clock's last tick" {
  last = Int.max_value()
  var setup = new_setup()
  box = setup.add_mailbox("box", 0)
  schedule = Schedule { period: 1, first_release: 5, deadline: 1 }
  task = setup.add_periodic_task("task", 1, cycle([:close_job]), schedule)
  _ = setup.add_task("hung", 1, script([:receive(box, :forever)]))
  var scheduler = setup.start()
  scheduler.stop(task)
  expect scheduler.run(0, follow) == :stuck and scheduler.run(last, follow) == :stuck
  expect scheduler.jobs(task) == Jobs { overdue: last - 6 }
  expect scheduler.times(task) == Times { finished: last }
}

test "stopping a periodic task that has finished makes no more jobs overdue, and no fewer" {
  (work, stopped_at, until, figures, columns) = each(
    (3, 5, 55, one_job(3, false), "1 0 0"),
    (100, 500, 1000, one_job(100, true, overdue: 8), "1 1 8"),
  )

  var setup = new_setup()
  task = setup.add_periodic_task("task", 1, script([:work(work)]), each_period(10))
  var scheduler = setup.start()
  _ = scheduler.run(stopped_at, follow)
  scheduler.stop(task)
  expect scheduler.run(until, follow) == :finished and scheduler.jobs(task) == figures

  // These are the columns for closed, late and overdue jobs.
  expect scheduler.timing_table().lines()[1].words().list()[8..11].join(" ") == columns
}

test "a lock's owner can't be stopped, but its waiter can" {
  var setup = new_setup()
  lock = setup.add_lock("lock")
  a = setup.add_task("a", 2, script([:lock(lock, :forever), :sleep(10), :unlock(lock)]))
  b = setup.add_task("b", 1, script([:lock(lock, :forever)]))
  var scheduler = setup.start()
  _ = scheduler.run(4, follow)
  expect scheduler.stop(a) fails StopRefused.owns_lock(a, lock)
  scheduler.stop(b)
  expect scheduler.run(12, follow) == :finished and scheduler.owner(lock) is none
  expect scheduler.times(b) == Times { locking: 4, finished: 8, longest_lock_wait: 4 }
  expect "{StopRefused.owns_lock(a, lock)}" == "task 0 can't be stopped while it owns lock 0"
}

test "a refusal names the lock that has a waiter, or without inheritance the oldest" {
  inheritance = each(true, false)
  var setup = new_setup()
  x = setup.add_lock("x")
  y = setup.add_lock("y")
  a = setup.add_task("a", 5, script([:lock(y, :forever), :lock(x, :forever), :sleep(9)]))
  _ = setup.add_task("b", 1, script([:lock(x, :forever)]))
  var scheduler = setup.start(inheritance)
  _ = scheduler.run(1, follow)
  named = if inheritance { x } else { y }
  expect scheduler.stop(a) fails StopRefused.owns_lock(a, named)
}

test "a task that was handed a lock is refused before it has run" {
  var setup = new_setup()
  lock = setup.add_lock("lock")
  _ = setup.add_task("a", 2, script([:lock(lock, :forever), :sleep(1), :unlock(lock), :work(9)]))
  heir = setup.add_task("heir", 1, script([:lock(lock, :forever), :unlock(lock)]))
  var scheduler = setup.start()
  _ = scheduler.run(2, follow)
  expect scheduler.state(heir).told.is_empty()
  expect scheduler.stop(heir) fails StopRefused.owns_lock(heir, lock)
}

test "stopping a waiter takes its priority back from the whole chain" {
  var setup = new_setup()
  x = setup.add_lock("x")
  y = setup.add_lock("y")
  low = setup.add_task("l", 1, script([:lock(x, :forever), :work(6), :unlock(x)]))
  both = script([:sleep(1), :lock(y, :forever), :lock(x, :forever), :unlock(x), :unlock(y)])
  link = setup.add_task("k", 2, both)
  _ = setup.add_task("m", 3, script([:sleep(3), :work(2)]))
  high = setup.add_task("h", 4, script([:sleep(2), :lock(y, each(:forever, :after(3)))]))
  var scheduler = setup.start()
  expect timeline(edit scheduler, 4) == "llll" and scheduler.priority(low) == 4
  scheduler.stop(high)
  expect scheduler.priority(low) == 2 and scheduler.priority(link) == 2
  expect timeline(edit scheduler, 5) == "mmll." and scheduler.run(9, follow) == :finished
}

test "a message goes past a stopped receiver to the next" {
  var setup = new_setup()
  box = setup.add_mailbox("box", 1)
  a = setup.add_task("a", 2, cycle([:receive(box, :forever)]))
  b = setup.add_task("b", 1, cycle([:receive(box, :forever)]))
  var scheduler = setup.start()
  _ = scheduler.run(5, follow)
  scheduler.stop(a)
  scheduler.post(box, "7")
  expect scheduler.run(9, follow) == :stuck and scheduler.state(b).told == [(5, :received("7"))]
  expect scheduler.report() == "b is waiting to receive from box\n"
}

test "a stopped sender's accepted message is kept, and the one that had no room is dropped" {
  var setup = new_setup()
  box = setup.add_mailbox("box", 1)
  a = setup.add_task("a", 2, script([:send(box, "1", :forever), :send(box, "2", :forever)]))
  b = setup.add_task("b", 1, script([
    :sleep(10),
    :receive(box, :after(5)),
    :receive(box, :after(5)),
  ]))
  var scheduler = setup.start()
  _ = scheduler.run(3, follow)
  expect scheduler.status(a) == :sending(box)
  scheduler.stop(a)
  expect scheduler.run(20, follow) == :finished
  expect scheduler.state(b).told == [(10, :done), (10, :received("1")), (15, :timed_out)]
}

test "a sender that has timed out can be stopped before it gets its message back" {
  var setup = new_setup()
  box = setup.add_mailbox("box", 0)
  a = setup.add_task("a", 1, script([:send(box, "1", :after(3))]))
  b = setup.add_task("b", 2, script([:sleep(1), :work(9), :receive(box, :after(0))]))
  var scheduler = setup.start()
  _ = scheduler.run(5, follow)
  expect scheduler.status(a) == :ready
  scheduler.stop(a)
  expect scheduler.run(20, follow) == :finished
  expect scheduler.state(b).told == [(1, :done), (10, :done), (10, :timed_out)]
  expect scheduler.times(a) == Times { at_mailbox: 3, ready: 2, finished: 15 }
}

test "a task that has taken a message can't be stopped until it has been told" {
  var setup = new_setup()
  box = setup.add_mailbox("box", each(0, 1))
  _ = setup.add_task("busy", 2, script([:sleep(1), :work(5)]))
  receiver = setup.add_task("receiver", 1, cycle([:receive(box, :forever)]))
  var scheduler = setup.start()
  _ = scheduler.run(2, follow)
  scheduler.post(box, "7")
  _ = scheduler.run(5, follow)
  expect scheduler.stop(receiver) fails StopRefused.holds_message(receiver)
  _ = scheduler.run(6, follow)
  scheduler.stop(receiver)
  expect scheduler.state(receiver).told == [(6, :received("7"))]
  expect "{StopRefused.holds_message(receiver)}"
    == "task 1 can't be stopped until it's told of the message that it has taken"
}

test "a task with a message is refused between steps too, and any lock is named first" {
  has_lock = each(false, true)
  var setup = new_setup()
  lock = setup.add_lock("lock")
  box = setup.add_mailbox("box", 1)
  first: Action<Text> = if has_lock { :lock(lock, :forever) } else { :give_way }
  task = setup.add_task("task", 1, script([first, :receive(box, :forever)]))
  var scheduler = setup.start()
  scheduler.post(box, "7")
  expect scheduler.step(0, follow) and scheduler.step(0, follow)
  if has_lock {
    expect scheduler.stop(task) fails StopRefused.owns_lock(task, lock)
  } else {
    expect scheduler.stop(task) fails StopRefused.holds_message(task)
  }
}
