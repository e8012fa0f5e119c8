import punctual { Times }
import ./scripts { follow, new_setup, script }

test "a task's times include whatever it's still doing" {
  var setup = new_setup()
  box = setup.add_mailbox("box", 0)
  _ = setup.add_task("h", 2, script([:sleep(1), :work(2)]))
  actions = script([:work(4), :sleep(5), :send(box, "a", :after(3)), :receive(box, :after(4))])
  task = setup.add_task("l", 1, actions)
  var scheduler = setup.start()
  expect scheduler.times(task) == Times {} and scheduler.idle_ticks() == 0
  for (until, times, idle_ticks) in [
    (2, Times { running: 1, ready: 1 }, 0),
    (5, Times { running: 3, ready: 2 }, 0),
    (8, Times { running: 4, ready: 2, sleeping: 2 }, 2),
    (12, Times { running: 4, ready: 2, sleeping: 5, at_mailbox: 1 }, 6),
    (16, Times { running: 4, ready: 2, sleeping: 5, at_mailbox: 5 }, 10),
    (30, Times { running: 4, ready: 2, sleeping: 5, at_mailbox: 7, finished: 12 }, 24),
  ] {
    _ = scheduler.run(until, follow)
    expect scheduler.times(task) == times and scheduler.idle_ticks() == idle_ticks
  }
}

test "the longest wait for a lock counts whether it timed out, is going on or got the lock" {
  var setup = new_setup()
  lock = setup.add_lock("lock")
  _ = setup.add_task("owner", 2, script([
    :lock(lock, :forever),
    :sleep(11),
    :unlock(lock),
    :work(9),
  ]))
  tries = script([:lock(lock, :after(4)), :lock(lock, :after(1)), :lock(lock, :forever)])
  waiter = setup.add_task("waiter", 1, tries)
  var scheduler = setup.start()
  for (until, longest) in [(3, 3), (5, 4), (9, 4), (10, 5)] {
    _ = scheduler.run(until, follow)
    expect scheduler.times(waiter) == Times { locking: until, longest_lock_wait: longest }
  }

  // The wait is over once the lock is handed on, though the waiter hasn't run yet.
  _ = scheduler.run(15, follow)
  expect scheduler.times(waiter) == Times { locking: 11, ready: 4, longest_lock_wait: 6 }
}

test "times are counted up to the clock's last tick" {
  last = Int.max_value()
  var setup = new_setup()
  sleeper = setup.add_task("s", 2, script([:work(1), :sleep(last)]))
  worker = setup.add_task("w", 1, script([:work(last)]))
  var scheduler = setup.start(), empty = new_setup().start()
  _ = (scheduler.run(last, follow), empty.run(last, follow))
  expect scheduler.times(sleeper) == Times { running: 1, sleeping: last - 1 }
  expect scheduler.times(worker) == Times { running: last - 1, ready: 1 }
  expect scheduler.idle_ticks() == 0 and empty.idle_ticks() == last
}
