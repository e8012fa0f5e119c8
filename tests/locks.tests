import punctual { Misuse }
import ./scripts { follow, new_setup, script, timeline }

test "a lock is handed to its most urgent waiter, and then to the one that asked first" {
  var setup = new_setup()
  lock = setup.add_lock("lock")
  _ = setup.add_task("o", 9, script([:lock(lock, :forever), :sleep(4), :unlock(lock)]))
  for (name, priority, delay) in [("b", 1, 2), ("a", 1, 1), ("h", 2, 3)] {
    actions = script([:sleep(delay), :lock(lock, :forever), :work(2), :unlock(lock)])
    _ = setup.add_task(name, priority, actions)
  }

  var scheduler = setup.start()
  expect timeline(edit scheduler, 10) == "....hhaabb"
  expect scheduler.owner(lock) is none
}

test "a wait for a lock ends at its timeout, even if the lock is unlocked at that tick" {
  timeout = each(0, 1, 5, 6)
  var setup = new_setup()
  lock = setup.add_lock("lock")
  _ = setup.add_task("owner", 2, script([:lock(lock, :forever), :sleep(5), :unlock(lock)]))
  waiter = setup.add_task("waiter", 1, script([:lock(lock, :after(timeout)), :sleep(99)]))
  var scheduler = setup.start()
  _ = scheduler.run(20, follow)
  if timeout <= 5 {
    expect scheduler.state(waiter).told == [(timeout, :timed_out)] and scheduler.owner(lock) is none
  } else {
    expect scheduler.state(waiter).told == [(5, :locked)] and scheduler.owner(lock) == waiter
  }
}

test "asking again for a lock that you own is a deadlock" {
  var setup = new_setup()
  lock = setup.add_lock("lock")
  task =
    setup.add_task("a", 1, script([:lock(lock, :forever), :lock(lock, :forever), :unlock(lock)]))
  var scheduler = setup.start()
  expect scheduler.run(0, follow) == :finished
  expect scheduler.state(task).told == [(0, :locked), (0, :deadlock), (0, :done)]
}

test "the task that would close a cycle is refused, and can back off" {
  var setup = new_setup()
  x = setup.add_lock("x")
  y = setup.add_lock("y")
  first = script([:lock(x, :forever), :sleep(1), :lock(y, :forever), :unlock(x), :unlock(y)])
  second = script([:lock(y, :forever), :sleep(2), :lock(x, each(:forever, :after(9))), :unlock(y)])
  a = setup.add_task("a", 1, first)
  b = setup.add_task("b", 1, second)
  var scheduler = setup.start()
  expect scheduler.run(2, follow) == :finished
  expect scheduler.state(b).told[2] == (2, :deadlock) and scheduler.state(a).told[2] == (2, :locked)
}

test "a task can't unlock another's lock" {
  var setup = new_setup()
  lock = setup.add_lock("lock")
  owner = setup.add_task("owner", 2, script([:lock(lock, :forever), :sleep(9), :unlock(lock)]))
  thief = setup.add_task("thief", 1, script([:sleep(3), :unlock(lock)]))
  var scheduler = setup.start()
  expect scheduler.run(20, follow) fails Misuse.unlocked_without_owning(thief, lock)
  expect scheduler.now == 3 and scheduler.owner(lock) == owner
  expect scheduler.run(20, follow) == :finished and scheduler.state(thief).told[1] == (3, :failed)
  expect "{Misuse.unlocked_without_owning(thief, lock)}"
    == "task 1 tried to unlock lock 0, which it doesn't own"
}
