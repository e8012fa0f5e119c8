import punctual { TaskId, Timeout }
import ./scripts { follow, new_setup, script, timeline }

test "a middling task holds up an urgent one only without inheritance" {
  inheritance = each(true, false)
  var setup = new_setup()
  lock = setup.add_lock("lock")
  _ = setup.add_task("l", 1, script([:lock(lock, :forever), :work(4), :unlock(lock), :work(1)]))
  _ = setup.add_task("m", 2, script([:sleep(1), :work(5)]))
  _ = setup.add_task("h", 3, script([:sleep(2), :lock(lock, :forever), :work(1), :unlock(lock)]))
  var scheduler = setup.start(inheritance)
  expect timeline(edit scheduler, 11) == if inheritance { "lmlllhmmmml" } else { "lmmmmmlllhl" }
}

test "priority passes down a long chain, and a timeout takes it back from all that follow" {
  size = 300
  var setup = new_setup()
  locks = List.filled_by(size, n => setup.add_lock("lock {n}"))
  end = setup.add_task("end", 0, script([:lock(locks[0], :forever), :sleep(2), :work(99)]))
  var tasks: List<TaskId> = [end]
  for n in 1..size {
    timeout = if n == 100 { :after(9) } else { Timeout.forever }
    actions =
      script([:sleep(1), :lock(locks[n], :forever), :lock(locks[n - 1], timeout), :work(99)])
    tasks.push(setup.add_task("link {n}", 1, actions))
  }

  _ = setup.add_task("urgent", 7, script([
    :sleep(5),
    :lock(locks[size - 1], :after(10)),
    :work(99),
  ]))
  var scheduler = setup.start()
  _ = scheduler.run(5, follow)
  expect tasks.all(task => scheduler.priority(task) == 7) and scheduler.running() == end

  _ = scheduler.run(10, follow)
  expect tasks[..100].all(task => scheduler.priority(task) == 1)
  expect tasks[100..].all(task => scheduler.priority(task) == 7)
  expect scheduler.running() == tasks[100]

  _ = scheduler.run(15, follow)
  expect tasks.all(task => scheduler.priority(task) == 1)
}

test "unlocking one of two locks, in either order, keeps what the other passes on" {
  var setup = new_setup()
  x = setup.add_lock("x")
  y = setup.add_lock("y")
  (unlocked, priority_left) = each((x, 8), (y, 5))
  both = script([:lock(x, :forever), :lock(y, :forever), :sleep(2), :unlock(unlocked), :sleep(9)])
  owner = setup.add_task("owner", 1, both)
  _ = setup.add_task("a", 5, script([:sleep(1), :lock(x, :forever), :sleep(9)]))
  _ = setup.add_task("b", 8, script([:sleep(1), :lock(y, :forever), :sleep(9)]))
  var scheduler = setup.start()
  _ = scheduler.run(1, follow)
  expect scheduler.priority(owner) == 8
  _ = scheduler.run(2, follow)
  expect scheduler.priority(owner) == priority_left
}

test "a waiter that inherits moves up the queue that it's in" {
  var setup = new_setup()
  x = setup.add_lock("x")
  y = setup.add_lock("y")
  _ = setup.add_task("owner", 9, script([:lock(x, :forever), :sleep(2), :unlock(x)]))
  _ = setup.add_task("middle", 5, script([:lock(x, :forever), :sleep(9)]))
  low = setup.add_task("low", 1, script([:lock(y, :forever), :lock(x, :forever), :sleep(9)]))
  _ = setup.add_task("high", 7, script([:sleep(1), :lock(y, :forever)]))
  var scheduler = setup.start()
  _ = scheduler.run(2, follow)
  expect scheduler.owner(x) == low
}
