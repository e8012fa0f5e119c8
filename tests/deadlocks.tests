import punctual { Wait }
import ./scripts { cycle, each_period, follow, new_setup, script }

test "a cycle through every task and lock is still on record after it has cleared" {
  size = each(1, 2, 300)
  var setup = new_setup()
  forks = List.filled_by(size, n => setup.add_lock("fork {n}"))
  diners = List.filled_by(size, n => {
    (left, right) = (forks[n], forks[(n + 1) % size])
    var diner = script([:lock(left, :forever), :sleep(4), :lock(right, :forever), :unlock(left)])
    if n < size - 1 { diner.actions.push(:unlock(right)) }
    setup.add_task("diner {n}", 1, diner)
  })

  var scheduler = setup.start()
  _ = scheduler.run(3, follow)
  expect scheduler.last_deadlock() is none and scheduler.report() == ""

  expect scheduler.run(9, follow) == :finished and scheduler.deadlock_count() == 1
  deadlock = scheduler.last_deadlock() else panic("no deadlock was recorded")
  expect deadlock.at == 4 and deadlock.cycle.size == size
  for position, wait in deadlock.cycle {
    expect wait == Wait { task: diners[(size - 1 + position) % size], lock: forks[position] }
  }
}

test "the report names the tasks and locks in the latest cycle" {
  var setup = new_setup()
  x = setup.add_lock("x")
  y = setup.add_lock("y")
  _ = setup.add_task("a", 1, script([:lock(x, :forever), :sleep(1), :lock(y, :forever)]))
  twice = script([:lock(y, :forever), :sleep(2), :lock(x, :forever), :sleep(1), :lock(y, :forever)])
  b = setup.add_task("b", 1, twice)
  var scheduler = setup.start()
  scheduler.state(b).actions.push(:sleep(9))
  _ = scheduler.run(2, follow)
  expect scheduler.report().lines() == [
    "Deadlock 1 was refused at tick 2:",
    "  b wanted x, held by a",
    "  a wanted y, held by b",
    "a is waiting for y, held by b",
  ]

  _ = scheduler.run(3, follow)
  expect scheduler.report().lines() == [
    "Deadlock 2 was refused at tick 3:",
    "  b wanted y, held by b",
    "a is waiting for y, held by b",
  ]
}

test "tasks that hang on mailboxes are stuck, and the report says on what" {
  var setup = new_setup()
  lock = setup.add_lock("helm")
  orders = setup.add_mailbox("orders", 1)
  replies = setup.add_mailbox("replies", 0)
  _ = setup.add_task("a", 3, script([:lock(lock, :forever), :receive(orders, :forever)]))
  _ = setup.add_task("b", 2, script([:lock(lock, :forever), :send(orders, "go", :forever)]))
  _ = setup.add_task("c", 1, script([:send(replies, "done", :forever)]))
  var scheduler = setup.start()
  expect scheduler.run(9, follow) == :stuck
  expect scheduler.report().lines() == [
    "a is waiting to receive from orders",
    "b is waiting for helm, held by a",
    "c is waiting to send to replies",
  ]
}

test "one healthy task keeps a hang on mailboxes from being stuck, but the hang can be found" {
  var setup = new_setup()
  for_a = setup.add_mailbox("a's inbox", 1)
  for_b = setup.add_mailbox("b's inbox", 1)
  a = setup.add_task("a", 1, script([:receive(for_a, :forever), :send(for_b, "go", :forever)]))
  b = setup.add_task("b", 1, script([:receive(for_b, :forever), :send(for_a, "go", :forever)]))
  _ = setup.add_periodic_task("p", 2, cycle([:close_job]), each_period(10))
  var scheduler = setup.start(), last_turns = [0, 0, 0]
  progress = scheduler.run(100_000, (edit task, take turn) => {
    last_turns[turn.task.index] = turn.now
    follow(edit task, turn)
  })

  expect progress == :ongoing and last_turns == [0, 0, 100_000]
  expect scheduler.status(a) == :receiving(for_a) and scheduler.status(b) == :receiving(for_b)
  expect scheduler.report().lines()
    == ["a is waiting to receive from a's inbox", "b is waiting to receive from b's inbox"]
}
