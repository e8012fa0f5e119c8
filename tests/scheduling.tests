import punctual { Outcome, Setup }
import ./scripts { Abort, follow, new_setup, script, timeline }

test "a more urgent task preempts work at the tick that it wakes" {
  var setup = new_setup()
  low = setup.add_task("l", 1, script([:work(5)]))
  _ = setup.add_task("h", 2, script([:sleep(2), :work(3)]))
  var scheduler = setup.start()
  expect timeline(edit scheduler, 9) == "llhhhlll."
  expect scheduler.state(low).told == [(8, :done)]
}

test "a preempted task keeps its place, and an equal one doesn't preempt it" {
  var setup = new_setup()
  _ = setup.add_task("b", 1, script([:sleep(1), :work(2)]))
  _ = setup.add_task("a", 1, script([:work(4)]))
  _ = setup.add_task("h", 4095, script([:sleep(2), :work(1)]))
  var scheduler = setup.start()
  expect timeline(edit scheduler, 7) == "aahaabb"
}

test "giving way lets equals run, but not less urgent tasks" {
  var setup = new_setup()
  _ = setup.add_task("a", 1, script([:work(1), :give_way, :work(1), :give_way, :work(1)]))
  _ = setup.add_task("b", 1, script([:work(2)]))
  _ = setup.add_task("l", 0, script([:work(1)]))
  var scheduler = setup.start()
  expect timeline(edit scheduler, 6) == "abbaal"
}

test "equal tasks that wake together run in the order they fell asleep" {
  var setup = new_setup()
  _ = setup.add_task("a", 1, script([:sleep(1), :sleep_until(3), :work(1)]))
  _ = setup.add_task("b", 1, script([:sleep(3), :work(1)]))
  var scheduler = setup.start()
  expect timeline(edit scheduler, 5) == "...ba"
}

test "a sleep that's already over doesn't cost the task its place" {
  var setup = new_setup()
  _ = setup.add_task("a", 1, script([:work(2), :sleep(0), :sleep_until(each(1, 2)), :work(1)]))
  _ = setup.add_task("b", 1, script([:work(1)]))
  var scheduler = setup.start()
  expect timeline(edit scheduler, 4) == "aaab"
}

test "a run ends at its time, and says whether the tasks have finished" {
  var setup = new_setup()
  task = setup.add_task("a", 1, script([:sleep(10)]))
  var scheduler = setup.start()
  expect scheduler.run(9, follow) == :ongoing and scheduler.status(task) == :sleeping
  expect scheduler.run(50, follow) == :finished and scheduler.status(task) == :finished
  expect scheduler.now == 50
}

test "a scheduler with no tasks has finished" {
  var scheduler = new_setup().start()
  expect scheduler.run(5, follow) == :finished and scheduler.running() is none
}

test "the clock can run to its last tick, and a sleep that goes past it never ends" {
  last = Int.max_value()
  var setup = new_setup()
  sleeper = setup.add_task("s", 2, script([:sleep(1), :sleep(last)]))
  worker = setup.add_task("w", 1, script([:work(last)]))
  var scheduler = setup.start()
  expect scheduler.run(last, follow) == :ongoing
  expect scheduler.status(sleeper) == :sleeping and scheduler.state(worker).told == [(last, :done)]
}

test "a run that a task made fail can be taken up again" {
  var setup = Setup<List<Outcome<Int>>, Int>.new()
  task = setup.add_task("a", 1, [])
  var scheduler = setup.start()
  expect scheduler.run(5, (edit _, take _) => fail Abort {}) fails Abort {}
  progress = scheduler.run(5, (edit told, take turn) => {
    told.push(turn.outcome)
    :finish
  })

  expect progress == :finished and scheduler.state(task) == [:failed]
}

test "every priority can be in use at once, with the processor idle in between" {
  var setup = Setup<Int, Int>.new(), order = List<Int>()
  for n in 0..4096 {
    priority = n * 1001 % 4096
    _ = setup.add_task("task", priority, priority)
  }

  var scheduler = setup.start()
  for (until, is_last) in [(4, false), (9, true)] {
    order.clear()
    _ = scheduler.run(until, (edit priority, take _) => {
      order.push(priority)
      if is_last { :finish } else { :sleep(7) }
    })

    expect order == List.filled_by(4096, n => 4095 - n) and scheduler.running() is none
  }
}
