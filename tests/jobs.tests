// When a job ends, and what the figures say of it. finishing.tests and stopping.tests have what
// becomes of a task's jobs once it has no more turns.
import punctual { Action, Jobs, Misuse, Responses, Schedule, Scheduler, TaskId, Times }
import ./scripts { Abort, Script, cycle, each_period, follow, new_setup, one_job, script }

fn jobs_of(scheduler: Scheduler<Script, Text>, task: TaskId) -> Jobs {
  scheduler.jobs(task) else panic("it's periodic")
}

test "six tasks that fill the processor all meet their deadlines" {
  var setup = new_setup(), tasks = List<TaskId>()
  for rank, (period, work) in [(5, 1), (5, 1), (10, 1), (25, 6), (100, 13), (100, 13)] {
    actions = cycle([:work(work), :close_job])
    tasks.push(setup.add_periodic_task("task", 6 - rank, actions, each_period(period)))
  }

  var scheduler = setup.start()
  _ = scheduler.run(400, follow)
  jobs = tasks.map(task => jobs_of(scheduler, task))
  expect jobs.filter_map(figures => figures.responses?.worst) == [1, 2, 3, 14, 50, 100]
  expect jobs.map(figures => figures.closed) == [80, 80, 40, 16, 4, 3]
  expect jobs.all(figures => figures.late == 0 and figures.overdue == 0)
  expect tasks.map(task => scheduler.times(task).running) == [80, 80, 40, 96, 52, 52]
  expect scheduler.idle_ticks() == 0
}

test "the figures show a priority inversion, and what inheritance does about it" {
  var setup = new_setup()
  lock = setup.add_lock("lock")
  low = setup.add_task("low", 1, script([:lock(lock, :forever), :work(10), :unlock(lock)]))
  middle = setup.add_task("middle", 2, script([:sleep(3), :work(20)]))
  job = cycle([:lock(lock, :forever), :work(1), :unlock(lock), :close_job])
  high =
    setup.add_periodic_task("high", 3, job, Schedule { period: 50, first_release: 2, deadline: 15 })
  var scheduler = setup.start(), without = setup.start(inheritance: false)
  _ = scheduler.run(6, follow)
  expect scheduler.times(high) == Times { sleeping: 2, locking: 4, longest_lock_wait: 4 }
  _ = scheduler.run(40, follow)
  expect scheduler.idle_ticks() == 9 and scheduler.jobs(high) == one_job(9, false, release: 2)
  expect scheduler.times(high)
    == Times { running: 1, locking: 8, sleeping: 31, longest_lock_wait: 8 }
  expect scheduler.times(middle) == Times { running: 20, ready: 8, sleeping: 3, finished: 9 }
  expect scheduler.times(low) == Times { running: 10, ready: 21, finished: 9 }
  _ = without.run(40, follow)
  expect without.jobs(high) == one_job(29, true, release: 2)
  expect without.times(high).longest_lock_wait == 28
}

test "a task that overruns has jobs overdue, and then catches up" {
  var setup = new_setup(), beginnings = List<(Int, Int?)>()
  actions = Script { actions: [:work(25), :close_job], repeated: [:work(2), :close_job] }
  task = setup.add_periodic_task("task", 1, actions, each_period(10))
  var scheduler = setup.start()
  for (until, overdue) in [(10, 0), (11, 1), (20, 1), (21, 2)] {
    _ = scheduler.run(until, follow)
    expect scheduler.jobs(task) == Jobs { overdue }
  }

  _ = scheduler.run(39, (edit state, take turn) => {
    action = follow(edit state, turn)
    if action is :work(_) { beginnings.push((turn.now, turn.release)) }
    action
  })

  expect beginnings == [(25, 10), (27, 20), (30, 30)] and scheduler.idle_ticks() == 8
  responses = Responses { best: 2, worst: 25, mean: 13.25, worst_release: 0 }
  expect scheduler.jobs(task) == Jobs { closed: 4, late: 2, responses }
}

test "a job ended with its work if the task has only unlocked since" {
  var setup = new_setup()
  lock = setup.add_lock("lock")
  box = setup.add_mailbox("box", 1)
  var job: List<Action<Text>> = [:lock(lock, :forever), :work(5), :unlock(lock)]
  extra: Action<Text>? = each(none, :send(box, "a", :forever), :sleep(0), :give_way, :work(0))
  if extra is some(action) { job.push(action) }
  job.push(each(:close_job, :finish))
  a = setup.add_periodic_task("a", 1, cycle(job), Schedule { period: 20, deadline: 5 })
  _ = setup.add_task("b", 2, script([:sleep(5), :work(3)]))
  var scheduler = setup.start()
  _ = scheduler.run(7, follow)
  expect scheduler.jobs(a) == Jobs { overdue: 1 }
  _ = scheduler.run(8, follow)
  expect scheduler.jobs(a) == if extra is none { one_job(5, false) } else { one_job(8, true) }
}

test "work of no length is a job's last work too" {
  has_work = each(true, false)
  var setup = new_setup()
  lock = setup.add_lock("lock")
  var job: List<Action<Text>> = [:lock(lock, :forever), :sleep(3), :unlock(lock), :close_job]
  if has_work { job.insert(2, :work(0)) }
  a = setup.add_periodic_task("a", 1, cycle(job), Schedule { period: 20, deadline: 5 })
  _ = setup.add_task("b", 2, script([:sleep(1), :lock(lock, :forever), :work(6), :unlock(lock)]))
  var scheduler = setup.start()
  _ = scheduler.run(8, follow)
  expect scheduler.jobs(a) == Jobs { overdue: 1 }
  _ = scheduler.run(9, follow)
  expect scheduler.jobs(a) == if has_work { one_job(3, false) } else { one_job(9, true) }
}

test "a refused request after a job's last work makes it end when it's closed" {
  var setup = new_setup()
  lock = setup.add_lock("lock")
  job = cycle([:lock(lock, :forever), :work(5), :lock(lock, :after(0)), :unlock(lock), :close_job])
  a = setup.add_periodic_task("a", 1, job, Schedule { period: 20, deadline: 5 })
  _ = setup.add_task("b", 2, script([:sleep(5), :work(3)]))
  var scheduler = setup.start()
  _ = scheduler.run(8, follow)
  expect scheduler.jobs(a) == one_job(8, true) and scheduler.deadlock_count() == 0
}

test "neither a misuse nor a turn that fails moves a job's end" {
  var setup = new_setup()
  lock = setup.add_lock("lock")
  misuse: Action<Text> = each(:close_job, :finish, :unlock(setup.add_lock("other")))
  job = cycle([:lock(lock, :forever), :work(5), misuse, :unlock(lock), :close_job])
  a = setup.add_periodic_task("a", 1, job, Schedule { period: 20, deadline: 5 })
  _ = setup.add_task("b", 2, script([:sleep(5), :work(3)]))
  var scheduler = setup.start()
  expect scheduler.run(9, follow) fails Misuse
  expect scheduler.run(9, (edit _, take _) => fail Abort {}) fails Abort {}
  expect scheduler.now == 8 and scheduler.jobs(a) == Jobs { overdue: 1 }
  _ = scheduler.run(9, follow)
  expect scheduler.jobs(a) == one_job(5, false)
}

test "a job with no work of its own ends when it's closed" {
  var setup = new_setup()
  a = setup.add_periodic_task("a", 1, script([:work(5), :close_job]), each_period(4))
  _ = setup.add_task("b", 2, script([:sleep(5), :work(9)]))
  var scheduler = setup.start()
  _ = scheduler.run(20, follow)
  responses = Responses { best: 5, worst: 10, mean: 7.5, worst_release: 4 }
  expect scheduler.jobs(a) == Jobs { closed: 2, late: 2, overdue: 1, responses }
}

test "a starved task doesn't look healthy" {
  (until, period, overdue) = each((35, 10, 3), (Int.max_value(), 1, Int.max_value() - 1))
  var setup = new_setup()
  box = setup.add_mailbox("box", 1)
  task = setup.add_periodic_task("task", 1, cycle([:receive(box, :forever)]), each_period(period))
  var scheduler = setup.start()
  expect scheduler.run(until, follow) == :stuck and scheduler.jobs(task) == Jobs { overdue }
  expect scheduler.times(task) == Times { at_mailbox: until } and scheduler.idle_ticks() == until
}

test "the mean is right when the responses add up to more than the clock can count" {
  long = 1 << 62
  var setup = new_setup()
  actions = script([:work(long), :close_job, :work(1), :close_job, :work(1)])
  task = setup.add_periodic_task("task", 1, actions, each_period(1))
  var scheduler = setup.start()
  _ = scheduler.run(Int.max_value(), follow)
  responses = Responses { best: long, worst: long, mean: F64(long), worst_release: 0 }
  expect scheduler.jobs(task) == Jobs { closed: 3, late: 3, overdue: long - 2, responses }
}
