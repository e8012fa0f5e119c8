// A task that finishes by itself: its last job, its missed deadlines, and when it may not.
import punctual { Jobs, Misuse, Responses, Schedule, Times }
import ./scripts { cycle, each_period, follow, new_setup, one_job, script }

test "finishing closes the current job, and no later one falls overdue afterward" {
  var setup = new_setup()
  schedule = Schedule { period: 10, first_release: 5, deadline: 20 }
  a = setup.add_periodic_task("a", 1, script([:work(12), :close_job, :work(1)]), schedule)
  b = setup.add_periodic_task("b", 1, cycle([:work(2), :close_job]), schedule)
  var scheduler = setup.start()
  _ = scheduler.run(24, follow)
  of_a = Jobs {
    closed: 2,
    responses: Responses { best: 3, worst: 12, mean: 7.5, worst_release: 5 },
  }

  of_b = Jobs {
    closed: 2,
    responses: Responses { best: 7, worst: 15, mean: 11.0, worst_release: 5 },
  }

  expect scheduler.jobs(a) == of_a and scheduler.jobs(b) == of_b
  expect scheduler.times(a) == Times { sleeping: 5, running: 13, finished: 6 }
  _ = scheduler.run(100, follow)
  expect scheduler.jobs(a) == of_a
}

test "the jobs that a task leaves overdue when it finishes stay so for good" {
  var setup = new_setup()
  task = setup.add_periodic_task("task", 1, script([:work(100)]), each_period(10))
  var scheduler = setup.start()
  expect scheduler.run(99, follow) == :ongoing and scheduler.jobs(task) == Jobs { overdue: 9 }
  figures = one_job(100, true, overdue: 8)
  for until in [100, 101, 500, 1000] {
    expect scheduler.run(until, follow) == :finished and scheduler.jobs(task) == figures
  }

  // These are the columns for closed, late and overdue jobs.
  expect scheduler.timing_table().lines()[1].words().list()[8..11].join(" ") == "1 1 8"
}

test "a job that's due at the very tick when its task finishes never becomes overdue" {
  (work, overdue) = each((20, 0), (21, 1))
  var setup = new_setup()
  task = setup.add_periodic_task("task", 1, script([:work(work)]), each_period(10))
  var scheduler = setup.start()
  _ = scheduler.run(1000, follow)
  expect scheduler.jobs(task) == one_job(work, true, overdue: overdue)
}

test "the jobs that stay overdue follow the first release and a long deadline" {
  var setup = new_setup()
  schedule = Schedule { period: 10, first_release: 5, deadline: 25 }
  task = setup.add_periodic_task("task", 1, script([:work(60), :close_job, :work(6)]), schedule)
  var scheduler = setup.start()
  _ = scheduler.run(70, follow)
  expect scheduler.jobs(task) is some(jobs) and jobs.closed == 1 and jobs.overdue == 3
  responses = Responses { best: 56, worst: 60, mean: 58.0, worst_release: 5 }
  for until in [71, 1000] {
    _ = scheduler.run(until, follow)
    expect scheduler.jobs(task) == Jobs { closed: 2, late: 2, overdue: 3, responses }
  }
}

test "jobs fall overdue until the turn in which the task finishes, though its job ended earlier" {
  var setup = new_setup()
  a = setup.add_periodic_task("a", 1, script([:work(5)]), each_period(10))
  _ = setup.add_task("b", 2, script([:sleep(5), :work(50)]))
  var scheduler = setup.start()
  _ = scheduler.run(54, follow)
  expect scheduler.jobs(a) == Jobs { overdue: 5 }
  for until in [55, 1000] {
    _ = scheduler.run(until, follow)
    expect scheduler.jobs(a) == one_job(5, false, overdue: 4)
  }
}

test "a task can finish far behind, at the end of the clock" {
  work = Int.max_value() - each(0, 1)
  var setup = new_setup()
  task = setup.add_periodic_task("task", 1, script([:work(work)]), each_period(1))
  var scheduler = setup.start()
  expect scheduler.run(Int.max_value(), follow) == :finished
  expect scheduler.jobs(task) == one_job(work, true, overdue: work - 2)
}

test "a task can't finish while it owns a lock" {
  var setup = new_setup()
  lock = setup.add_lock("lock")
  task = setup.add_task("a", 1, script([:lock(lock, :forever), :finish, :unlock(lock)]))
  var scheduler = setup.start()
  expect scheduler.run(0, follow) fails Misuse.finished_while_owning(task, lock)
  expect scheduler.owner(lock) == task and scheduler.run(0, follow) == :finished
  expect "{Misuse.finished_while_owning(task, lock)}"
    == "task 0 tried to finish while it owned lock 0"
}

test "a task that finishes with two locks is blamed for the one that another is waiting for" {
  var setup = new_setup()
  older = setup.add_lock("older")
  wanted = setup.add_lock("wanted")
  both = script([:lock(older, :forever), :lock(wanted, :forever), :sleep(1)])
  owner = setup.add_task("owner", 5, both)
  _ = setup.add_task("waiter", each(1, 0), script([:lock(wanted, :forever)]))
  var scheduler = setup.start()
  expect scheduler.run(1, follow) fails Misuse.finished_while_owning(owner, wanted)
}

test "a finish that's a misuse doesn't stop jobs from falling overdue" {
  var setup = new_setup()
  lock = setup.add_lock("lock")
  actions = script([:lock(lock, :forever), :work(35), :finish, :work(20), :unlock(lock)])
  task = setup.add_periodic_task("task", 1, actions, each_period(10))
  var scheduler = setup.start()
  expect scheduler.run(1000, follow) fails Misuse.finished_while_owning(task, lock)
  expect scheduler.now == 35 and scheduler.jobs(task) == Jobs { overdue: 3 }
  _ = scheduler.run(1000, follow)
  expect scheduler.jobs(task) == one_job(55, true, overdue: 4)
}
