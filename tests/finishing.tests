// What becomes of a periodic task's missed deadlines when it finishes.
import punctual { Jobs, Misuse, Responses, Schedule }
import ./scripts { each_period, follow, new_setup, one_job, script }

test "the jobs that a task leaves overdue when it finishes stay so for good" {
  var setup = new_setup()
  task = setup.add_periodic_task("task", 1, script([:work(100)]), each_period(10))
  var scheduler = setup.start()
  expect scheduler.run(99, follow) == :ongoing and scheduler.jobs(task) == Jobs { overdue: 9 }
  figures = one_job(100, true, overdue: 8)
  for until in [100, 101, 500] {
    expect scheduler.run(until, follow) == :finished and scheduler.jobs(task) == figures
  }

  scheduler.stop(task)
  expect scheduler.run(1000, follow) == :finished and scheduler.jobs(task) == figures

  // These are the columns for closed, late and overdue jobs.
  expect scheduler.timing_table().lines()[1].words().list()[8..11].join(" ") == "1 1 8"
}

test "a task that's stopped just before it would finish goes on falling behind" {
  var setup = new_setup()
  task = setup.add_periodic_task("task", 1, script([:work(100)]), each_period(10))
  var scheduler = setup.start()
  _ = scheduler.run(99, follow)
  scheduler.stop(task)
  expect scheduler.run(1000, follow) == :finished and scheduler.jobs(task) == Jobs { overdue: 99 }
}

test "a job that's due at the very tick when its task finishes never becomes overdue" {
  (work, overdue) = each((20, 0), (21, 1))
  var setup = new_setup()
  task = setup.add_periodic_task("task", 1, script([:work(work)]), each_period(10))
  var scheduler = setup.start()
  _ = scheduler.run(1000, follow)
  expect scheduler.jobs(task) == one_job(work, true, overdue: overdue)
}

test "the jobs that stay overdue follow the first release and a long deadline" {
  var setup = new_setup()
  schedule = Schedule { period: 10, first_release: 5, deadline: 25 }
  task = setup.add_periodic_task("task", 1, script([:work(60), :close_job, :work(6)]), schedule)
  var scheduler = setup.start()
  _ = scheduler.run(70, follow)
  expect scheduler.jobs(task) is some(jobs) and jobs.closed == 1 and jobs.overdue == 3
  responses = Responses { best: 56, worst: 60, mean: 58.0, worst_release: 5 }
  for until in [71, 1000] {
    _ = scheduler.run(until, follow)
    expect scheduler.jobs(task) == Jobs { closed: 2, late: 2, overdue: 3, responses }
  }
}

test "jobs fall overdue until the turn in which the task finishes, though its job ended earlier" {
  var setup = new_setup()
  a = setup.add_periodic_task("a", 1, script([:work(5)]), each_period(10))
  _ = setup.add_task("b", 2, script([:sleep(5), :work(50)]))
  var scheduler = setup.start()
  _ = scheduler.run(54, follow)
  expect scheduler.jobs(a) == Jobs { overdue: 5 }
  for until in [55, 1000] {
    _ = scheduler.run(until, follow)
    expect scheduler.jobs(a) == one_job(5, false, overdue: 4)
  }
}

test "a finish that's a misuse doesn't stop jobs from falling overdue" {
  var setup = new_setup()
  lock = setup.add_lock("lock")
  actions = script([:lock(lock, :forever), :work(35), :finish, :work(20), :unlock(lock)])
  task = setup.add_periodic_task("task", 1, actions, each_period(10))
  var scheduler = setup.start()
  expect scheduler.run(1000, follow) fails Misuse.finished_while_owning(task, lock)
  expect scheduler.now == 35 and scheduler.jobs(task) == Jobs { overdue: 3 }
  _ = scheduler.run(1000, follow)
  expect scheduler.jobs(task) == one_job(55, true, overdue: 4)
}

test "a task can finish far behind, at the end of the clock" {
  work = Int.max_value() - each(0, 1)
  var setup = new_setup()
  task = setup.add_periodic_task("task", 1, script([:work(work)]), each_period(1))
  var scheduler = setup.start()
  expect scheduler.run(Int.max_value(), follow) == :finished
  expect scheduler.jobs(task) == one_job(work, true, overdue: work - 2)
}
