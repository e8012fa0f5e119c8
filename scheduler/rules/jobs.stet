// When a periodic task's jobs are released, when they end and how they're counted.
//
// `start` also claims that a task sleeps until its first release, and `keeps_deadlines` covers the
// later ones. `Scheduler.jobs` claims that it shows the task's JobLog, and jobs.stet, at the top of
// the package, says what each figure of one means.
part of punctual

// This is when the task's first job that isn't closed was released, or none if it isn't periodic.
// `take_turn` claims that it's what the task is told.
spec fn Scheduler.is_current_release(self, task: u32, release: Ticks?) -> Bool {
  if @job_logs.get(task) is some(some(log)) {
    release is some(time)
      and time == jobs.release_of(log.schedule, log.history.size)
      and time <= @now
  } else {
    release is none
  }
}

// A periodic task sleeps until its current job is released, so no job ends before it began. Its log
// only says that it has finished once it has. The Scheduler type claims this of every log.
spec fn is_in_step(log: JobLog, kernel: Kernel, task: Int, has_just_worked: Bool) -> Bool {
  0 <= task < kernel.task_count()
    and (kernel.activity(task) == :finished
      or (log.finished_at is none
        and if has_just_worked {
          log.release <= kernel.processor.work_end(task) and log.release <= kernel.processor.now
        } else {
          log.release <= kernel.processor.now or kernel.sleeps_until(task, log.release)
        }))
}

// Just closing and finishing count a job, and then only that task's current one, which ended now or
// else with its last work. `Scheduler.act` claims this of every action that succeeds.
spec fn Scheduler.counts_jobs(
  self,
  before: Scheduler<Task, Message>,
  task: u32,
  action: Action<Message>,
) -> Bool {
  require @has_setup_of(before) and task < @task_count()

  has_just_worked = before.contexts[task].has_just_worked
  end = if has_just_worked { before.kernel.processor.work_end(task) } else { before.now }
  match action {
    :close_job => @has_closed_job(before, task, end, finished_at: none)
    :finish => @has_closed_job(before, task, end, finished_at: before.now)
    else => identical(@job_logs, before.job_logs)
  }
}

// A task has just worked from when it asks to work until it does anything but unlock.
// `Scheduler.act` claims this of every action that succeeds.
spec fn Scheduler.notes_work(
  self,
  before: Scheduler<Task, Message>,
  task: u32,
  action: Action<Message>,
) -> Bool {
  require @has_setup_of(before) and task < @task_count()

  (every other in 0..@task_count() {
    other == task or @contexts[other].has_just_worked == before.contexts[other].has_just_worked
  })
    and match action {
      :work(_) => @contexts[task].has_just_worked and @kernel.processor.work_end(task) == @now
      :unlock(_) => @contexts[task].has_just_worked == before.contexts[task].has_just_worked
        and @kernel.processor.work_end(task) == before.kernel.processor.work_end(task)
      else => not @contexts[task].has_just_worked
    }
}

// An overdue job only stops being counted as overdue by being closed. Every method claims this.
spec fn Scheduler.keeps_overdue_jobs(self, before: Scheduler<Task, Message>) -> Bool {
  every task, entry in before.job_logs {
    if entry is some(was) {
      @job_logs.get(task) is some(some(log)) and log.keeps_overdue(was, before.now, @now)
    }
  }
}

// If the task is periodic, it has closed one more job, which ended at `end`.
spec fn Scheduler.has_closed_job(
  self,
  before: Scheduler<Task, Message>,
  task: u32,
  end: Int,
  finished_at: Ticks?,
) -> Bool {
  if not (task < @task_count() and @task_count() == before.task_count()) { return false }
  (every other in 0..@task_count() {
    other == task or identical(@job_logs[other], before.job_logs[other])
  })
    and match (@job_logs[task], before.job_logs[task]) {
      (some(log), some(was)) => log.has_closed_one(was, end, finished_at)
      (none, none) => true
      else => false
    }
}

// It's the task's turn, its next job has no work noted, and `end` isn't before this one's release.
spec fn Scheduler.can_close_job(self, task: u32, end: Int) -> Bool {
  @kernel.can_act(task) and not @contexts[task].has_just_worked and @release_of(task) <= end
}

// When the task's current job is released, or 0 if it isn't periodic.
spec fn Scheduler.release_of(self, task: Int) -> Int {
  if @job_logs.get(task) is some(some(log)) { log.release } else { 0 }
}

spec fn first_release(log: JobLog?) -> Int { log?.schedule.first_release else 0 }
