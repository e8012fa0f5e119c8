// Periodic tasks, and how their jobs end.
part of punctual

pub type PositiveTicks = jobs.PositiveTicks

pub type Schedule = jobs.Schedule

// The task sleeps until its first release, as though it began that sleep before any task's turn.
// It ends each job with `:close_job`.
pub fn Setup.add_periodic_task(
  edit self,
  take name: Text,
  priority: Priority,
  take state: Task,
  schedule: Schedule,
) -> TaskId {
  claim result.index == old @priorities.size and @priorities == old @priorities + [u16(priority)]
  claim @names.tasks.has(result.index, result.seal)
    and @job_logs[result.index]?.schedule == schedule

  id = @add_task(name, priority, state)
  @job_logs[id.index] = JobLog.new(schedule)
  id
}

// A task only has a turn once its job has been released, so `of` never gives none there. Unlike a
// conversion's guard, it costs nothing if your function doesn't look at the release.
inline fn Scheduler.current_release(self, task: u32) -> Ticks? {
  Ticks.of(try @job_logs[task]?.release)
}

// A job ends when it's closed, unless the task has only unlocked since the job's last work. Then it
// ended when that work did, which is the last tick that the processor booked to the task, or for
// work of 0 the tick when it was asked for. A task may be preempted just as its work is done, or by
// the heir to a lock that it then unlocks, and that doesn't make the job any later.
inline fn Scheduler.job_end(self, task: u32, had_just_worked: Bool) -> Ticks {
  proved require task < @task_count()

  if had_just_worked { @kernel.processor.work_ended(task) } else { @now }
}

// A task has just worked from when it asks to work until it does anything but unlock. That includes
// closing a job, so one job's work never counts for the next.
inline fn Context.note_work(edit self, action: Action<Message>) {
  if action is not :unlock(_) { @has_just_worked = action is :work(_) }
}

// Counts the job, and sleeps until the next one's release unless that has come.
fn Scheduler.close_job(edit self, task: u32, job_end: Ticks) {
  proved require @can_close_job(task, job_end) and @job_logs[task] is not none
  claim @only_affects(old self, task, nobody, nobody, nobody) and @outcome(task) is :done
  claim @kernel.sleeps_until(task, @release_of(task))
  claim @has_closed_job(old self, task, job_end, finished_at: none)
  claim not @contexts[task].has_just_worked

  edit log = @job_logs[task] else panic("only a periodic task may close a job")
  log.close(job_end)
  if log.release > u64(@now) { @kernel.sleep(task, Int(log.release - u64(@now))) }
  @contexts[task].outcome = :done
}

// Ends the task, whether or not it's periodic. If it is, its current job is its last.
fn Scheduler.finish(edit self, task: u32, job_end: Ticks) {
  proved require @can_close_job(task, job_end)
  claim @only_affects(old self, task, nobody, nobody, nobody) and @outcome(task) is :done
  claim @kernel.activity(task) == :finished and @waits_as_asked(task, :forever)
  claim @has_closed_job(old self, task, job_end, finished_at: @now)
  claim not @contexts[task].has_just_worked

  if edit @job_logs[task] is some(log) {
    log.close(job_end)
    log.finish(@now)
  }

  @kernel.finish(task)
  @contexts[task].outcome = :done
}
