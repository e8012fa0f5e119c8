// Periodic tasks, and closing their jobs.
part of punctual

pub type PositiveTicks = jobs.PositiveTicks

pub type Schedule = jobs.Schedule

// The task sleeps until its first release, as though it began that sleep before any task's turn.
// It ends each job with `:close_job`.
pub fn Setup.add_periodic_task(
  edit self,
  take name: Text,
  priority: Priority,
  take state: Task,
  schedule: Schedule,
) -> TaskId {
  claim result.index == old @priorities.size and @priorities == old @priorities + [u16(priority)]
  claim @names.tasks.has(result.index, result.seal)
    and @job_logs[result.index]?.schedule == schedule

  id = @add_task(name, priority, state)
  @job_logs[id.index] = JobLog.new(schedule)
  id
}

// A task only has a turn once its job has been released, so `of` never gives none there. Unlike a
// conversion's guard, it costs nothing if your function doesn't look at the release.
inline fn Scheduler.release(self, task: u32) -> Ticks? { Ticks.of(try @job_logs[task]?.release) }

// When the task's job ended, if it's closed now. A task may be preempted just as its work is done,
// or by the heir to a lock that it then releases, and that doesn't make the job any later.
fn Scheduler.job_end(self, task: u32) -> Ticks {
  proved require task < @task_count()

  if @contexts[task].has_just_worked { @kernel.processor.work_ended(task) } else { @now }
}

fn Scheduler.close_job(edit self, task: u32) fails Misuse {
  proved require @kernel.can_act(task)
  claim fails == (old self).is_misuse(task, :close_job)
  claim @only_affects(old self, task, nobody, nobody, nobody)
  claim if fails {
    identical(self, old self)
  } else {
    @outcome(task) is :done
      and @kernel.sleeps_until(task, @release_of(task))
      and @has_closed_job(old self, task, finished_at: none)
      and not @contexts[task].has_just_worked
  }

  end = @job_end(task)
  edit log = @job_logs[task] else fail Misuse.closed_without_period(@names.task_id(task))
  if @kernel.owns_a_lock(task) {
    fail Misuse.closed_while_owning(@names.task_id(task), @foremost_lock(task))
  }

  log.close(end, finished_at: none)
  @contexts[task].has_just_worked = false
  @contexts[task].outcome = :done
  if log.release > u64(@now) { @kernel.sleep(task, Int(log.release - u64(@now))) }
}
