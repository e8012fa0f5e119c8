// The timing figures. Each counts up to the present tick, including whatever is still going on.
part of punctual

pub type Times = accounts.Times
pub type Jobs = jobs.Jobs
pub type Responses = jobs.Responses

// Returns how the task's jobs have gone, or none if it isn't periodic.
pub fn Scheduler.jobs(self, task: TaskId) -> Jobs? {
  log = try @job_logs[@names.task(task)]
  log.figures(@now, has_finished: @status(task) == :finished)
}

// Returns where the task's time went.
pub fn Scheduler.times(self, task: TaskId) -> Times { @kernel.processor.times(@names.task(task)) }

// Returns for how many ticks no task was running.
pub fn Scheduler.idle_ticks(self) -> Ticks { @kernel.processor.idle_ticks() }
