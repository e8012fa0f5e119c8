// The timing figures. Each counts up to the present tick, including whatever is still going on.
part of punctual

pub type Times = accounts.Times

// Returns where the task's time went.
pub fn Scheduler.times(self, task: TaskId) -> Times { @kernel.processor.times(@names.task(task)) }

// Returns for how many ticks no task was running.
pub fn Scheduler.idle_ticks(self) -> Ticks { @kernel.processor.idle_ticks() }
