// Who runs, how long work takes, what a task is told and how a run ends.
//
// `take_turn` also claims that each turn calls your function once, with the truth, and takes the
// action that it returns.
part of punctual

// The task that runs is always a most urgent ready one. `take_turn` requires that it has the turn.
pub proof fn a_most_urgent_task_runs<Task: Owned, Message: Owned>(
  scheduler: Scheduler<Task, Message>,
  task: TaskId,
) {
  require scheduler.has(task)
  claim if scheduler.running() is some(running) { scheduler.status(running) == :ready }
  claim if scheduler.status(task) == :ready {
    scheduler.running() is some(running) and scheduler.priority(running) >= scheduler.priority(task)
  }
}

// Only `:work` takes time, and it takes just what it asked for. `Scheduler.act` claims this of
// every action.
spec fn Scheduler.charges_for_work(
  self,
  before: Scheduler<Task, Message>,
  task: u32,
  action: Action<Message>,
) -> Bool {
  ticks = if action is :work(asked) { asked } else { 0 }
  @now >= before.now and @kernel.processor.has_taken_on(before.kernel.processor, task, ticks)
}

// An action that can't be refused is `:done`, and no other task's news changes unless this action
// ends its wait. `Scheduler.act` claims this of every action that succeeds.
spec fn Scheduler.keeps_the_news(
  self,
  before: Scheduler<Task, Message>,
  task: u32,
  action: Action<Message>,
) -> Bool {
  require @has_setup_of(before) and task < @task_count()

  (action is :lock(_, _) | :send(_, _, _) | :receive(_, _) or @outcome(task) is :done)
    and every other in 0..@task_count() {
      other == task
        or identical(@outcome(other), before.outcome(other))
        or (before.kernel.activity(other) != :ready and @kernel.activity(other) == :ready)
    }
}

// `Scheduler.act` claims that it fails just for these, and that it then changes nothing.
spec fn Scheduler.is_misuse(self, task: u32, action: Action<Message>) -> Bool {
  match action {
    :unlock(id) => @kernel.owner_of(id.index) != task
    :close_job if @job_logs.get(task) is not some(some(_)) => true
    :close_job | :finish => any lock in 0..@kernel.lock_count() { @kernel.owner_of(lock) == task }
    else => false
  }
}

// The clock reads `until`, and no turn is left to take at that tick. `run` and `step` claim
// this.
spec fn Scheduler.has_reached(self, until: Int) -> Bool {
  @now == until and not @kernel.processor.is_turn_due()
}

// What `run` returns is true of the tasks.
spec fn Scheduler.is_described_by(self, progress: Progress) -> Bool {
  is_finished = every task in 0..@task_count() { @kernel.activity(task) == :finished }
  can_move = any task in 0..@task_count() {
    @kernel.activity(task) == :ready or @kernel.processor.deadline(task) != no_deadline
  }

  progress
    == if is_finished {
      Progress.finished
    } else if can_move {
      Progress.ongoing
    } else {
      Progress.stuck
    }
}
