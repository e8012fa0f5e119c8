// What a task sleeps or waits for, and for how long. A deadline here is when a wait runs out, and
// has nothing to do with a job's.
//
// `advance_to_next_turn` also claims that time ends no wait before its deadline.
part of punctual

// A task that has a deadline is only ever waiting before it. `keeps_deadlines` says what that is.
pub proof fn no_wait_outlasts_its_timeout<Task: Owned, Message: Owned>(
  scheduler: Scheduler<Task, Message>,
  task: TaskId,
) {
  require scheduler.has(task)

  deadline = scheduler.kernel.processor.deadline(task.index)
  claim deadline == no_deadline or scheduler.now < deadline
}

// If the task waits, its deadline is the one that it asked for, and no other task's is moved.
// `Scheduler.act` claims this of every action that succeeds.
spec fn Scheduler.keeps_deadlines(
  self,
  before: Scheduler<Task, Message>,
  task: u32,
  action: Action<Message>,
) -> Bool {
  require @has_setup_of(before) and task < @task_count()

  is_as_asked = match action {
    :lock(_, limit) | :send(_, _, limit) | :receive(_, limit) => @waits_as_asked(task, limit)
    :sleep(ticks) => @waits_as_asked(task, :after(ticks))
    :sleep_until(time) => @waits_as_asked(task, :after(max(time - before.now, 0)))
    :close_job => @kernel.sleeps_until(task, @release_of(task))
    :work(_) | :give_way | :unlock(_) => @waits_as_asked(task, :after(0))
    :finish => @waits_as_asked(task, :forever)
  }

  is_as_asked and every other in 0..@task_count() {
    other == task
      or @kernel.has_same_wait(before.kernel, other)
      or (@kernel.activity(other) == :ready and @outcome(other) is :locked | :sent | :received(_))
  }
}

// A task only waits for the lock or the mailbox that it named. `Scheduler.act` claims this of every
// action.
spec fn Scheduler.waits_in_the_right_place(self, task: u32, action: Action<Message>) -> Bool {
  require task < @task_count()

  @kernel.activity(task) == :ready or match action {
    :lock(lock, _) => @kernel.waits_for(task, :locking, lock.index)
    :send(mailbox, _, _) => @kernel.waits_for(task, :sending, mailbox.index)
    :receive(mailbox, _) => @kernel.waits_for(task, :receiving, mailbox.index)
    :sleep(_) | :sleep_until(_) | :close_job => @kernel.activity(task) == :sleeping
    :finish => @kernel.activity(task) == :finished
    :work(_) | :give_way | :unlock(_) => false
  }
}

// The task waits just if it has to, unless its timeout is 0, and then has that deadline.
spec fn Scheduler.waits_as_asked(self, task: u32, timeout: Timeout) -> Bool {
  if task >= @task_count() { return false }
  is_answered = @outcome(task) is :locked | :deadlock | :sent | :received(_)
  if is_answered or timeout == :after(0) {
    @kernel.activity(task) == :ready
  } else {
    @kernel.activity(task) != :ready
      and @kernel.processor.deadline(task) == deadline_for(timeout, @now)
  }
}

spec fn Scheduler.is_ready_or_waits_for(self, task: u32, activity: Activity, awaited: u32) -> Bool {
  task < @task_count()
    and (@kernel.activity(task) == :ready or @kernel.waits_for(task, activity, awaited))
}
