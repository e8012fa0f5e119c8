// Stopping a task from outside, to see how the others cope.
part of punctual

// Why a task can't be stopped yet.
pub type StopRefused =
  | owns_lock(TaskId, LockId)  // What the lock guards may be half changed.
  | holds_message(TaskId)      // It has taken a message, which only its next turn can deliver.

StopRefused is Shown {
  fn text(self) -> Text {
    match self {
      :owns_lock(task, lock) => "task {task.index} can't be stopped while it owns lock {lock.index}"
      :holds_message(task) =>
        "task {task.index} can't be stopped until it's told of the message that it has taken"
    }
  }
}

// Finishes a task from outside, between runs or steps, unless it has finished already. Its work,
// its wait and any message that it's still trying to send are dropped. No job is closed, so a
// periodic task's go on falling overdue.
pub fn Scheduler.stop(edit self, task: TaskId) fails StopRefused {
  spec had_finished = (old @kernel).activity(task.index) == :finished

  claim fails == (not had_finished and (old self).holds_something(task.index))
  claim if fails or had_finished { identical(self, old self) }
  claim if succeeds and not had_finished { @has_stopped(old self, task.index) }

  // Whatever the reasons to refuse, no accepted message is lost, and no stopped task keeps a lock.
  claim identical(@mailboxes, old @mailboxes) and every other in 0..@task_count() {
    identical(@received_by(u32(other)), (old self).received_by(u32(other)))
  }

  claim every lock in 0..@kernel.lock_count() {
    @kernel.owner_of(lock) == (old @kernel).owner_of(lock)
      and (fails or had_finished or @kernel.owner_of(lock) != task.index)
  }

  index = @names.task(task)
  if @kernel.processor.blocks[index].activity == :finished { return }
  if @kernel.owns_a_lock(index) { fail StopRefused.owns_lock(task, @foremost_lock(index)) }

  // The message can't go back, since its mailbox may have filled up or given out a later one.
  if @contexts[index].outcome is :received(_) { fail StopRefused.holds_message(task) }

  @kernel.stop(index)
  @contexts[index].outcome = :done  // This drops a message that was unsent.
}
