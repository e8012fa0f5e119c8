// The actions that a task mustn't take.
part of punctual

// A mistake in a task, which makes `run` fail. The action isn't taken.
pub type Misuse =
  | unlocked_without_owning(TaskId, LockId)
  | finished_while_owning(TaskId, LockId)
  | closed_while_owning(TaskId, LockId)
  | closed_without_period(TaskId)

// It holds no names, since copying one would allocate. `name` and `lock_name` look them up.
Misuse is Shown {
  fn text(self) -> Text {
    match self {
      :unlocked_without_owning(task, lock) =>
        "task {task.index} tried to unlock lock {lock.index}, which it doesn't own"
      :finished_while_owning(task, lock) =>
        "task {task.index} tried to finish while it owned lock {lock.index}"
      :closed_while_owning(task, lock) =>
        "task {task.index} tried to close a job while it owned lock {lock.index}"
      :closed_without_period(task) => "task {task.index} tried to close a job, but isn't periodic"
    }
  }
}

// This comes before any part of an action, so a misuse changes nothing.
inline fn Scheduler.refuse_misuse(self, task: u32, action: Action<Message>) fails Misuse {
  proved require task < @task_count()
  claim fails == @is_misuse(task, action)

  match action {
    :unlock(lock) if @kernel.owner(@names.lock(lock)) != task =>
      fail Misuse.unlocked_without_owning(@names.task_id(task), lock)
    :close_job if @job_logs[task] is none => fail Misuse.closed_without_period(@names.task_id(task))
    :close_job if @kernel.owns_a_lock(task) =>
      fail Misuse.closed_while_owning(@names.task_id(task), @foremost_lock(task))
    // Unlocking for it would hand on whatever the lock guards, perhaps half changed.
    :finish if @kernel.owns_a_lock(task) =>
      fail Misuse.finished_while_owning(@names.task_id(task), @foremost_lock(task))
    else => {}
  }
}
