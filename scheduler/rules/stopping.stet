// When a task can be stopped, what that does, and that it then stays finished.
//
// `stop` also claims that a refusal changes nothing, and that no stop loses an accepted message or
// leaves a stopped task with a lock.
part of punctual

// The task owns a lock, or has taken a message that it hasn't been told of. `stop` claims that
// it refuses just such a task, unless that has finished.
spec fn Scheduler.holds_something(self, task: u32) -> Bool {
  require task < @task_count()

  @outcome(task) is :received(_)
    or any lock in 0..@kernel.lock_count() { @kernel.owner_of(lock) == task }
}

// The task is finished, with no work, timer or unsent message left. It keeps its state, its times
// and its jobs, and the others can have changed in nothing but what they inherit. `stop` claims
// this of every stop that takes effect.
spec fn Scheduler.has_stopped(self, before: Scheduler<Task, Message>, task: u32) -> Bool {
  @has_setup_of(before)
    and task < @task_count()
    and @kernel.activity(task) == :finished
    and @kernel.processor.deadline(task) == no_deadline
    and @outcome(task) is :done
    and @kernel.processor.has_dropped_work(before.kernel.processor, task)
    and @kernel.processor.has_counted_since(before.kernel.processor)
    and @kernel.keeps_all_but(before.kernel, task, nobody)
    and identical(@job_logs, before.job_logs)
    and identical(@deadlocks, before.deadlocks)
    and identical(@contexts[task].state, before.contexts[task].state)
    and every other in 0..@task_count() {
      other == task or identical(@contexts[other], before.contexts[other])
    }
}

// A task that has finished or been stopped stays so, and `take_turn` only resumes one that's ready.
// Every method claims this.
spec fn Scheduler.revives_nobody(self, before: Scheduler<Task, Message>) -> Bool {
  @task_count() == before.task_count() and every task in 0..@task_count() {
    before.kernel.activity(task) != :finished or @kernel.activity(task) == :finished
  }
}
