// The scheduler's rules, in the words that its claims use. None of them is compiled.
//
// Each subject has a file in rules/, with its promises first and their helpers after them.
//
//   turns.stet      Who runs, work, what a task is told, misuses and the end of a run
//   locks.stet      Owners, inherited priorities and deadlocks
//   messages.stet   Sending, receiving and posting
//   waits.stet      Sleeps and timeouts
//   jobs.stet       Releases, a job's end, and closed and overdue jobs
//   stopping.stet   Stopping a task, and staying finished
//   setup.stet      What a Setup and a scheduler keep of what was added
//
// The rule for where each tick is counted is `Tally.after` in accounts.stet, and those on panics
// and allocation are in proved.stet. This file has just the words that several subjects share.
part of punctual

spec fn Scheduler.task_count(self) -> Int { @contexts.size }

spec fn Scheduler.has(self, task: TaskId) -> Bool { @names.tasks.has(task.index, task.seal) }

// The priority that the task was added with.
spec fn Scheduler.own_priority(self, task: Int) -> Int {
  require 0 <= task < @task_count()

  @priority_of_rank[@kernel.own_rank(task)]
}

// What the task will be told on its next turn.
spec fn Scheduler.outcome(self, task: Int) -> Outcome<Message> {
  require 0 <= task < @task_count()

  @contexts[task].outcome
}

// Nothing has changed for any task but these two, of which the second has been woken, or for any
// other lock or mailbox. Each may be nobody.
spec fn Scheduler.only_affects(
  self,
  before: Scheduler<Task, Message>,
  task: u32,
  woken: u32,
  lock: u32,
  mailbox: u32,
) -> Bool {
  @has_setup_of(before)
    and @now == before.now
    and @kernel.processor.has_same_work(before.kernel.processor)
    and (woken == nobody or (woken < @task_count() and @kernel.activity(woken) == :ready))
    and (every other in 0..@task_count() {
      other == task
        or other == woken
        or (@kernel.has_same_wait(before.kernel, other)
          and identical(@outcome(other), before.outcome(other)))
    })
    and (every other in 0..@task_count() {
      other == task or @contexts[other].has_just_worked == before.contexts[other].has_just_worked
    })
    and (every other in 0..@kernel.lock_count() {
      other == lock or @kernel.owner_of(other) == before.kernel.owner_of(other)
    })
    and every other in 0..@mailboxes.size {
      other == mailbox or identical(@mailboxes[other], before.mailboxes[other])
    }
}
