// The scheduler's rules, in the words that its claims use. None of this is compiled.
part of punctual

// The task that runs is always a most urgent ready one. `take_turn` requires that it has the turn.
pub proof fn a_most_urgent_task_runs<Task: Owned, Message: Owned>(
  scheduler: Scheduler<Task, Message>,
  task: TaskId,
) {
  require scheduler.has(task)
  claim if scheduler.running() is some(running) { scheduler.status(running) == :ready }
  claim if scheduler.status(task) == :ready {
    scheduler.running() is some(running) and scheduler.priority(running) >= scheduler.priority(task)
  }
}

// A task's priority is the highest of its own and those of all the tasks that wait on it.
pub proof fn priorities_match_a_recalculation<Task: Owned, Message: Owned>(
  scheduler: Scheduler<Task, Message>,
  task: TaskId,
) {
  require scheduler.has(task)

  kernel = scheduler.kernel
  claim every other in 0..scheduler.task_count() {
    if kernel.inheritance and kernel.leads_to(other, task.index) {
      scheduler.priority(task) >= scheduler.own_priority(other)
    }
  } by {
    inherits_from_all(kernel, other, task.index)
  }

  claim any other in 0..scheduler.task_count() {
    kernel.leads_to(other, task.index) and scheduler.priority(task) == scheduler.own_priority(other)
  }

  claim kernel.inheritance or scheduler.priority(task) == scheduler.own_priority(task.index)

  inherits_from_one(kernel, task.index)
}

// `leads_to` follows just the chains that `status` and `owner` show, and none of them is a cycle.
pub proof fn tasks_never_wait_in_a_cycle<Task: Owned, Message: Owned>(
  scheduler: Scheduler<Task, Message>,
  task: TaskId,
  other: TaskId,
) {
  require scheduler.has(task) and scheduler.has(other)

  kernel = scheduler.kernel
  claim if scheduler.status(task) is :locking(lock) {
    scheduler.owner(lock) is some(owner)
      and not kernel.leads_to(owner.index, task.index)
      and kernel.leads_to(task.index, other.index)
        == (task == other or kernel.leads_to(owner.index, other.index))
  } else {
    kernel.leads_to(task.index, other.index) == (task == other)
  }
}

// A task that has a deadline is only ever waiting before it. `keeps_deadlines` says what that is.
pub proof fn no_wait_outlasts_its_timeout<Task: Owned, Message: Owned>(
  scheduler: Scheduler<Task, Message>,
  task: TaskId,
) {
  require scheduler.has(task)

  deadline = scheduler.kernel.processor.deadline(task.index)
  claim deadline == no_deadline or scheduler.now < deadline
}

// No lock has two owners. A task is only told `:locked` if it now owns the lock that it asked for,
// and it stays the owner until it unlocks. `Scheduler.act` claims this of every action.
spec fn Scheduler.keeps_locks_exclusive(
  self,
  before: Scheduler<Task, Message>,
  task: u32,
  action: Action<Message>,
) -> Bool {
  require @task_count() == before.task_count()

  (every lock in 0..before.kernel.lock_count() {
    owner = before.kernel.owner_of(lock)
    owner == nobody
      or @kernel.owner_of(lock) == owner
      or (owner == task and action is :unlock(id) and id.index == lock)
  })
    and every told in 0..@task_count() {
      if @outcome(told) is :locked and before.outcome(told) is not :locked {
        if told == task {
          action is :lock(id, _) and @kernel.owner_of(id.index) == task
        } else {
          before.kernel.activity(told) == :locking
            and @kernel.owner_of(before.kernel.awaited(told)) == told
        }
      }
    }
}

// A free lock is always granted, and an unlocked one goes to a most urgent waiter. A request is
// only refused if it would close a cycle. `Scheduler.act` claims this of every action that
// succeeds.
spec fn Scheduler.hands_out_locks(
  self,
  before: Scheduler<Task, Message>,
  task: u32,
  action: Action<Message>,
) -> Bool {
  require @has_setup_of(before) and task < @task_count()

  match action {
    :lock(lock, _) => {
      owner = before.kernel.owner_of(lock.index)
      match @outcome(task) {
        :locked => owner == nobody
        :timed_out => owner != nobody
        :deadlock => owner != nobody and before.kernel.leads_to(owner, task)
        else => false
      }
    }
    :unlock(lock) => lock.index < @kernel.lock_count() and {
      heir = before.kernel.front(:locking, lock.index)
      @kernel.owner_of(lock.index) == heir
        and @outcome(task) is :done
        and (heir == nobody or @outcome(heir) is :locked)
    }
    else => @outcome(task) is not :deadlock
  }
}

// Each refused request is counted and recorded, and the record then stays until the next one.
// `Scheduler.act` claims this of every action.
spec fn Scheduler.records_deadlocks(
  self,
  before: Scheduler<Task, Message>,
  task: u32,
  action: Action<Message>,
) -> Bool {
  require task < @task_count()

  if action is :lock(lock, _) and @outcome(task) is :deadlock {
    @deadlocks.has_recorded(before.deadlocks, @kernel, task, lock.index)
  } else {
    identical(@deadlocks, before.deadlocks)
  }
}

// No message is lost, duplicated or reordered. `Scheduler.act` claims this of every action.
spec fn Scheduler.keeps_messages_in_order(
  self,
  before: Scheduler<Task, Message>,
  task: u32,
  action: Action<Message>,
) -> Bool {
  require @has_setup_of(before) and task < @task_count()

  match action {
    :send(mailbox, message, _) => @has_sent(before, task, mailbox.index, message)
    :receive(mailbox, _) => @has_received(before, task, mailbox.index)
    else => identical(@mailboxes, before.mailboxes) and every other in 0..@task_count() {
      identical(@outcome(other), before.outcome(other))
        or not (is_mail(@outcome(other)) or is_mail(before.outcome(other)))
    }
  }
}

// A sender is told `:sent` if its message was accepted, and otherwise has that message back.
spec fn Scheduler.has_sent(
  self,
  before: Scheduler<Task, Message>,
  task: u32,
  mailbox: u32,
  message: Message,
) -> Bool {
  task < @task_count() and match @outcome(task) {
    :sent => @has_offered(before, task, mailbox, message, true)
    :unsent(refused) =>
      @has_offered(before, task, mailbox, message, false) and identical(refused, message)
    else => false
  }
}

// A message is accepted just if there's room or a receiver. What was in the mailbox, and then that
// message, is what the first receiver has been given, and then what's in the mailbox now.
spec fn Scheduler.has_offered(
  self,
  before: Scheduler<Task, Message>,
  sender: u32,
  mailbox: u32,
  message: Message,
  is_accepted: Bool,
) -> Bool {
  if not (@has_setup_of(before) and mailbox < @mailboxes.size) { return false }
  receiver = before.kernel.front(:receiving, mailbox)
  accepted: [Message?] = if is_accepted { [some(message)] } else { [] }
  is_accepted == (receiver != nobody or before.has_room(mailbox))
    and identical(
      before.mailboxes[mailbox].items() + accepted,
      @received_by(receiver) + @mailboxes[mailbox].items(),
    )
    and (receiver == nobody or @outcome(receiver) is :received(_))
    and @only_affects(before, sender, receiver, nobody, mailbox)
}

// What was in the mailbox, and then the first waiting sender's message, is what the task has been
// given, and then what's in the mailbox now. It's only given nothing if there was nothing.
spec fn Scheduler.has_received(
  self,
  before: Scheduler<Task, Message>,
  task: u32,
  mailbox: u32,
) -> Bool {
  if not (@has_setup_of(before) and mailbox < @mailboxes.size and task < @task_count()) {
    return false
  }

  sender = before.kernel.front(:sending, mailbox)
  offered = before.mailboxes[mailbox].items() + before.unsent_by(sender)
  identical(offered, @received_by(task) + @mailboxes[mailbox].items())
    and (if offered.size == 0 {
      @outcome(task) is :timed_out
    } else {
      @outcome(task) is :received(_)
    })
    and (sender == nobody or @outcome(sender) is :sent)
    and @only_affects(before, task, sender, nobody, mailbox)
}

// Only `:work` takes time, and it takes just what it asked for. `Scheduler.act` claims this of
// every action.
spec fn Scheduler.charges_for_work(
  self,
  before: Scheduler<Task, Message>,
  task: u32,
  action: Action<Message>,
) -> Bool {
  ticks = if action is :work(asked) { asked } else { 0 }
  @now >= before.now and @kernel.processor.has_taken_on(before.kernel.processor, task, ticks)
}

// An action that can't be refused is `:done`, and no other task's news changes unless this action
// ends its wait. `Scheduler.act` claims this of every action that succeeds.
spec fn Scheduler.keeps_the_news(
  self,
  before: Scheduler<Task, Message>,
  task: u32,
  action: Action<Message>,
) -> Bool {
  require @has_setup_of(before) and task < @task_count()

  (action is :lock(_, _) | :send(_, _, _) | :receive(_, _) or @outcome(task) is :done)
    and every other in 0..@task_count() {
      other == task
        or identical(@outcome(other), before.outcome(other))
        or (before.kernel.activity(other) != :ready and @kernel.activity(other) == :ready)
    }
}

// Just closing and finishing count a job, and then only that task's current one, which ended now or
// else with its last work. `Scheduler.act` claims this of every action that succeeds.
spec fn Scheduler.counts_jobs(
  self,
  before: Scheduler<Task, Message>,
  task: u32,
  action: Action<Message>,
) -> Bool {
  require @has_setup_of(before) and task < @task_count()

  has_just_worked = before.contexts[task].has_just_worked
  end = if has_just_worked { before.kernel.processor.work_end(task) } else { before.now }
  match action {
    :close_job => @has_closed_job(before, task, end, finished_at: none)
    :finish => @has_closed_job(before, task, end, finished_at: before.now)
    else => identical(@job_logs, before.job_logs)
  }
}

// If the task is periodic, it has closed one more job, which ended at `end`.
spec fn Scheduler.has_closed_job(
  self,
  before: Scheduler<Task, Message>,
  task: u32,
  end: Int,
  finished_at: Ticks?,
) -> Bool {
  if not (task < @task_count() and @task_count() == before.task_count()) { return false }
  (every other in 0..@task_count() {
    other == task or identical(@job_logs[other], before.job_logs[other])
  })
    and match (@job_logs[task], before.job_logs[task]) {
      (some(log), some(was)) => log.has_closed_one(was, end, finished_at)
      (none, none) => true
      else => false
    }
}

// It's the task's turn, its next job has no work noted, and `end` isn't before this one's release.
spec fn Scheduler.can_close_job(self, task: u32, end: Int) -> Bool {
  @kernel.can_act(task) and not @contexts[task].has_just_worked and @release_of(task) <= end
}

// A task has just worked from when it asks to work until it does anything but unlock.
// `Scheduler.act` claims this of every action that succeeds.
spec fn Scheduler.notes_work(
  self,
  before: Scheduler<Task, Message>,
  task: u32,
  action: Action<Message>,
) -> Bool {
  require @has_setup_of(before) and task < @task_count()

  (every other in 0..@task_count() {
    other == task or @contexts[other].has_just_worked == before.contexts[other].has_just_worked
  })
    and match action {
      :work(_) => @contexts[task].has_just_worked and @kernel.processor.work_end(task) == @now
      :unlock(_) => @contexts[task].has_just_worked == before.contexts[task].has_just_worked
        and @kernel.processor.work_end(task) == before.kernel.processor.work_end(task)
      else => not @contexts[task].has_just_worked
    }
}

// A periodic task sleeps until its current job is released, so no job ends before it began. Its log
// only says that it has finished once it has.
spec fn is_in_step(log: JobLog, kernel: Kernel, task: Int, has_just_worked: Bool) -> Bool {
  0 <= task < kernel.task_count()
    and (kernel.activity(task) == :finished
      or (log.finished_at is none
        and if has_just_worked {
          log.release <= kernel.processor.work_end(task) and log.release <= kernel.processor.now
        } else {
          log.release <= kernel.processor.now or kernel.sleeps_until(task, log.release)
        }))
}

// This is when the task's first job that isn't closed was released, or none if it isn't periodic.
spec fn Scheduler.is_current_release(self, task: u32, release: Ticks?) -> Bool {
  if @job_logs.get(task) is some(some(log)) {
    release is some(time)
      and time == jobs.release_of(log.schedule, log.history.size)
      and time <= @now
  } else {
    release is none
  }
}

// The clock reads `until`, and no turn is left to take at that tick.
spec fn Scheduler.has_reached(self, until: Int) -> Bool {
  @now == until and not @kernel.processor.is_turn_due()
}

// If the task waits, its deadline is the one that it asked for, and no other task's is moved.
// `Scheduler.act` claims this of every action that succeeds.
spec fn Scheduler.keeps_deadlines(
  self,
  before: Scheduler<Task, Message>,
  task: u32,
  action: Action<Message>,
) -> Bool {
  require @has_setup_of(before) and task < @task_count()

  is_as_asked = match action {
    :lock(_, limit) | :send(_, _, limit) | :receive(_, limit) => @waits_as_asked(task, limit)
    :sleep(ticks) => @waits_as_asked(task, :after(ticks))
    :sleep_until(time) => @waits_as_asked(task, :after(max(time - before.now, 0)))
    :close_job => @kernel.sleeps_until(task, @release_of(task))
    :work(_) | :give_way | :unlock(_) => @waits_as_asked(task, :after(0))
    :finish => @waits_as_asked(task, :forever)
  }

  is_as_asked and every other in 0..@task_count() {
    other == task
      or @kernel.has_same_wait(before.kernel, other)
      or (@kernel.activity(other) == :ready and @outcome(other) is :locked | :sent | :received(_))
  }
}

// The task waits just if it has to, unless its timeout is 0, and then has that deadline.
spec fn Scheduler.waits_as_asked(self, task: u32, timeout: Timeout) -> Bool {
  if task >= @task_count() { return false }
  is_answered = @outcome(task) is :locked | :deadlock | :sent | :received(_)
  if is_answered or timeout == :after(0) {
    @kernel.activity(task) == :ready
  } else {
    @kernel.activity(task) != :ready
      and @kernel.processor.deadline(task) == deadline_for(timeout, @now)
  }
}

// A task only waits for the lock or the mailbox that it named.
spec fn Scheduler.waits_in_the_right_place(self, task: u32, action: Action<Message>) -> Bool {
  require task < @task_count()

  @kernel.activity(task) == :ready or match action {
    :lock(lock, _) => @kernel.waits_for(task, :locking, lock.index)
    :send(mailbox, _, _) => @kernel.waits_for(task, :sending, mailbox.index)
    :receive(mailbox, _) => @kernel.waits_for(task, :receiving, mailbox.index)
    :sleep(_) | :sleep_until(_) | :close_job => @kernel.activity(task) == :sleeping
    :finish => @kernel.activity(task) == :finished
    :work(_) | :give_way | :unlock(_) => false
  }
}

spec fn Scheduler.is_ready_or_waits_for(self, task: u32, activity: Activity, awaited: u32) -> Bool {
  task < @task_count()
    and (@kernel.activity(task) == :ready or @kernel.waits_for(task, activity, awaited))
}

spec fn Scheduler.is_misuse(self, task: u32, action: Action<Message>) -> Bool {
  match action {
    :unlock(id) => @kernel.owner_of(id.index) != task
    :close_job if @job_logs.get(task) is not some(some(_)) => true
    :close_job | :finish => any lock in 0..@kernel.lock_count() { @kernel.owner_of(lock) == task }
    else => false
  }
}

// The task owns a lock, or has taken a message that it hasn't been told of.
spec fn Scheduler.holds_something(self, task: u32) -> Bool {
  require task < @task_count()

  @outcome(task) is :received(_)
    or any lock in 0..@kernel.lock_count() { @kernel.owner_of(lock) == task }
}

// The task is finished, with no work, timer or unsent message left. It keeps its state, its times
// and its jobs, and the others can have changed in nothing but what they inherit.
spec fn Scheduler.has_stopped(self, before: Scheduler<Task, Message>, task: u32) -> Bool {
  @has_setup_of(before)
    and task < @task_count()
    and @kernel.activity(task) == :finished
    and @kernel.processor.deadline(task) == no_deadline
    and @outcome(task) is :done
    and @kernel.processor.has_dropped_work(before.kernel.processor, task)
    and @kernel.processor.has_counted_since(before.kernel.processor)
    and @kernel.keeps_all_but(before.kernel, task, nobody)
    and identical(@job_logs, before.job_logs)
    and identical(@deadlocks, before.deadlocks)
    and identical(@contexts[task].state, before.contexts[task].state)
    and every other in 0..@task_count() {
      other == task or identical(@contexts[other], before.contexts[other])
    }
}

// A task that has finished or been stopped stays so, and `take_turn` only resumes one that's ready.
// Every method claims this.
spec fn Scheduler.revives_nobody(self, before: Scheduler<Task, Message>) -> Bool {
  @task_count() == before.task_count() and every task in 0..@task_count() {
    before.kernel.activity(task) != :finished or @kernel.activity(task) == :finished
  }
}

// An overdue job only stops being counted as overdue by being closed. Every method claims this.
spec fn Scheduler.keeps_overdue_jobs(self, before: Scheduler<Task, Message>) -> Bool {
  every task, entry in before.job_logs {
    if entry is some(was) {
      @job_logs.get(task) is some(some(log)) and log.keeps_overdue(was, before.now, @now)
    }
  }
}

spec fn Scheduler.is_described_by(self, progress: Progress) -> Bool {
  is_finished = every task in 0..@task_count() { @kernel.activity(task) == :finished }
  can_move = any task in 0..@task_count() {
    @kernel.activity(task) == :ready or @kernel.processor.deadline(task) != no_deadline
  }

  progress
    == if is_finished {
      Progress.finished
    } else if can_move {
      Progress.ongoing
    } else {
      Progress.stuck
    }
}

// Nothing has changed for any task but these two, of which the second has been woken, or for any
// other lock or mailbox. Each may be nobody.
spec fn Scheduler.only_affects(
  self,
  before: Scheduler<Task, Message>,
  task: u32,
  woken: u32,
  lock: u32,
  mailbox: u32,
) -> Bool {
  @has_setup_of(before)
    and @now == before.now
    and @kernel.processor.has_same_work(before.kernel.processor)
    and (woken == nobody or (woken < @task_count() and @kernel.activity(woken) == :ready))
    and (every other in 0..@task_count() {
      other == task
        or other == woken
        or (@kernel.has_same_wait(before.kernel, other)
          and identical(@outcome(other), before.outcome(other)))
    })
    and (every other in 0..@task_count() {
      other == task or @contexts[other].has_just_worked == before.contexts[other].has_just_worked
    })
    and (every other in 0..@kernel.lock_count() {
      other == lock or @kernel.owner_of(other) == before.kernel.owner_of(other)
    })
    and every other in 0..@mailboxes.size {
      other == mailbox or identical(@mailboxes[other], before.mailboxes[other])
    }
}

spec fn Scheduler.has_setup_of(self, before: Scheduler<Task, Message>) -> Bool {
  @kernel.has_setup_of(before.kernel)
    and identical(@names, before.names)
    and @priority_of_rank == before.priority_of_rank
    and @mailboxes.size == before.mailboxes.size
    and every index, mailbox in @mailboxes {
      mailbox.capacity() == before.mailboxes[index].capacity()
    }
}

// This doesn't call `is_full`, since a slip there would then change the code and its claims alike.
spec fn Scheduler.has_room(self, mailbox: u32) -> Bool {
  require mailbox < @mailboxes.size

  @mailboxes[mailbox].size < @mailboxes[mailbox].capacity()
}

// What had been added has kept its id, and its priority and schedule or its capacity.
spec fn Setup.extends(self, before: Setup<Task, Message>) -> Bool {
  @names.tasks.extends(before.names.tasks)
    and @names.locks.extends(before.names.locks)
    and @names.mailboxes.extends(before.names.mailboxes)
    and (every task, priority in before.priorities { @priorities[task] == priority })
    and (every task, log in before.job_logs { identical(@job_logs[task], log) })
    and every index, mailbox in before.mailboxes {
      @mailboxes[index].capacity() == mailbox.capacity()
    }
}

spec fn Scheduler.has(self, task: TaskId) -> Bool { @names.tasks.has(task.index, task.seal) }

spec fn Scheduler.task_count(self) -> Int { @contexts.size }

// The priority that the task was added with.
spec fn Scheduler.own_priority(self, task: Int) -> Int {
  require 0 <= task < @task_count()

  @priority_of_rank[@kernel.own_rank(task)]
}

// What the task will be told on its next turn.
spec fn Scheduler.outcome(self, task: Int) -> Outcome<Message> {
  require 0 <= task < @task_count()

  @contexts[task].outcome
}

// When the task's current job is released, or 0 if it isn't periodic.
spec fn Scheduler.release_of(self, task: Int) -> Int {
  if @job_logs.get(task) is some(some(log)) { log.release } else { 0 }
}

spec fn first_release(log: JobLog?) -> Int { log?.schedule.first_release else 0 }

spec fn Scheduler.received_by(self, task: u32) -> [Message?] {
  if task < @task_count() and @outcome(task) is :received(message) { [some(message)] } else { [] }
}

spec fn Scheduler.unsent_by(self, task: u32) -> [Message?] {
  if task < @task_count() and @outcome(task) is :unsent(message) { [some(message)] } else { [] }
}

spec fn is_mail<Message: Owned>(outcome: Outcome<Message>) -> Bool {
  outcome is :sent | :unsent(_) | :received(_)
}

// Each priority is below the one before it.
spec fn is_ranking(priorities: [u16]) -> Bool {
  (every priority in priorities { priority < rank_count }) and every later in 0..priorities.size {
    every earlier in 0..later { priorities[earlier] > priorities[later] }
  }
}

proof fn ranking_fits(priorities: [u16]) {
  require is_ranking(priorities)
  claim priorities.size <= rank_count

  pigeonhole_in_range(priorities, priority => Int(priority), 0, rank_count)
}
