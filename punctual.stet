// A fixed-priority preemptive scheduler on a virtual clock.
//
// Describe the tasks in a `Setup`, `start` it, and `run` the scheduler with a function that resumes
// a task. That function is told how the task's last action went, and returns its next one.

pub module

part scheduler/ids, scheduler/locks, scheduler/deadlocks, scheduler/mailboxes, scheduler/misuse
part scheduler/periodic, scheduler/stopping, scheduler/figures
part scheduler/rules, scheduler/rules/turns, scheduler/rules/locks, scheduler/rules/messages
part scheduler/rules/waits, scheduler/rules/jobs, scheduler/rules/stopping, scheduler/rules/setup

import unicode { Align, format_table }
import ./accounts
import ./counts { counted }
import ./jobs { JobLog }
import ./kernel { Kernel, inherits_from_all, inherits_from_one }
import ./processor { deadline_for, no_deadline }
import ./names { Names }
import ./blocks { Activity, nobody }
import ./rank_set { Rank, rank_count }
import ./ring { Ring }

// From 0 to 4095. A larger number is more urgent.
pub type Priority = Int where 0 <= it < rank_count

// A time on the virtual clock, which starts at 0, or a length of time.
pub type Ticks = processor.Ticks

// How long a task is willing to wait: `:forever` or `:after(ticks)`. `:after(0)` doesn't wait.
pub type Timeout = processor.Timeout

// What a task does next. Only `work` uses the processor's time.
pub type Action<Message: Owned> =
  | work(Ticks)                        // Computes for this long. It can be preempted at any tick.
  | sleep(Ticks)                       // Waits for this long.
  | sleep_until(Ticks)                 // Waits for this time, unless it has already come.
  | give_way                           // Goes behind the other ready tasks of its priority.
  | lock(LockId, Timeout)              // Takes a lock, waiting for it if another task owns it.
  | unlock(LockId)                     // Lets go of a lock that the task owns.
  | send(MailboxId, Message, Timeout)  // Sends a message, waiting for room if need be.
  | receive(MailboxId, Timeout)        // Takes the oldest message, waiting for one if need be.
  | close_job                          // Ends a periodic task's job, and sleeps until the next.
  | finish                             // Ends the task, and any job. It mustn't own any locks.

// How a task's last action went.
pub type Outcome<Message: Owned> =
  | started            // This is the task's first turn.
  | done               // It has worked, slept, given way, unlocked or closed a job.
  | locked             // It owns the lock.
  | timed_out          // It didn't get the lock, or a message, in time.
  | deadlock           // It didn't get the lock, because waiting would have closed a cycle.
  | sent               // The mailbox accepted its message.
  | unsent(Message)    // The mailbox had no room in time, so here's the message back.
  | received(Message)  // It has taken this message.
  | failed             // Its last turn made `run` fail, and no action was taken.

// What a task is told when it's resumed.
pub data Turn<Message: Owned> {
  task: TaskId,
  now: Ticks,
  outcome: Outcome<Message>,
  release: Ticks? = none,  // When its current job was released, if it's periodic.
}

// What a task is doing. The running task is one of the ready ones, and a stopped one is finished.
pub type Status =
  | ready
  | sleeping
  | locking(LockId)
  | sending(MailboxId)
  | receiving(MailboxId)
  | finished

// How things stand at the end of a run.
pub type Progress =
  | ongoing   // Some task is ready, or will be when its time comes.
  | stuck     // The tasks that are left are all waiting, with no timeout. Only `post` can help.
  | finished  // Every task has finished or been stopped.

// What a task is resumed with. Its id's seal is here too, to save looking that up on every turn.
type Context<Task: Owned, Message: Owned> {
  seal: u32,
  // Whether its current job has done some work, and nothing since then but unlock. Only
  // `note_work` changes it.
  has_just_worked: Bool = false,
  state: Task,
  outcome: Outcome<Message> = :started,
}

// Collects what a scheduler will need. `Task` is your own type for what a task remembers between
// its turns, and `Message` is your own type for what mailboxes carry.
pub type Setup<Task: Owned, Message: Owned> {
  contexts: List<Context<Task, Message>>,
  priorities: List<u16>,
  job_logs: List<JobLog?>,
  mailboxes: List<Ring<Message>>,
  names: Directory,
}
  claim @contexts.size == @priorities.size == @job_logs.size == @names.tasks.count()
  claim @mailboxes.size == @names.mailboxes.count()
  claim every task, context in @contexts { @names.tasks.has(u32(task), context.seal) }
  claim every context in @contexts { context.outcome is :started and not context.has_just_worked }
  claim every entry in @job_logs {
    if entry is some(log) { log.history.size == 0 and log.finished_at is none }
  }
  claim every priority in @priorities { priority < rank_count }
  claim every mailbox in @mailboxes { mailbox.size == 0 }
  claim every method { @extends(old self) }

pub fn Setup.new() -> Setup<Task, Message> {
  Setup {
    contexts: [],
    priorities: [],
    job_logs: [],
    mailboxes: [],
    names: Directory { tasks: Names.new(), locks: Names.new(), mailboxes: Names.new() },
  }
}

// The task is ready at tick 0. Those of equal priority first run in the order they were added.
pub fn Setup.add_task(edit self, take name: Text, priority: Priority, take state: Task) -> TaskId {
  claim result.index == old @priorities.size and @priorities == old @priorities + [u16(priority)]
  claim result == @names.task_id(result.index) and identical(@job_logs, old @job_logs + [none])

  index = @names.tasks.push(name)
  id = @names.task_id(index)
  @contexts.push(Context { seal: id.seal, state })
  @priorities.push(u16(priority))
  @job_logs.push(none)
  id
}

// Sets aside all the memory that the scheduler will use. Turn off `inheritance` to see what goes
// wrong without it.
pub fn Setup.start(take self, inheritance: Bool = true) -> Scheduler<Task, Message> {
  claim result.now == 0 and result.task_count() == @priorities.size
  claim result.kernel.inheritance == inheritance
  claim every task, priority in @priorities {
    result.own_priority(task) == priority
      and result.kernel.processor.work_left(task) == 0
      and result.kernel.sleeps_until(task, first_release(@job_logs[task]))
  }

  claim every mailbox in result.mailboxes { mailbox.size == 0 }
  claim identical(result.mailboxes, @mailboxes) and identical(result.names, @names)
  claim identical(result.job_logs, @job_logs)

  task_count = @contexts.size
  lock_count = @names.locks.count()
  ranked = highest_first(@priorities)
  proof ranking_fits(ranked)
  ranks = @priorities.map(priority => rank_in(ranked, priority))
  var kernel = Kernel.new(ranks, ranked.size, lock_count, @mailboxes.size, inheritance)
  spec fresh = kernel
  for task, log in @job_logs {
    invariant kernel.is_valid() and kernel.has_setup_of(fresh) and kernel.processor.now == 0
    invariant every other in 0..task_count {
      kernel.processor.work_left(other) == 0
        and if other < task {
          kernel.sleeps_until(other, first_release(@job_logs[other]))
        } else {
          kernel.activity(other) == :ready
        }
    }

    if log?.schedule.first_release is some(time) and time > 0 { kernel.hold_back(u32(task), time) }
  }

  Scheduler {
    kernel,
    deadlocks: DeadlockLog.new(task_count, lock_count),
    priority_of_rank: ranked,
    contexts: take @contexts,
    job_logs: take @job_logs,
    names: take @names,
    mailboxes: take @mailboxes,
  }
}

// Returns each of the priorities once. A general sort would add more code than this takes memory.
fn highest_first(priorities: [u16]) -> List<u16> {
  proved require every priority in priorities { priority < rank_count }
  claim is_ranking(result) and every priority in priorities { result.has(priority) }

  var ranked = List<u16>()
  for priority in priorities {
    rank = ranked.partition_point(other => other > priority)
    if ranked.get(rank) != priority { ranked.insert(rank, priority) }
  }

  ranked
}

fn rank_in(ranked: [u16], priority: u16) -> Rank {
  proved require is_ranking(ranked) and ranked.has(priority)
  claim result < ranked.size and ranked[result] == priority

  Rank(ranked.partition_point(other => other > priority))
}

pub type Scheduler<Task: Owned, Message: Owned> {
  pub readonly now: Ticks = 0,
  kernel: Kernel,
  contexts: List<Context<Task, Message>>,
  job_logs: List<JobLog?>,  // A task only has one if it's periodic.
  names: Directory,
  // A task only ever inherits another's own priority, so these are all that can occur.
  priority_of_rank: List<u16>,
  mailboxes: List<Ring<Message>>,
  deadlocks: DeadlockLog,
}
  claim @kernel.is_valid() and @now == @kernel.processor.now
  claim @contexts.size == @kernel.task_count() and @mailboxes.size == @kernel.mailbox_count()
  claim @job_logs.size == @contexts.size
  claim @names.fits(@kernel) and @deadlocks.fits(@kernel)
  claim every task, context in @contexts { @names.tasks.has(u32(task), context.seal) }
  claim is_ranking(@priority_of_rank) and @priority_of_rank.size == @kernel.processor.rank_limit()
  // A waiting task has no news that could be overwritten, and only waits at a mailbox if it must.
  claim every task, context in @contexts {
    match @kernel.activity(task) {
      :ready => true
      :sleeping => context.outcome is :started | :done
      :finished => context.outcome is :done
      :locking => context.outcome is :timed_out
      :sending => context.outcome is :unsent(_) and @mailboxes[@kernel.awaited(task)].is_full()
      :receiving => context.outcome is :timed_out and @mailboxes[@kernel.awaited(task)].size == 0
    }
  }
  claim every task, entry in @job_logs {
    if entry is some(log) {
      is_in_step(log, @kernel, task, @contexts[task].has_just_worked)
    }
  }
  claim every method except [state] { @has_setup_of(old self) and @revives_nobody(old self) }
  claim every method except [state] { @keeps_overdue_jobs(old self) }

// Runs the tasks until the clock reads `until` and no turn is left to take at that tick. A turn
// takes no time, so this never returns if tasks keep taking turns and none works or waits.
//
// The run fails if `resume` does, or with a task's `Misuse`. It can be run again, and that task
// is then told `:failed`.
pub simd fn Scheduler.run<Task: Owned, Message: Owned, E>(
  edit self,
  until: Ticks,
  resume: fn(edit Task, take Turn<Message>) -> Action<Message> fails E,
) -> Progress fails E | Misuse {
  require until >= @now
  claim if succeeds { @has_reached(until) and @is_described_by(result) }

  while @advance_to_next_turn(until) is some(task) {
    // Most actions leave the same task running, and then there's no need to look for the next one.
    while @take_turn(task, until, resume) {
      // This is why the shortcut is safe: the task is still running, and no timer is due.
      invariant @kernel.can_act(task) and @now <= until and @has_setup_of(old self)
    }
  }

  proof processor.counts_are_exact(@kernel.processor)

  if @kernel.processor.unfinished == 0 { return :finished }
  if @kernel.processor.movable == 0 { :stuck } else { :ongoing }
}

// Like `run`, but stops after one turn. Returns false if the clock got to `until` without one.
pub inline fn Scheduler.step<Task: Owned, Message: Owned, E>(
  edit self,
  until: Ticks,
  resume: fn(edit Task, take Turn<Message>) -> Action<Message> fails E,
) -> Bool fails E | Misuse {
  require until >= @now
  claim if succeeds and not result { @has_reached(until) }

  task = @advance_to_next_turn(until) else return false
  _ = @take_turn(task, @now, resume)
  true
}

// Returns the task that has the processor, or none if it's idle.
pub fn Scheduler.running(self) -> TaskId? { @names.task_id(try @kernel.processor.running()) }

pub fn Scheduler.name(self, task: TaskId) -> Str { @names.tasks.at(@names.task(task)) }

pub fn Scheduler.status(self, task: TaskId) -> Status {
  block = @kernel.processor.blocks[@names.task(task)]
  match block.activity {
    :ready => :ready
    :sleeping => :sleeping
    :locking => :locking(@names.lock_id(block.awaited))
    :sending => :sending(@names.mailbox_id(block.awaited))
    :receiving => :receiving(@names.mailbox_id(block.awaited))
    :finished => :finished
  }
}

// Returns the priority that the task has now, including what it inherits.
pub fn Scheduler.priority(self, task: TaskId) -> Priority { @priority_at(@names.task(task)) }

fn Scheduler.priority_at(self, task: u32) -> Priority {
  proved require task < @task_count()

  @priority_of_rank[@kernel.processor.blocks[task].rank]
}

// Returns what the task remembers between its turns, which you can change in place.
pub fn Scheduler.state(self, task: TaskId) -> edit Task { @contexts[@names.task(task)].state }

// Moves the clock on until the running task has no work left, and returns that task.
inline fn Scheduler.advance_to_next_turn(edit self, until: Ticks) -> u32? {
  proved require until >= @now
  claim if result is some(task) {
    @kernel.can_act(task) and old @now <= @now <= until
  } else {
    @has_reached(until)
  }

  // Time alone moves no lock or message, and ends no wait before its deadline.
  claim @kernel.only_timed_out(old @kernel)
  claim identical(@contexts, old @contexts) and identical(@mailboxes, old @mailboxes)
  claim identical(@deadlocks, old @deadlocks) and identical(@job_logs, old @job_logs)

  task = @kernel.advance_to_next_turn(until)
  @now = @kernel.processor.now
  task
}

// Resumes the running task, and takes its action. Like `act`, returns true if the task is sure to
// have the next turn.
inline fn Scheduler.take_turn<Task: Owned, Message: Owned, E>(
  edit self,
  task: u32,
  until: Ticks,
  resume: fn(edit Task, take Turn<Message>) -> Action<Message> fails E,
) -> Bool fails E | Misuse {
  // A turn only ever goes to the running task, and only once its work is done and every timer
  // that's due has ended.
  proved require @kernel.can_act(task) and until >= @now
  claim @now <= until and if succeeds and result { @kernel.can_act(task) }

  // The task is told the truth, once, and what it asks for is what's done.
  claim before ask<Task, Message>(state, turn, _) {
    identical(state, (old @contexts)[task].state)
      and turn.task == (old @names).task_id(task)
      and turn.now == old @now
      and (old self).is_current_release(task, turn.release)
      and identical(turn.outcome, (old self).outcome(task))
  } except [resume]

  claim before Scheduler<Task, Message>.act(_, actor, action, _) {
    actor == task and any ask<Task, Message> returned asked { identical(action, asked) }
  } except [resume]

  // Only the action has any bearing on the task's job.
  claim before Scheduler<Task, Message>.act(scheduler, _, _, _) {
    identical(scheduler.job_logs, old @job_logs)
      and scheduler.contexts[task].has_just_worked == (old @contexts)[task].has_just_worked
  } except [resume]

  claim ask.calls.size == 1 and if succeeds { Scheduler.act.calls.size == 1 } except [resume]

  release = @current_release(task)
  edit context = @contexts[task]
  outcome = replace(edit context.outcome, :failed)
  id = TaskId { index: task, seal: context.seal }
  action = ask(edit context.state, Turn { task: id, now: @now, outcome, release }, resume)
  @act(task, action, until)
}

// A claim can't name the calls of a function parameter, so `resume` is only called through this.
inline fn ask<Task: Owned, Message: Owned, E>(
  edit state: Task,
  take turn: Turn<Message>,
  resume: fn(edit Task, take Turn<Message>) -> Action<Message> fails E,
) -> Action<Message> fails E {
  resume(edit state, turn)
}

// Takes the running task's action. Returns true if that task is sure to have the next turn too, in
// which case the clock may have moved on to that turn, though not past `until`. False only means
// that the caller has to find out whose turn is next.
inline fn Scheduler.act(edit self, task: u32, take action: Action<Message>, until: Ticks) -> Bool
    fails Misuse {
  proved require @kernel.can_act(task) and until >= @now and @outcome(task) is :failed
  claim @now <= until and if succeeds and result { @kernel.can_act(task) }
  claim fails == (old self).is_misuse(task, action)
  claim if fails { identical(self, old self) }
  claim @keeps_locks_exclusive(old self, task, action)
  claim if succeeds { @keeps_the_news(old self, task, action) }
  claim if succeeds { @hands_out_locks(old self, task, action) }
  claim @records_deadlocks(old self, task, action)
  claim @keeps_messages_in_order(old self, task, action)
  claim if succeeds { @keeps_deadlines(old self, task, action) }
  claim if succeeds {
    @counts_jobs(old self, task, action) and @notes_work(old self, task, action)
  }

  claim @waits_in_the_right_place(task, action) and @charges_for_work(old self, task, action)

  @refuse_misuse(task, action)

  // A job's end depends on what the task did before the action that closes it.
  had_just_worked = @contexts[task].has_just_worked
  @contexts[task].note_work(action)

  match take action {
    :work(ticks) => {
      @contexts[task].outcome = :done
      has_next_turn = @kernel.work(task, ticks, until)
      @now = @kernel.processor.now
      return has_next_turn
    }
    :sleep(ticks) => @sleep(task, ticks)
    :sleep_until(time) => @sleep(task, max(time - @now, 0))
    :give_way => {
      @contexts[task].outcome = :done
      @kernel.give_way(task)
    }
    :lock(lock, timeout) => return @lock(task, @names.lock(lock), timeout)
    :unlock(lock) => return @unlock(task, @names.lock(lock))
    :send(mailbox, message, timeout) => @send(task, @names.mailbox(mailbox), message, timeout)
    :receive(mailbox, timeout) => @receive(task, @names.mailbox(mailbox), timeout)
    :close_job => @close_job(task, @job_end(task, had_just_worked))
    :finish => @finish(task, @job_end(task, had_just_worked))
  }

  false
}

inline fn Scheduler.sleep(edit self, task: u32, ticks: Ticks) {
  proved require @kernel.can_act(task)
  claim @only_affects(old self, task, nobody, nobody, nobody) and @outcome(task) is :done
  claim @waits_as_asked(task, :after(ticks)) and @is_ready_or_waits_for(task, :sleeping, nobody)

  @contexts[task].outcome = :done
  if ticks > 0 { @kernel.sleep(task, ticks) }
}
