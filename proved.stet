// This file is only here for its proofs. A claim about generic code is proved for the types and the
// closures that it's given, so these functions give the scheduler some.
import ./counts { count_is_full }
import ./punctual {
  Action, LockId, MailboxId, Outcome, Priority, Schedule, Scheduler, Setup, TaskId, Ticks, Turn,
  refuse_id,
}
import ./names { too_many_names }

// The actions are arbitrary, so this covers whatever a task could ask for.
pub fn run_without_allocating(
  edit scheduler: Scheduler<Outcome<Int>, Int>,
  until: Ticks,
  actions: [Action<Int>],
) {
  require until >= scheduler.now
  claim never allocates
  claim never frees

  _ = scheduler.step(until, (edit told, take turn) => replay(actions, edit told, turn))
  _ = scheduler.run(until, (edit told, take turn) => replay(actions, edit told, turn))
}

fn replay(actions: [Action<Int>], edit told: Outcome<Int>, turn: Turn<Int>) -> Action<Int> {
  told = turn.outcome
  actions.get(turn.task.index) else :finish
}

// A message that owns memory is moved from task to task, and never copied.
pub fn relay_without_allocating(
  edit scheduler: Scheduler<MailboxId, Text>,
  mailbox: MailboxId,
  take message: Text,
) {
  claim never allocates

  scheduler.post(mailbox, message)
  _ = scheduler.step(scheduler.now, (edit onward, take turn) => relay(mailbox, onward, turn))
  _ = scheduler.run(scheduler.now, (edit onward, take turn) => relay(mailbox, onward, turn))
}

fn relay(inbox: MailboxId, onward: MailboxId, take turn: Turn<Text>) -> Action<Text> {
  match take turn.outcome {
    :received(text) | :unsent(text) => :send(onward, text, :forever)
    else => :receive(inbox, :forever)
  }
}

pub fn stop_without_allocating(edit scheduler: Scheduler<Text, Text>, task: TaskId) {
  claim never allocates

  scheduler.stop(task)
}

pub fn look_without_allocating(
  scheduler: Scheduler<Text, Text>,
  task: TaskId,
  lock: LockId,
  mailbox: MailboxId,
) {
  claim never allocates

  _ = (scheduler.running(), scheduler.status(task), scheduler.priority(task))
  _ = (scheduler.state(task).size, scheduler.owner(lock), scheduler.message_count(mailbox))
  _ = (scheduler.deadlock_count(), scheduler.last_deadlock())
  _ = (scheduler.name(task), scheduler.lock_name(lock), scheduler.mailbox_name(mailbox))
  _ = (scheduler.times(task), scheduler.idle_ticks(), scheduler.jobs(task))
}

// With a stranger's id and a full count left aside, nothing that tasks ask for can cause a panic.
pub fn run_without_panicking(
  edit scheduler: Scheduler<Outcome<Int>, Int>,
  until: Ticks,
  actions: [Action<Int>],
) {
  require until >= scheduler.now
  claim never panics except [refuse_id, count_is_full]

  _ = scheduler.run(until, (edit told, take turn) => replay(actions, edit told, turn))
}

// `run` may go on for ever if the tasks never work or wait, but no turn or post does.
pub fn step_without_hanging(
  edit scheduler: Scheduler<Outcome<Int>, Int>,
  until: Ticks,
  actions: [Action<Int>],
  mailbox: MailboxId,
  message: Int,
) {
  require until >= scheduler.now
  claim never panics except [refuse_id, count_is_full]
  claim terminates

  _ = scheduler.step(until, (edit told, take turn) => replay(actions, edit told, turn))
  scheduler.post(mailbox, message)
}

pub fn stop_without_panicking(edit scheduler: Scheduler<Int, Int>, task: TaskId) {
  claim never panics except [refuse_id, count_is_full]
  claim terminates

  scheduler.stop(task)
}

pub fn start_without_panicking(
  take setup: Setup<Int, Int>,
  priority: Priority,
  schedule: Schedule,
  capacity: Size,
  inheritance: Bool,
) -> Scheduler<Int, Int> {
  claim never panics except [too_many_names]
  claim terminates

  _ = setup.add_task("task", priority, 0)
  _ = setup.add_periodic_task("periodic", priority, 0, schedule)
  _ = setup.add_lock("lock")
  _ = setup.add_mailbox("mailbox", capacity)
  setup.start(inheritance)
}

pub fn look_without_panicking(
  scheduler: Scheduler<Int, Int>,
  task: TaskId,
  lock: LockId,
  mailbox: MailboxId,
) {
  claim never panics except [refuse_id]
  claim terminates

  _ = (scheduler.running(), scheduler.status(task), scheduler.priority(task), scheduler.state(task))
  _ = (scheduler.owner(lock), scheduler.message_count(mailbox))
  _ = (scheduler.deadlock_count(), scheduler.last_deadlock())
  _ = (scheduler.name(task), scheduler.lock_name(lock), scheduler.mailbox_name(mailbox))
  _ = (scheduler.times(task), scheduler.idle_ticks(), scheduler.jobs(task))
  _ = (scheduler.report(), scheduler.timing_table())
}

// The laws above would hold if every id were refused. This one says that a Setup's own aren't.
// Actions and posts put an id through the same check, and none of them changes the names.
pub fn use_own_ids(take setup: Setup<Int, Int>, name: Text, priority: Priority, capacity: Size) {
  claim never panics except [too_many_names]

  task = setup.add_task(name, priority, 0)
  lock = setup.add_lock(name)
  mailbox = setup.add_mailbox(name, capacity)
  scheduler = setup.start()
  _ = (scheduler.status(task), scheduler.owner(lock), scheduler.message_count(mailbox))
}

pub fn use_own_periodic_id(
  take setup: Setup<Int, Int>,
  name: Text,
  priority: Priority,
  schedule: Schedule,
) {
  claim never panics except [too_many_names]

  task = setup.add_periodic_task(name, priority, 0, schedule)
  scheduler = setup.start()
  _ = scheduler.jobs(task)
}
