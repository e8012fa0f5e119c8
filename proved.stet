// This file is only here for its proofs. A claim about generic code is proved for the types and the
// closures that it's given, so these functions give the scheduler some.
import ./punctual { Action, MailboxId, Outcome, Scheduler, Ticks, Turn }

// The actions are arbitrary, so this covers whatever a task could ask for.
pub fn run_without_allocating(
  edit scheduler: Scheduler<Outcome<Int>, Int>,
  until: Ticks,
  actions: [Action<Int>],
) {
  require until >= scheduler.now
  claim never allocates
  claim never frees

  _ = scheduler.step(until, (edit told, take turn) => replay(actions, edit told, turn))
  _ = scheduler.run(until, (edit told, take turn) => replay(actions, edit told, turn))
}

fn replay(actions: [Action<Int>], edit told: Outcome<Int>, turn: Turn<Int>) -> Action<Int> {
  told = turn.outcome
  actions.get(turn.task.index) else :finish
}

// A message that owns memory is moved from task to task, and never copied.
pub fn relay_without_allocating(
  edit scheduler: Scheduler<MailboxId, Text>,
  mailbox: MailboxId,
  take message: Text,
) {
  claim never allocates

  scheduler.post(mailbox, message)
  _ = scheduler.step(scheduler.now, (edit onward, take turn) => relay(mailbox, onward, turn))
  _ = scheduler.run(scheduler.now, (edit onward, take turn) => relay(mailbox, onward, turn))
}

fn relay(inbox: MailboxId, onward: MailboxId, take turn: Turn<Text>) -> Action<Text> {
  match take turn.outcome {
    :received(text) | :unsent(text) => :send(onward, text, :forever)
    else => :receive(inbox, :forever)
  }
}
