// Who runs, who waits for what, and who owns each lock. Tasks, locks and mailboxes are only numbers
// here. It has none of a user's types, so it's proved once for all of them.

part ownership, inheritance

import ../queues/blocks { Activity, Block, nobody }
import ../queues/pairing { Forest }
import ../queues/rank_set { Rank }
import ./processor { Processor, Ticks, Timeout }

pub type Kernel {
  pub readonly processor: Processor,
  pub readonly inheritance: Bool,
  heirs: List<Heir>,
  locks: List<Lock>,
  grant_count: Int = 0,
  // Tasks by rank, in the queues of the things that they're waiting for.
  waits: Forest,
  // Locks by the rank that they pass on, in a queue for each owner.
  donations: Forest,
}

pub fn Kernel.new(
  ranks: [Rank],
  ranks_in_use: Size,
  lock_count: Size,
  mailbox_count: Size,
  inheritance: Bool,
) -> Kernel {
  Kernel {
    processor: Processor.new(ranks, ranks_in_use),
    inheritance,
    heirs: ranks.map(own_rank => Heir { own_rank }),
    locks: List.filled(lock_count, Lock {}),
    waits: Forest.new(ranks.size, lock_count + 2 * mailbox_count),
    donations: Forest.new(lock_count, ranks.size),
  }
}

// Moves the clock on until the running task has no work left, and returns that task.
pub inline fn Kernel.advance_to_next_turn(edit self, until: Ticks) -> u32? {
  loop {
    match @processor.next_event(until) {
      :turn(task) => return task
      :timeout(task, activity) => if activity != :sleeping { @stop_waiting(task, activity) }
      :limit => return none
    }
  }
}

// Returns true if the work is done already, and the clock has moved to its end.
pub inline fn Kernel.work(edit self, task: u32, ticks: Ticks, until: Ticks) -> Bool {
  @processor.work(task, ticks, until)
}

pub inline fn Kernel.give_way(edit self, task: u32) { @processor.give_way(task) }

pub inline fn Kernel.sleep(edit self, task: u32, ticks: Ticks) {
  @processor.suspend(task, :sleeping, nobody, :after(ticks))
}

pub fn Kernel.finish(edit self, task: u32) { @processor.suspend(task, :finished, nobody, :forever) }

// Makes the running task wait to send or to receive.
pub inline fn Kernel.wait_at_mailbox(
  edit self,
  task: u32,
  activity: Activity,
  mailbox: u32,
  timeout: Timeout,
) {
  @wait(task, activity, mailbox, timeout)
}

// Returns the most urgent of the tasks that are waiting in this way.
pub inline fn Kernel.first_waiter(self, activity: Activity, awaited: u32) -> u32? {
  @waits.first(@wait_queue(activity, awaited))
}

// The task has to be the first waiter.
pub inline fn Kernel.wake_at_mailbox(edit self, task: u32, activity: Activity, mailbox: u32) {
  @waits.pop(@wait_queue(activity, mailbox))
  @processor.wake(task)
}

inline fn Kernel.wait(edit self, task: u32, activity: Activity, awaited: u32, timeout: Timeout) {
  @processor.suspend(task, activity, awaited, timeout)
  @waits.insert(@wait_queue(activity, awaited), task, @processor.blocks[task].rank)
}

fn Kernel.stop_waiting(edit self, task: u32, activity: Activity) {
  awaited = @processor.blocks[task].awaited
  @waits.remove(@wait_queue(activity, awaited), task)
  if activity == :locking { @update_chain(awaited) }
}

// Each lock has a queue of waiters. After those, each mailbox has its senders' and its receivers'.
inline fn Kernel.wait_queue(self, activity: Activity, awaited: u32) -> Size {
  if activity == :locking { return awaited }
  @locks.size + 2 * Int(awaited) + Int(activity == :receiving)
}
