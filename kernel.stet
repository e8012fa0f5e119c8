// Who runs, who waits for what, and who owns each lock. Tasks, locks and mailboxes are only numbers
// here. It has none of a user's types, so it's proved once for all of them.

part kernel/ownership, kernel/inheritance, kernel/rules

import ./blocks { Activity, Block, nobody }
import ./counts { counted }
import ./pairing { Forest, no_queue }
import ./rank_set { Rank, rank_count }
import ./processor { Processor, Ticks, Timeout, deadline_for, no_deadline }

internal type Kernel {
  internal readonly processor: Processor,
  internal readonly inheritance: Bool,
  belongings: List<Belongings>,
  locks: List<Lock>,
  grant_count: Size = 0,
  // Tasks by rank, in the queues of the things that they're waiting for.
  waits: Forest,
  // Locks by the rank that they pass on, in a queue for each owner.
  donations: Forest,
  depths: ProofOnly<Depths>,
}

internal fn Kernel.new(
  ranks: [Rank],
  ranks_in_use: Size,
  lock_count: Size,
  mailbox_count: Size,
  inheritance: Bool,
) -> Kernel {
  proved require ranks.size < nobody and lock_count <= nobody and mailbox_count <= nobody
  proved require ranks_in_use <= rank_count and every rank in ranks { rank < ranks_in_use }
  claim result.is_valid() and result.inheritance == inheritance
  claim result.processor.now == 0 and result.processor.rank_limit() == ranks_in_use
  claim result.task_count() == ranks.size and result.lock_count() == lock_count
  claim result.mailbox_count() == mailbox_count
  claim every task, rank in ranks {
    result.own_rank(task) == rank
      and result.activity(task) == :ready
      and result.processor.work_left(task) == 0
  }

  claim every lock in 0..lock_count { result.owner_of(lock) == nobody }

  Kernel {
    processor: Processor.new(ranks, ranks_in_use),
    inheritance,
    belongings: ranks.map(own_rank => Belongings { own_rank }),
    locks: List.filled(lock_count, Lock {}),
    waits: Forest.new(ranks.size, lock_count + 2 * mailbox_count),
    donations: Forest.new(lock_count, ranks.size),
    depths: proof_only(Depths { of: ranks.map(_ => 0), limit: 1 }),
  }
}

// Moves the clock on until the running task has no work left, and returns that task.
internal inline fn Kernel.advance_to_next_turn(edit self, until: Ticks) -> u32? {
  proved require @is_valid() and until >= @processor.now
  claim @is_valid() and old @processor.now <= @processor.now <= until
  claim if result is some(task) {
    @processor.has_turn(task)
  } else {
    @processor.now == until and not @processor.is_turn_due()
  }

  claim @only_timed_out(old self) and @processor.has_only_worked_since(old @processor)

  loop {
    invariant @is_sound_but(nobody) and old @processor.now <= @processor.now <= until
    invariant @only_timed_out(old self) and @processor.has_only_worked_since(old @processor)
    decreases (@processor.waiting_count(), @processor.time_after_next_check())

    match @processor.next_event(until) {
      :turn(task) => return task
      :timeout(task, activity) => if activity != :sleeping { @stop_waiting(task, activity) }
      :nothing => {}
      :limit => return none
    }
  }
}

// Returns true if the work is done already, and the clock has moved to its end.
internal inline fn Kernel.work(edit self, task: u32, ticks: Ticks, until: Ticks) -> Bool {
  proved require @can_act(task) and until >= @processor.now
  claim @is_valid() and @keeps_all_but(old self, nobody, nobody)
  claim @processor.has_taken_on(old @processor, task, ticks) and if result { @can_act(task) }
  claim old @processor.now <= @processor.now <= until
    and @processor.work_end(task) == @processor.now

  @processor.work(task, ticks, until)
}

internal inline fn Kernel.give_way(edit self, task: u32) {
  proved require @can_act(task)
  claim @changes_only(old self, nobody, nobody)

  @processor.give_way(task)
}

internal inline fn Kernel.sleep(edit self, task: u32, ticks: Ticks) {
  proved require @can_act(task) and ticks > 0
  claim @changes_only(old self, task, nobody)
    and @is_waiting(task, :sleeping, nobody, :after(ticks))

  @processor.suspend(task, :sleeping, nobody, :after(ticks))
}

// Puts a task to sleep before any has had a turn.
internal fn Kernel.hold_back(edit self, task: u32, ticks: Ticks) {
  proved require @is_valid() and task < @task_count() and ticks > 0
  proved require @activity(task) == :ready and @processor.work_left(task) == 0
  claim @changes_only(old self, task, nobody) and @activity(task) == :sleeping
  claim @processor.deadline(task) == @processor.now + ticks

  @processor.suspend(task, :sleeping, nobody, :after(ticks), from_outside: true)
}

internal fn Kernel.finish(edit self, task: u32) {
  proved require @can_act(task)
  claim @changes_only(old self, task, nobody) and @is_waiting(task, :finished, nobody, :forever)

  @processor.suspend(task, :finished, nobody, :forever)
}

// Finishes a task, whatever it's doing. Any wait ends first, as it would at a timeout.
internal fn Kernel.stop(edit self, task: u32) {
  proved require @is_valid() and task < @task_count() and @activity(task) != :finished
  claim @is_valid() and @keeps_all_but(old self, task, nobody)
  claim @activity(task) == :finished and @processor.deadline(task) == no_deadline
  claim @processor.has_dropped_work(old @processor, task)
  claim @processor.has_counted_since(old @processor)

  activity = @processor.blocks[task].activity
  if activity != :ready { @processor.wake(task) }
  if activity is :locking | :sending | :receiving { @stop_waiting(task, activity) }
  @processor.stop(task)
}

// Makes the running task wait to send or to receive.
internal inline fn Kernel.wait_at_mailbox(
  edit self,
  task: u32,
  activity: Activity,
  mailbox: u32,
  timeout: Timeout,
) {
  proved require @can_act(task) and activity is :sending | :receiving
  proved require mailbox < @mailbox_count() and timeout != :after(0)
  claim @changes_only(old self, task, nobody) and @is_waiting(task, activity, mailbox, timeout)

  @wait(task, activity, mailbox, timeout)
}

// Returns the most urgent of the tasks that are waiting in this way.
internal inline fn Kernel.first_waiter(self, activity: Activity, awaited: u32) -> u32? {
  proved require @is_valid() and @can_wait_for(activity, awaited)
  claim (result else nobody) == @front(activity, awaited) and result != nobody

  @waits.first(@wait_queue(activity, awaited))
}

internal inline fn Kernel.wake_at_mailbox(edit self, task: u32, activity: Activity, mailbox: u32) {
  proved require @is_valid() and activity is :sending | :receiving and mailbox < @mailbox_count()
  proved require task == @front(activity, mailbox) and task != nobody
  claim @changes_only(old self, task, nobody) and @activity(task) == :ready

  @waits.pop(@wait_queue(activity, mailbox))
  @processor.wake(task)
}

inline fn Kernel.wait(edit self, task: u32, activity: Activity, awaited: u32, timeout: Timeout) {
  proved require @has_shape() and @are_waits_right(nobody) and @processor.has_turn(task)
  proved require @can_wait_for(activity, awaited) and timeout != :after(0)
  claim @has_shape()
    and @are_waits_right(nobody)
    and @processor.is_settled()
    and @processor.now == old @processor.now
  claim @processor.keeps_all_but(old @processor, task) and @rank(task) == (old self).rank(task)
  claim @is_waiting(task, activity, awaited, timeout) and @processor.has_same_work(old @processor)
  claim @waits.keeps_all_but(old @waits, task, @queue_for(activity, awaited))

  @processor.suspend(task, activity, awaited, timeout)
  @waits.insert(@wait_queue(activity, awaited), task, @processor.blocks[task].rank)
}

// Takes a task that has timed out, or is being stopped, from the queue that it was in.
fn Kernel.stop_waiting(edit self, task: u32, activity: Activity) {
  proved require @has_shape() and @are_waits_right(task) and @are_locks_right(nobody)
  proved require task < @task_count() and @activity(task) == :ready
  proved require @can_wait_for(activity, @awaited(task))
  proved require @waits.queue_of(task) == @queue_for(activity, @awaited(task))
  proved require activity != :locking or @owner_of(@awaited(task)) != nobody
  claim @is_sound_but(nobody) and @only_reranked(old self)

  awaited = @processor.blocks[task].awaited
  @waits.remove(@wait_queue(activity, awaited), task)
  if activity == :locking { @update_chain(awaited) }
}

// Each lock has a queue of waiters. After those, each mailbox has its senders' and its receivers'.
inline fn Kernel.wait_queue(self, activity: Activity, awaited: u32) -> Size {
  proved require @has_shape()
  claim result == @queue_for(activity, awaited)

  if activity == :locking { return awaited }
  @locks.size + 2 * Int(awaited) + Int(activity == :receiving)
}
