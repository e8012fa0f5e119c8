// Where each task's time went.
//
// Ticks are booked as a task runs and as each of its waits ends. It was ready for all the others,
// so a task that's preempted or kept waiting for the processor costs nothing here.
import ./blocks { Activity }
import ./processor { Ticks }

// How many ticks a task has spent in each way. The first six add up to the clock.
pub data Times {
  running: Ticks = 0,
  ready: Ticks = 0,       // Ready, but not running.
  locking: Ticks = 0,     // Waiting for a lock.
  at_mailbox: Ticks = 0,  // Waiting to send or to receive.
  sleeping: Ticks = 0,
  finished: Ticks = 0,
  // Its longest single wait for a lock, whether that got the lock, timed out or is still going on.
  longest_lock_wait: Ticks = 0,
}

internal data Account {
  running: Ticks = 0,
  // When its last work ended, which can be long before its next turn.
  work_ended: Ticks = 0,
  // When it last stopped being ready. The totals below leave out a wait that's still going on.
  waiting_since: Ticks = 0,
  locking: Ticks = 0,
  at_mailbox: Ticks = 0,
  sleeping: Ticks = 0,
  longest_lock_wait: Ticks = 0,
}

internal inline fn Account.end_wait(edit self, activity: Activity, now: Ticks) {
  ticks = now - @waiting_since
  match activity {
    :locking => {
      @locking += ticks
      @longest_lock_wait = max(@longest_lock_wait, ticks)
    }
    :sending | :receiving => @at_mailbox += ticks
    :sleeping => @sleeping += ticks
    :ready | :finished => {}
  }
}

// This counts what the task is doing as though it ended now.
internal fn Account.times(self, activity: Activity, now: Ticks) -> Times {
  var ended = self
  ended.end_wait(activity, now)
  Account { running, locking, at_mailbox, sleeping, longest_lock_wait, .. } = ended
  finished = if activity == :finished { now - @waiting_since } else { 0 }
  ready = now - running - locking - at_mailbox - sleeping - finished
  Times { running, ready, locking, at_mailbox, sleeping, finished, longest_lock_wait }
}
