// Where each task's time went.
//
// Ticks are booked as a task runs and as each of its waits ends. It was ready for all the others,
// so a task that's preempted or kept waiting for the processor costs nothing here.
import ./blocks { Activity }
import ./processor { Ticks }

// How many ticks a task has spent in each way. The first six add up to the clock.
pub data Times {
  running: Ticks = 0,
  ready: Ticks = 0,       // Ready, but not running.
  locking: Ticks = 0,     // Waiting for a lock.
  at_mailbox: Ticks = 0,  // Waiting to send or to receive.
  sleeping: Ticks = 0,
  finished: Ticks = 0,
  // Its longest single wait for a lock, whether that got the lock, timed out or is still going on.
  longest_lock_wait: Ticks = 0,
}

internal data Account {
  running: Ticks = 0,
  // When it was last working. Once that work is done, its next turn can still be long in coming.
  work_ended: Ticks = 0,
  // When it last stopped being ready. The totals below leave out a wait that's still going on.
  waiting_since: Ticks = 0,
  locking: Ticks = 0,
  at_mailbox: Ticks = 0,
  sleeping: Ticks = 0,
  longest_lock_wait: Ticks = 0,
}

internal inline fn Account.end_wait(edit self, activity: Activity, now: Ticks) {
  proved require @fits(activity, now)

  ticks = now - @waiting_since
  match activity {
    :locking => {
      @locking += ticks
      @longest_lock_wait = max(@longest_lock_wait, ticks)
    }
    :sending | :receiving => @at_mailbox += ticks
    :sleeping => @sleeping += ticks
    :ready | :finished => {}
  }
}

// This counts what the task is doing as though it ended now.
internal fn Account.times(self, activity: Activity, now: Ticks) -> Times {
  proved require @fits(activity, now)
  claim @tally(activity, now).is_shown_by(result)

  var ended = self
  ended.end_wait(activity, now)
  Account { running, locking, at_mailbox, sleeping, longest_lock_wait, .. } = ended
  finished = if activity == :finished { now - @waiting_since } else { 0 }
  ready = now - running - locking - at_mailbox - sleeping - finished
  Times { running, ready, locking, at_mailbox, sleeping, finished, longest_lock_wait }
}

// No more ticks are booked than had passed when the present wait began.
internal spec fn Account.fits(self, activity: Activity, now: Int) -> Bool {
  booked = @running + @locking + @at_mailbox + @sleeping
  @waiting_since <= now
    and @work_ended <= now
    and booked <= if activity == :ready { now } else { @waiting_since }
}

// A task's Times, and how long it has been in its present wait for a lock.
internal spec data Tally {
  running: Int = 0,
  ready: Int = 0,
  locking: Int = 0,
  at_mailbox: Int = 0,
  sleeping: Int = 0,
  finished: Int = 0,
  longest_lock_wait: Int = 0,
  lock_wait: Int = 0,
}

// This is the rule: each tick is counted once, under what the task was doing in it.
internal spec fn Tally.after(self, ticks: Int, activity: Activity, is_running: Bool) -> Tally {
  match activity {
    :ready if is_running => Tally { ..self, running: @running + ticks }
    :ready => Tally { ..self, ready: @ready + ticks }
    :locking => Tally {
      ..self,
      locking: @locking + ticks,
      lock_wait: @lock_wait + ticks,
      longest_lock_wait: max(@longest_lock_wait, @lock_wait + ticks),
    }
    :sending | :receiving => Tally { ..self, at_mailbox: @at_mailbox + ticks }
    :sleeping => Tally { ..self, sleeping: @sleeping + ticks }
    :finished => Tally { ..self, finished: @finished + ticks }
  }
}

internal spec fn Tally.is_shown_by(self, times: Times) -> Bool {
  times.running == @running
    and times.ready == @ready
    and times.locking == @locking
    and times.at_mailbox == @at_mailbox
    and times.sleeping == @sleeping
    and times.finished == @finished
    and times.longest_lock_wait == @longest_lock_wait
}

// What an account stands for.
internal spec fn Account.tally(self, activity: Activity, now: Int) -> Tally {
  ongoing = if activity == :ready { 0 } else { now - @waiting_since }
  lock_wait = if activity == :locking { ongoing } else { 0 }
  Tally {
    running: @running,
    ready: now - @running - @locking - @at_mailbox - @sleeping - ongoing,
    locking: @locking + lock_wait,
    at_mailbox: @at_mailbox + if activity is :sending | :receiving { ongoing } else { 0 },
    sleeping: @sleeping + if activity == :sleeping { ongoing } else { 0 },
    finished: if activity == :finished { ongoing } else { 0 },
    longest_lock_wait: max(@longest_lock_wait, lock_wait),
    lock_wait,
  }
}
