// A periodic task's jobs: when each is released, and how long those that it has closed took.
import ./counts { counted }
import ./processor { Ticks }

pub type PositiveTicks = Int where it >= 1

// Job k, counting from 0, is released at `first_release + k * period`. The deadline is counted from
// each release, and may be longer than the period.
pub data Schedule { period: PositiveTicks, first_release: Ticks = 0, deadline: PositiveTicks }

// How a periodic task's jobs have gone so far.
pub data Jobs {
  closed: Int = 0,
  // How many of those had a response that was more than the deadline.
  late: Int = 0,
  // How many aren't closed, though their deadline is before the present tick. One of them may still
  // turn out to have ended in time, if the task was preempted just as its work was done.
  overdue: Int = 0,
  responses: Responses? = none,  // There are none until a job is closed.
}

// A job's response is its end minus its release.
pub data Responses {
  best: Ticks,
  worst: Ticks,
  mean: F64,
  worst_release: Ticks,  // The release of the first job that had the worst.
}

internal type JobLog {
  internal readonly schedule: Schedule,
  // The current job is the first that isn't closed. Its release may be past the clock's last tick.
  internal readonly release: u64,
  closed: Size = 0,
  late: Size = 0,
  total: i128 = 0,  // The responses of a task that's behind overlap, so they can outgrow the clock.
  best: Ticks = Int.max_value(),
  worst: Ticks = 0,
  worst_release: Ticks,
}

internal fn JobLog.new(schedule: Schedule) -> JobLog {
  JobLog { schedule, release: u64(schedule.first_release), worst_release: schedule.first_release }
}

// Closes the current job, which ended at `end`.
internal fn JobLog.close(edit self, end: Ticks) {
  response = end - Int(@release)
  @closed = counted(@closed)
  if response > @schedule.deadline { @late += 1 }
  @total += response
  @best = min(@best, response)
  if response > @worst {
    @worst = response
    @worst_release = Int(@release)
  }

  @release += u64(@schedule.period)
}

// A task that has finished has no more jobs to be overdue.
internal fn JobLog.figures(self, now: Ticks, has_finished: Bool) -> Jobs {
  overdue = if has_finished { 0 } else { @overdue(now) }
  Jobs { closed: @closed, late: @late, overdue, responses: @responses() }
}

// It's worked out from the clock, so it grows even while the task gets no turn.
fn JobLog.overdue(self, now: Ticks) -> Int {
  past_due = i128(now) - @release - @schedule.deadline
  if past_due > 0 { Int(past_due).ceil_div(@schedule.period) } else { 0 }
}

fn JobLog.responses(self) -> Responses? {
  if @closed == 0 { return none }
  mean = F64(@total) / F64(@closed)
  Responses { best: @best, worst: @worst, mean, worst_release: @worst_release }
}
