// A periodic task's jobs: when each is released.
import ./processor { Ticks }

pub type PositiveTicks = Int where it >= 1

// Job k, counting from 0, is released at `first_release + k * period`. The deadline is counted from
// each release, and may be longer than the period.
pub data Schedule { period: PositiveTicks, first_release: Ticks = 0, deadline: PositiveTicks }

internal type JobLog {
  internal readonly schedule: Schedule,
  // The current job is the first that isn't closed. Its release may be past the clock's last tick.
  internal readonly release: u64,
}

internal fn JobLog.new(schedule: Schedule) -> JobLog {
  JobLog { schedule, release: u64(schedule.first_release) }
}

internal fn JobLog.close(edit self) { @release += u64(@schedule.period) }
