// A periodic task's jobs: when each is released, and how long those that it has closed took.
import ./counts { counted }
import ./processor { Ticks }

pub type PositiveTicks = Int where it >= 1

// Job k, counting from 0, is released at `first_release + k * period`. The deadline is counted from
// each release, and may be longer than the period.
pub data Schedule { period: PositiveTicks, first_release: Ticks = 0, deadline: PositiveTicks }

// How a periodic task's jobs have gone so far.
pub data Jobs {
  closed: Int = 0,
  // How many of those had a response that was more than the deadline.
  late: Int = 0,
  // How many aren't closed, though their deadline is before the present tick. One of them may still
  // turn out to have ended in time, if the task was preempted just as its work was done. After
  // `:finish`, this stays as it was at that tick.
  overdue: Int = 0,
  responses: Responses? = none,  // There are none until a job is closed.
}

// A job's response is its end minus its release.
pub data Responses {
  best: Ticks,
  worst: Ticks,
  mean: F64,
  worst_release: Ticks,  // The release of the first job that had the worst.
}

internal type JobLog {
  internal readonly schedule: Schedule,
  // The current job is the first that isn't closed. Its release may be past the clock's last tick.
  internal readonly release: u64,
  // The tick of the turn in which the task finished, after which no more jobs fall overdue. A task
  // that was stopped has none.
  internal readonly finished_at: Ticks? = none,
  closed: Size = 0,
  late: Size = 0,
  total: i128 = 0,  // The responses of a task that's behind overlap, so they can outgrow the clock.
  best: Ticks = Int.max_value(),
  worst: Ticks = 0,
  worst_release: Ticks,
  // Each closed job's response, in order. Only the proofs have this.
  internal readonly history: ProofOnly<List<Ticks>> = proof_only([]),
}
  // No job is skipped, shifted, lost or counted twice.
  claim @closed == @history.size and @release == release_of(@schedule, @closed)
  claim @late == @history.count(response => response > @schedule.deadline)
  claim @total == @history.sum() and 0 <= @total <= @closed * Int.max_value()
  claim if @closed == 0 {
    @best == Int.max_value() and @worst == 0 and @worst_release == @schedule.first_release
  } else {
    is_best(@history, @best) and is_first_worst(@schedule, @history, @worst, @worst_release)
  }

internal fn JobLog.new(schedule: Schedule) -> JobLog {
  claim result.schedule == schedule and result.history.size == 0 and result.finished_at is none

  JobLog { schedule, release: u64(schedule.first_release), worst_release: schedule.first_release }
}

// Closes the current job, which ended at `end`.
internal fn JobLog.close(edit self, end: Ticks) {
  proved require @release <= end
  claim @has_closed_one(old self, end, old @finished_at)

  response = end - Int(@release)
  @closed = counted(@closed)
  if response > @schedule.deadline { @late += 1 }
  @history = proof_only(@history + [response])
  @total += response
  @best = min(@best, response)
  if response > @worst {
    @worst = response
    @worst_release = Int(@release)
  }

  @release += u64(@schedule.period)
}

// Records that the task has finished, so that no more of its jobs fall overdue.
internal fn JobLog.finish(edit self, now: Ticks) { @finished_at = now }

internal fn JobLog.figures(self, now: Ticks) -> Jobs {
  claim @is_shown_by(result, now)

  Jobs { closed: @closed, late: @late, overdue: @overdue(now), responses: @responses() }
}

// It's worked out from the clock, so it grows even while the task gets no turn.
fn JobLog.overdue(self, now: Ticks) -> Int {
  claim @has_overdue(result, now)

  past_due = i128(@finished_at else now) - @release - @schedule.deadline
  if past_due > 0 { Int(past_due).ceil_div(@schedule.period) } else { 0 }
}

fn JobLog.responses(self) -> Responses? {
  claim @has_responses(result)

  if @closed == 0 { return none }
  mean = F64(@total) / F64(@closed)
  Responses { best: @best, worst: @worst, mean, worst_release: @worst_release }
}

internal spec fn release_of(schedule: Schedule, job: Int) -> Int {
  schedule.first_release + job * schedule.period
}

internal spec fn JobLog.has_closed_one(
  self,
  before: JobLog,
  end: Int,
  finished_at: Ticks?,
) -> Bool {
  @schedule == before.schedule
    and @history.size == before.history.size + 1
    and @history[..before.history.size] == before.history
    and @history[before.history.size] == end - before.release
    and @release == before.release + @schedule.period
    and @finished_at == finished_at
}

internal spec fn JobLog.is_shown_by(self, jobs: Jobs, now: Int) -> Bool {
  jobs.closed == @history.size
    and jobs.late == @history.count(response => response > @schedule.deadline)
    and @has_responses(jobs.responses)
    and @has_overdue(jobs.overdue, now)
}

// Of the jobs that aren't closed, just the first `count` are overdue.
spec fn JobLog.has_overdue(self, count: Int, now: Int) -> Bool {
  count >= 0 and every job: Int {
    @is_overdue(job, now) == (@history.size <= job < @history.size + count)
  }
}

// Each job that was overdue then still is, or has been closed, and no closed job has been reopened.
internal spec fn JobLog.keeps_overdue(self, before: JobLog, then: Int, now: Int) -> Bool {
  @history.size >= before.history.size and every job: Int {
    if before.is_overdue(job, then) { @is_overdue(job, now) or job < @history.size }
  }
}

spec fn JobLog.is_overdue(self, job: Int, now: Int) -> Bool {
  due = release_of(@schedule, job) + @schedule.deadline
  job >= @history.size and due < (@finished_at else now)
}

spec fn JobLog.has_responses(self, figures: Responses?) -> Bool {
  responses = figures else return @history.size == 0
  is_best(@history, responses.best)
    and is_first_worst(@schedule, @history, responses.worst, responses.worst_release)
    and @total == @history.sum()
    and identical(responses.mean, F64(@total) / F64(@closed))
}

spec fn is_best(history: [Ticks], best: Int) -> Bool {
  history.has(best) and every response in history { best <= response }
}

spec fn is_first_worst(schedule: Schedule, history: [Ticks], worst: Int, release: Int) -> Bool {
  (every response in history { response <= worst })
    and history.find(worst) is some(job)
    and release == release_of(schedule, job)
}
