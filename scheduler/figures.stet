// The timing figures. Each counts up to the present tick, including whatever is still going on.
part of punctual

pub type Times = accounts.Times
pub type Jobs = jobs.Jobs
pub type Responses = jobs.Responses

// Returns how the task's jobs have gone, or none if it isn't periodic.
pub fn Scheduler.jobs(self, task: TaskId) -> Jobs? {
  claim match (@job_logs[task.index], result) {
    (some(log), some(figures)) => log.is_shown_by(figures, @now)
    (none, none) => true
    else => false
  }

  log = try @job_logs[@names.task(task)]
  log.figures(@now)
}

// Returns where the task's time went.
pub fn Scheduler.times(self, task: TaskId) -> Times {
  claim @kernel.processor.tally(task.index).is_shown_by(result)
  claim result.running
      + result.ready
      + result.locking
      + result.at_mailbox
      + result.sleeping
      + result.finished
    == @now

  @kernel.processor.times(@names.task(task))
}

// Returns for how many ticks no task was running.
pub fn Scheduler.idle_ticks(self) -> Ticks {
  claim result + range_list(0, @task_count()).sum(task => @kernel.processor.tally(task).running)
    == @now

  @kernel.processor.idle_ticks()
}

// Gives all the figures for people to read, with a row for each task in the order they were added.
// It allocates the text.
pub fn Scheduler.timing_table(self) -> Text {
  var rows: List<List<Text>> = [headings]
  for index in 0..@names.tasks.count() {
    task = @names.task_id(u32(index))
    rows.push([Text(@name(task))] + time_cells(@times(task)) + job_cells(@jobs(task)))
  }

  alignments =
    List.filled_by(headings.size, column => if column == 0 { Align.left } else { Align.right })
  "{format_table(rows, alignments)}Idle for {@idle_ticks()} of {@now} ticks\n"
}

const headings: List<Text> = [
  "task", "running", "ready", "lock", "mailbox", "asleep", "finished", "longest lock wait",
  "closed", "late", "overdue", "best", "mean", "worst", "worst's release",
]

fn time_cells(times: Times) -> List<Text> {
  Times { running, ready, locking, at_mailbox, sleeping, finished, longest_lock_wait } = times
  [running, ready, locking, at_mailbox, sleeping, finished, longest_lock_wait].map(
    ticks => "{ticks}"
  )
}

// A task that isn't periodic has none of these, and a response that's absent is a dash.
fn job_cells(figures: Jobs?) -> List<Text> {
  Jobs { closed, late, overdue, responses } = figures else return []
  counts: List<Text> = ["{closed}", "{late}", "{overdue}"]
  Responses { best, worst, mean, worst_release } =
    responses else return counts + ["-", "-", "-", "-"]
  counts + ["{best}", mean.to_fixed(2), "{worst}", "{worst_release}"]
}
