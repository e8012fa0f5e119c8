// A slow, plain scheduler to compare the real one with. It looks at every task to find the next
// event, searches lists from the start, and works out every priority from scratch. It shares only
// types with the real one.
import punctual {
  Action, Jobs, LockId, MailboxId, Outcome, Progress, Responses, Schedule, Status, Timeout, Times,
}

pub data PlainTask {
  own_priority: Int,
  priority: Int,
  status: Status = :ready,
  finished_at: Int? = none,  // A task that was stopped has none.
  work_left: Int = 0,
  deadline: i128? = none,
  unsent: Int? = none,
  outcome: Outcome<Int> = :started,
  schedule: Schedule? = none,
  responses: List<Int> = [],
  // The current job's actions, apart from misuses, and when the last work among them ended.
  job: List<Action<Int>> = [],
  work_ended: Int = 0,
  times: Times = Times {},
  // How long its latest wait has lasted.
  waited: Int = 0,
}

// When job number `job` is released, if the task is periodic.
pub fn PlainTask.release(self, job: Int) -> i128? {
  schedule = try @schedule
  schedule.first_release + i128(job) * schedule.period
}

pub fn PlainTask.jobs(self, now: Int) -> Jobs? {
  deadline = try @schedule?.deadline
  closed = @responses.size
  var jobs = Jobs { closed, late: @responses.count(response => response > deadline) }

  // This searches for the first job that isn't overdue, since there can be too many to count.
  for bit in reverse 0..62 {
    release = try @release(closed + jobs.overdue + (1 << bit) - 1)
    if release + deadline < (@finished_at else now) { jobs.overdue += 1 << bit }
  }

  if @responses.min() is some(best) and @responses.max() is some(worst) {
    mean = F64(@responses.sum()) / F64(closed)
    worst_release = Int(try @release(try @responses.find(worst)))
    jobs.responses = Responses { best, worst, mean, worst_release }
  }

  jobs
}

fn PlainTask.close_job(edit self, now: Int) {
  release = @release(@responses.size) else return
  last = @job.last_where(action => action is not :unlock(_))
  end = if last is some(:work(_)) { @work_ended } else { now }
  @responses.push(Int(end - release))
  @job = []
}

pub data PlainMailbox { capacity: Int, messages: List<Int> = [] }

// Every task is in `line`, which settles all ties. One that starts or stops waiting goes
// to the back.
pub data Model {
  inheritance: Bool,
  now: Int = 0,
  idle_ticks: Int = 0,
  tasks: List<PlainTask>,
  line: List<Int>,
  owners: List<Int?>,
  // The locks that have owners, in the order that they got them.
  taken: List<Int> = [],
  mailboxes: List<PlainMailbox>,
}

// It has a task for each priority, and a mailbox for each capacity.
pub fn Model.new(
  priorities: [Int],
  lock_count: Int,
  capacities: [Int],
  inheritance: Bool,
) -> Model {
  Model {
    inheritance,
    tasks: priorities.map(priority => PlainTask { own_priority: priority, priority }),
    line: List.filled_by(priorities.size, task => task),
    owners: List.filled(lock_count, none),
    mailboxes: capacities.map(capacity => PlainMailbox { capacity }),
  }
}

// Call this before any turn, for each periodic task in order.
pub fn Model.make_periodic(edit self, task: Int, schedule: Schedule) {
  @tasks[task].schedule = schedule
  @wait_for_release(task)
}

pub fn Model.running(self) -> Int? { @most_urgent(:ready) }

// Returns the task whose turn it is, or none if the clock got to `until` first.
pub fn Model.advance(edit self, until: Int) -> Int? {
  loop {
    running = @running()
    if running is some(task) and @tasks[task].work_left == 0 { return task }
    if @now == until { return none }
    var next = i128(until)
    for task in @tasks { next = min(next, task.deadline else next) }
    if running is some(task) {
      next = min(next, i128(@now) + @tasks[task].work_left)
      @tasks[task].work_left -= Int(next - @now)
      if @tasks[task].work_left == 0 { @tasks[task].work_ended = Int(next) }
    }

    @count_ticks(Int(next) - @now, running)
    @now = Int(next)
    for task in @line.filter(task => @tasks[task].deadline == next) {
      @give_up(task)
      @recalculate()
    }
  }
}

fn Model.count_ticks(edit self, ticks: Int, running: Int?) {
  if running is none { @idle_ticks += ticks }
  for index, edit task in @tasks {
    task.waited += ticks
    match task.status {
      :ready if running == index => task.times.running += ticks
      :ready => task.times.ready += ticks
      :locking(_) => {
        task.times.locking += ticks
        task.times.longest_lock_wait = max(task.times.longest_lock_wait, task.waited)
      }
      :sending(_) | :receiving(_) => task.times.at_mailbox += ticks
      :sleeping => task.times.sleeping += ticks
      :finished => task.times.finished += ticks
    }
  }
}

// Returns false for a misuse.
pub fn Model.perform(edit self, task: Int, action: Action<Int>) -> Bool {
  is_misuse = match action {
    :unlock(lock) => @owners[lock.index] != task
    :close_job => @tasks[task].schedule is none or @owners.has(task)
    :finish => @owners.has(task)
    else => false
  }

  @tasks[task].outcome = if is_misuse { :failed } else { :done }
  if is_misuse { return false }
  if action is :close_job | :finish {
    @tasks[task].close_job(@now)
  } else if @tasks[task].schedule is not none {
    @tasks[task].job.push(action)
  }

  match action {
    :work(ticks) => {
      @tasks[task].work_left = ticks
      if ticks == 0 { @tasks[task].work_ended = @now }
    }
    :sleep(ticks) => @wait(task, :sleeping, :after(ticks))
    :sleep_until(time) => @wait(task, :sleeping, :after(max(time - @now, 0)))
    :give_way => @send_to_back(task)
    :close_job => @wait_for_release(task)
    :finish => {
      @tasks[task].finished_at = @now
      @wait(task, :finished, :forever)
    }
    :lock(lock, timeout) => if @owners[lock.index] is none {
      @owners[lock.index] = task
      @taken.push(lock.index)
      @tasks[task].outcome = :locked
    } else if timeout != :after(0) and @leads_to(lock.index, task) {
      @tasks[task].outcome = :deadlock
    } else {
      @wait(task, :locking(lock), timeout)
    }
    :unlock(lock) => {
      @owners[lock.index] = @most_urgent(:locking(lock))
      @taken.retain(other => other != lock.index)
      if @owners[lock.index] is some(heir) {
        @taken.push(lock.index)
        @resume(heir, :locked)
      }
    }
    :send(box, message, timeout) => {
      @tasks[task].outcome = :sent
      if not @post(box, message) {
        @tasks[task].unsent = message
        @wait(task, :sending(box), timeout)
      }
    }
    :receive(box, timeout) => {
      if @most_urgent(:sending(box)) is some(sender) {
        @mailboxes[box.index].messages.push(@tasks[sender].unsent else panic("no message"))
        @resume(sender, :sent)
      }

      if @mailboxes[box.index].messages.is_empty() {
        @wait(task, :receiving(box), timeout)
      } else {
        @tasks[task].outcome = :received(@mailboxes[box.index].messages.remove(0))
      }
    }
  }

  @recalculate()
  true
}

// Returns false if there's no room.
pub fn Model.post(edit self, box: MailboxId, message: Int) -> Bool {
  if @most_urgent(:receiving(box)) is some(receiver) {
    @resume(receiver, :received(message))
  } else if @mailboxes[box.index].messages.size < @mailboxes[box.index].capacity {
    @mailboxes[box.index].messages.push(message)
  } else {
    return false
  }

  true
}

// Returns false if it's refused.
pub fn Model.stop(edit self, task: Int) -> Bool {
  if @tasks[task].status == :finished { return true }
  if @owners.has(task) or @tasks[task].outcome is :received(_) { return false }
  @tasks[task] = PlainTask { ..@tasks[task], status: :finished, deadline: none }
  @recalculate()
  true
}

pub fn Model.progress(self) -> Progress {
  if @tasks.all(task => task.status == :finished) { return :finished }
  if @tasks.any(task => task.status == :ready or task.deadline is not none) {
    :ongoing
  } else {
    :stuck
  }
}

// The lock that's named if the task tries to finish or close, or can't be stopped: the one that
// passes it the highest priority, and among those the one that it has owned longest.
pub fn Model.lock_to_blame(self, task: Int, locks: [LockId]) -> LockId? {
  held = @taken.filter(lock => @owners[lock] == task).map(lock => locks[lock])
  try held.sorted_by(lock => -@passed_on_by(lock)).first()
}

// Returns less than any priority if the lock passes on none.
fn Model.passed_on_by(self, lock: LockId) -> Int {
  if @inheritance and @most_urgent(:locking(lock)) is some(waiter) {
    @tasks[waiter].priority
  } else {
    -1
  }
}

fn Model.most_urgent(self, status: Status) -> Int? {
  candidates = @line.filter(task => @tasks[task].status == status)
  try candidates.sorted_by(task => -@tasks[task].priority).first()
}

// Whether the task owns this lock, or one further down the chain.
fn Model.leads_to(self, lock: Int, task: Int) -> Bool {
  owner = @owners[lock] else return false
  owner == task or (@tasks[owner].status is :locking(next) and @leads_to(next.index, task))
}

fn Model.recalculate(edit self) {
  if not @inheritance { return }
  for task in 0..@tasks.size {
    var priority = @tasks[task].own_priority
    for other in @tasks {
      if other.status is :locking(lock) and @leads_to(lock.index, task) {
        priority = max(priority, other.own_priority)
      }
    }

    if priority != @tasks[task].priority and @tasks[task].status == :ready {
      @line.retain(other => other != task)
      @line.insert(0, task)
    }

    @tasks[task].priority = priority
  }
}

fn Model.wait(edit self, task: Int, status: Status, timeout: Timeout) {
  if timeout == :after(0) {
    @tasks[task].outcome = @outcome_of_giving_up(task, status)
    return
  }

  @tasks[task].status = status
  @tasks[task].waited = 0
  if timeout is :after(ticks) { @tasks[task].deadline = i128(@now) + ticks }
  @send_to_back(task)
}

fn Model.wait_for_release(edit self, task: Int) {
  release = @tasks[task].release(@tasks[task].responses.size) else panic("it's periodic")
  @wait(task, :sleeping, :after(Int(max(release - @now, 0))))
}

fn Model.give_up(edit self, task: Int) {
  @resume(task, @outcome_of_giving_up(task, @tasks[task].status))
}

fn Model.outcome_of_giving_up(self, task: Int, status: Status) -> Outcome<Int> {
  match status {
    :sleeping => @tasks[task].outcome
    :sending(_) => :unsent(@tasks[task].unsent else panic("no message"))
    else => :timed_out
  }
}

fn Model.resume(edit self, task: Int, outcome: Outcome<Int>) {
  @tasks[task] = PlainTask { ..@tasks[task], status: :ready, deadline: none, outcome }
  @send_to_back(task)
}

fn Model.send_to_back(edit self, task: Int) {
  @line.retain(other => other != task)
  @line.push(task)
}
