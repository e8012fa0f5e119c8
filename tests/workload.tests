// Random systems of tasks, for tests. It only chooses what's asked of a scheduler, and knows none
// of the answers, so the tests that use no model can share it with those that do.
import punctual { Action, LockId, MailboxId, Schedule, Scheduler, Setup, TaskId, Timeout, Turn }
import random { Rng }

// A task's state is the locks that it has been told it owns.
pub data Workload {
  scheduler: Scheduler<List<LockId>, Int>,
  tasks: List<TaskId>,
  priorities: List<Int>,
  schedules: List<Schedule?>,
  locks: List<LockId>,
  mailboxes: List<MailboxId>,
}

// Priorities come from a few levels, or from many. In half the systems, most tasks are periodic,
// with their times multiplied by one of the scales.
pub fn new_workload(
  edit rng: Rng,
  task_count: Int,
  lock_count: Int,
  inheritance: Bool,
  scales: [Int],
) -> Workload {
  levels = [1, 3, 8, 4096][rng.below(4)]
  priorities = List.filled_by(task_count, _ => rng.below(levels) * (4096 / levels))
  has_periods = rng.below(2) == 0
  schedules: List<Schedule?> = List.filled_by(task_count, _ => {
    if has_periods and rng.below(4) > 0 { some(random_schedule(edit rng, scales)) } else { none }
  })

  workload_of(priorities, schedules, lock_count, inheritance)
}

fn random_schedule(edit rng: Rng, scales: [Int]) -> Schedule {
  scale = random_scale(edit rng, scales)
  Schedule {
    period: rng.between(1, 40) * scale,
    first_release: rng.below(4) * scale,
    deadline: rng.between(1, 40) * scale,
  }
}

// Mailbox n has a capacity of n.
pub fn workload_of(
  take priorities: List<Int>,
  take schedules: List<Schedule?>,
  lock_count: Int,
  inheritance: Bool,
) -> Workload {
  var setup = Setup<List<LockId>, Int>.new()
  tasks = List.filled_by(priorities.size, task => match schedules[task] {
    some(schedule) => setup.add_periodic_task("task", priorities[task], [], schedule)
    none => setup.add_task("task", priorities[task], [])
  })

  locks = List.filled_by(lock_count, _ => setup.add_lock("lock"))
  mailboxes = List.filled_by(3, capacity => setup.add_mailbox("mailbox", capacity))
  Workload { scheduler: setup.start(inheritance), tasks, priorities, schedules, locks, mailboxes }
}

// What random actions are made from. A wait is shorter than `patience`, or else endless, and then
// each length of time is multiplied by one of the scales.
pub data Menu { locks: List<LockId>, mailboxes: List<MailboxId>, patience: Int, scales: List<Int> }

pub fn Workload.menu(self, patience: Int, scales: [Int]) -> Menu {
  Menu { locks: @locks, mailboxes: @mailboxes, patience, scales }
}

// Returns how many ticks a run or a step may take.
pub fn Menu.random_run_length(self, edit rng: Rng) -> Int {
  rng.below(8) * random_scale(edit rng, @scales)
}

// Returns an action that isn't a misuse.
pub fn Menu.random_action(
  self,
  edit rng: Rng,
  held: [LockId],
  turn: Turn<Int>,
  message: Int,
) -> Action<Int> {
  action = @unstretched_action(edit rng, held, turn, message)
  stretched(action, turn.now, random_scale(edit rng, @scales))
}

fn Menu.unstretched_action(
  self,
  edit rng: Rng,
  held: [LockId],
  turn: Turn<Int>,
  message: Int,
) -> Action<Int> {
  if turn.release is not none and rng.below(2) == 0 {
    if rng.below(3) == 0 { return :work(rng.below(4)) }
    return if held.first() is some(lock) { :unlock(lock) } else { :close_job }
  }

  timeout: Timeout = if rng.below(30) == 0 { :forever } else { :after(rng.below(@patience)) }
  mailbox = @mailboxes[rng.below(@mailboxes.size)]
  match rng.below(20) {
    0..=1 => :work(rng.below(4))
    2..=3 => :sleep(rng.below(@patience))
    4 => :sleep_until(max(turn.now + rng.between(-2, 5), 0))
    5 => if held.is_empty() and rng.below(20) == 0 { :finish } else { :give_way }
    6..=7 => :send(mailbox, message, timeout)
    8..=9 => :receive(mailbox, timeout)
    10..=14 if not held.is_empty() => :unlock(held[rng.below(held.size)])
    else => :lock(@locks[rng.below(@locks.size)], timeout)
  }
}

// Multiplies the action's ticks, so that timers lie far ahead and often still tie.
fn stretched(action: Action<Int>, now: Int, scale: Int) -> Action<Int> {
  match action {
    :work(ticks) => :work(ticks * scale)
    :sleep(ticks) => :sleep(ticks * scale)
    :sleep_until(time) if time > now => :sleep_until(now + (time - now) * scale)
    :lock(lock, :after(ticks)) => :lock(lock, :after(ticks * scale))
    :send(box, message, :after(ticks)) => :send(box, message, :after(ticks * scale))
    :receive(box, :after(ticks)) => :receive(box, :after(ticks * scale))
    else => action
  }
}

fn random_scale(edit rng: Rng, scales: [Int]) -> Int { scales[rng.below(scales.size)] }

// Returns a few numbers to stretch actions by, of up to 44 bits.
pub fn scales_of_any_size(edit rng: Rng) -> List<Int> {
  shift = rng.below(44)
  List.filled_by(3, _ => (1 << max(shift - rng.below(14), 0)) + rng.below(2))
}
