// Watches a busy system for what must never happen, going by what the tasks are told. Unlike the
// model, this knows nothing of how ties are settled or how anything is handed over.
import punctual { Action, LockId, Outcome, Schedule, Scheduler, TaskId, Timeout, Turn, Wait }
import random { Rng }
import ./workload { Menu, new_workload, scales_of_any_size }

type System = Scheduler<List<LockId>, Int>

// The sender of a message that was posted.
const outside = -1

// Messages are numbered in the order that they're sent.
data Letter { sender: Int, mailbox: Int, is_accepted: Bool = false, is_received: Bool = false }

data Ledger {
  // Each task's last action, and when it took it.
  actions: Map<Int, (Int, Action<Int>)> = Map(),
  closings: Map<Int, Int> = Map(),
  locks_in_use: Set<Int> = Set(),
  letters: Map<Int, Letter> = Map(),
  // The last message on each route, by sender, mailbox and receiver.
  latest: Map<(Int, Int, Int), Int> = Map(),
}

fn Ledger.note_action(edit self, task: Int, now: Int, action: Action<Int>) {
  @actions[task] = (now, action)
  if action is :unlock(lock) { expect @locks_in_use.swap_remove(lock.index) }
  if action is :send(box, message, _) {
    @letters[message] = Letter { sender: task, mailbox: box.index }
  }
}

fn Ledger.note_outcome(edit self, task: Int, now: Int, outcome: Outcome<Int>) {
  (since, action) = @actions.get(task) else return
  if outcome is :timed_out | :unsent(_) {
    expect timeout_of(action, since) is :after(ticks) and now >= since + ticks
  }

  match (action, outcome) {
    (:work(ticks), :done) | (:sleep(ticks), :done) => expect now >= since + ticks
    (:sleep_until(time), :done) => expect now >= time
    (:lock(lock, _), :locked) => {
      expect not @locks_in_use.has(lock.index)
      @locks_in_use.add(lock.index)
    }
    (:send(_, message, _), :sent) => @letter(message).is_accepted = true
    (:send(_, message, _), :unsent(returned)) => {
      expect returned == message and not @letter(message).is_received
      _ = @letters.swap_remove(message)
    }
    (:receive(box, _), :received(message)) => {
      letter = @letter(message)
      route = (letter.sender, letter.mailbox, task)
      expect letter.mailbox == box.index and not letter.is_received
      expect message > (@latest.get(route) else -1)
      @latest[route] = message
      @letter(message).is_received = true
    }
    else => {}
  }
}

fn Ledger.letter(self, message: Int) -> edit Letter {
  @letters.get(message) else panic("message {message} wasn't sent, or was handed back")
}

fn timeout_of(action: Action<Int>, since: Int) -> Timeout {
  match action {
    :lock(_, timeout) | :send(_, _, timeout) | :receive(_, timeout) => timeout
    :sleep(ticks) => :after(ticks)
    :sleep_until(time) => :after(max(time - since, 0))
    :work(_) | :give_way | :unlock(_) => :after(0)
    :close_job => panic("the ledger has a closing as the sleep that it means")
    :finish => :forever
  }
}

// The tasks' side of a watch. It picks each action, and keeps the ledger.
data Watcher {
  tasks: List<TaskId>,
  priorities: List<Int>,
  schedules: List<Schedule?>,
  inheritance: Bool,
  menu: Menu,
  rng: Rng,
  turns_left: Int,
  next_message: Int = 0,
  stopped: Set<Int> = Set(),
  ledger: Ledger = Ledger {},
  // The deadlocks that tasks have been told of, and those that the scheduler has counted.
  deadlocks_told: Int = 0,
  deadlocks_counted: Int = 0,
  last_deadlock: (Int, List<Wait>)? = none,
}

// In the end the tasks let go of their locks and finish, so each hears how its last action went.
fn Watcher.resume(edit self, edit held: List<LockId>, turn: Turn<Int>) -> Action<Int> {
  task = turn.task.index
  expect not @stopped.has(task)
  @ledger.note_outcome(task, turn.now, turn.outcome)
  if turn.outcome is :deadlock { @deadlocks_told += 1 }
  if turn.outcome is :locked and @ledger.actions.get(task) is some((_, :lock(lock, _))) {
    held.push(lock)
  }

  if held.is_empty() or not @inheritance { @expect_nobody_passed_over(task, turn.now) }
  @turns_left -= 1
  @next_message += 1
  action: Action<Int> = if @turns_left > 0 {
    @menu.random_action(edit @rng, held, turn, @next_message)
  } else if held.first() is some(lock) {
    :unlock(lock)
  } else {
    :finish
  }

  if action is :unlock(lock) { held.retain(other => other != lock) }
  expect turn.release == @release(task) and (turn.release else 0) <= turn.now
  if action is :close_job {
    @ledger.closings.increment(task)
    @note_sleep_until_release(task, turn.now)
  } else {
    @ledger.note_action(task, turn.now, action)
  }

  action
}

// When the task's current job is released, if it's periodic.
fn Watcher.release(self, task: Int) -> Int? {
  schedule = try @schedules[task]
  schedule.first_release + (@ledger.closings.get(task) else 0) * schedule.period
}

fn Watcher.note_sleep_until_release(edit self, task: Int, now: Int) {
  if @release(task) is some(time) { @ledger.note_action(task, now, :sleep_until(time)) }
}

// A task that inherits nothing has the turn, so each more urgent one has to be in a wait that
// hasn't run out. This asks the scheduler nothing, so it works in the middle of a run.
fn Watcher.expect_nobody_passed_over(self, task: Int, now: Int) {
  for other, priority in @priorities {
    if priority <= @priorities[task] { continue }
    (since, action) = @ledger.actions.get(other) else panic("task {other} never had a turn")
    if timeout_of(action, since) is :after(ticks) { expect now < since + ticks }
  }
}

fn Watcher.expect_sound(self, scheduler: System) {
  var priorities = copy @priorities
  for task in @tasks {
    var holder = task, length = 0
    while scheduler.status(holder) is :locking(lock) {
      holder = scheduler.owner(lock) else panic("a task is waiting for a free lock")
      if @inheritance {
        priorities[holder.index] = max(priorities[holder.index], @priorities[task.index])
      }

      length += 1
      expect length < @tasks.size
    }
  }

  expect @tasks.all(task => scheduler.priority(task) == priorities[task.index])
  for task in @tasks {
    if scheduler.status(task) == :ready {
      expect scheduler.running() is some(running)
        and scheduler.status(running) == :ready
        and priorities[running.index] >= priorities[task.index]
    } else if @ledger.actions.get(task.index) is some((since, action)) {
      if timeout_of(action, since) is :after(ticks) { expect scheduler.now < since + ticks }
    }
  }
}

// Call this right after a task's turn. A new record has to be the very cycle that its request would
// have closed, and an old one has to stay as it was.
fn Watcher.expect_true_record(edit self, scheduler: System, task: TaskId) {
  record = scheduler.last_deadlock().map(deadlock => (deadlock.at, copy deadlock.cycle))
  if scheduler.deadlock_count() == @deadlocks_counted {
    expect record == @last_deadlock
    return
  }

  @deadlocks_counted += 1
  @last_deadlock = copy record
  expect scheduler.deadlock_count() == @deadlocks_counted
  (at, cycle) = record else panic("a deadlock was counted, but not recorded")
  expect at == scheduler.now and cycle[0].task == task
  expect @ledger.actions.get(task.index) is some((_, :lock(wanted, _))) and wanted == cycle[0].lock
  for position, wait in cycle {
    expect scheduler.owner(wait.lock) == cycle[(position + 1) % cycle.size].task
    expect scheduler.status(wait.task) == if position == 0 { :ready } else { :locking(wait.lock) }
    expect cycle.count(other => other.task == wait.task) == 1
  }
}

fn Watcher.watch_step(edit self, edit scheduler: System, until: Int) -> Bool {
  var resumed: TaskId? = none
  had_turn = scheduler.step(until, (edit held, take turn) => {
    resumed = turn.task
    @resume(edit held, turn)
  })

  if resumed is some(task) { @expect_true_record(scheduler, task) }
  @expect_sound(scheduler)
  had_turn
}

// A scheduler can't be looked at while it runs, so a copy is stepped beside it and watched instead.
fn Watcher.watch_run(edit self, edit scheduler: System, until: Int) {
  var twin = copy scheduler
  _ = scheduler.run(until, (edit held, take turn) => {
    action = @resume(edit held, turn)
    expect twin.step(until, (edit _, take same) => {
      expect same == turn
      action
    })

    @expect_true_record(twin, turn.task)
    @expect_sound(twin)
    action
  })

  expect not twin.step(until, (edit _, take _) => panic("the run left a turn out"))
  expect scheduler.now == until and scheduler.report() == twin.report()
  @expect_sound(scheduler)
}

fn Watcher.watch_post(edit self, edit scheduler: System) {
  box = @menu.mailboxes[@rng.below(@menu.mailboxes.size)]
  @next_message += 1
  scheduler.post(box, @next_message) catch _ {
    expect scheduler.message_count(box) == box.index  // That's its capacity.
    return
  }

  @ledger.letters[@next_message] = Letter { sender: outside, mailbox: box.index, is_accepted: true }
  @expect_sound(scheduler)
}

// A stopped task never hears how its last action went, so the ledger finds that out from a copy.
fn Watcher.watch_stop(edit self, edit scheduler: System) {
  task = @tasks[@rng.below(@tasks.size)]
  before = copy scheduler
  news = next_news(before, task)
  scheduler.stop(task) catch _ {
    expect news is some(:received(_)) or @menu.locks.any(lock => before.owner(lock) == task)
    expect scheduler.timing_table() == before.timing_table() and next_news(scheduler, task) == news
    @expect_sound(scheduler)
    return
  }

  expect news is not some(:received(_)) and @menu.locks.all(lock => scheduler.owner(lock) != task)
  expect scheduler.state(task) == before.state(task) and scheduler.jobs(task) == before.jobs(task)
  expect @tasks.all(other => scheduler.times(other) == before.times(other))
  if news is some(:deadlock) { @deadlocks_told += 1 }
  if @ledger.actions.get(task.index) is some((_, :send(_, message, _))) {
    if news is some(:sent) {
      @ledger.letter(message).is_accepted = true
    } else {
      expect @ledger.letters.swap_remove(message) is some(letter) and not letter.is_received
    }
  }

  @stopped.add(task.index)
  @ledger.note_action(task.index, scheduler.now, :finish)
  @expect_sound(scheduler)
}

// What a ready task would be told on its next turn. All the others go to sleep to let it have that.
fn next_news(take twin: System, task: TaskId) -> Outcome<Int>? {
  var news: Outcome<Int>? = none
  while twin.status(task) == :ready {
    _ = twin.step(Int.max_value(), (edit _, take turn) => {
      if turn.task == task { news = turn.outcome }
      :sleep(Int.max_value())
    })
  }

  news
}

// Returns how many deadlocks there were.
fn watch(
  take rng: Rng,
  task_count: Int,
  lock_count: Int,
  turns: Int,
  scales: [Int],
  has_stops: Bool = false,
) -> Int {
  inheritance = rng.below(4) > 0
  workload = new_workload(edit rng, task_count, lock_count, inheritance, scales)
  menu = workload.menu(task_count * 2, scales)
  longest_wait = task_count * 8 * (scales.max() else 1)
  var scheduler = copy workload.scheduler
  var watcher = Watcher {
    tasks: workload.tasks,
    priorities: workload.priorities,
    schedules: workload.schedules,
    inheritance,
    menu,
    rng,
    turns_left: turns,
  }

  for task in 0..task_count { watcher.note_sleep_until_release(task, 0) }
  for _ in 0..turns {
    if watcher.turns_left <= 0 { break }
    if has_stops and watcher.rng.below(20) == 0 { watcher.watch_stop(edit scheduler) }
    until = scheduler.now + watcher.menu.random_run_length(edit watcher.rng)
    match watcher.rng.below(8) {
      0 => watcher.watch_post(edit scheduler)
      1 | 2 => watcher.watch_run(edit scheduler, until)
      else => _ = watcher.watch_step(edit scheduler, until)
    }
  }

  watcher.turns_left = 0
  while watcher.watch_step(edit scheduler, scheduler.now + longest_wait * 4) {}

  for box in workload.mailboxes {
    undelivered = watcher.ledger.letters.count((_, letter) => {
      letter.mailbox == box.index and letter.is_accepted and not letter.is_received
    })

    expect undelivered == scheduler.message_count(box)
  }

  expect scheduler.running() is none and watcher.deadlocks_told == scheduler.deadlock_count()
  watcher.deadlocks_told
}

test "no rule is broken among a few tasks" (seed: u32) {
  _ = watch(random.new(seed), 10, 5, 500, [1])
}

test "no rule is broken when times are of very different sizes" (seed: u32) {
  var rng = random.new(seed)
  scales = scales_of_any_size(edit rng)
  _ = watch(rng, 10, 5, 500, scales)
}

test "no rule is broken when tasks are stopped" (seed: u32) {
  _ = watch(random.new(seed), 20, 5, 300, [1], has_stops: true)
}

test "no rule is broken among a few hundred tasks" {
  set_time_limit(120s)
  expect watch(random.new(each(1..=5)), 300, 60, 5000, [1, 1, 1, 50]) > 0
}
