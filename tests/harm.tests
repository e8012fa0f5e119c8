// Watches a busy system for what must never happen, going by what the tasks are told. Unlike the
// model, this knows nothing of how ties are settled or how anything is handed over.
import punctual { Action, Outcome, Timeout }
import random
import ./workload { Menu, Workload, new_workload }

// Each message is the number of the turn that sent it.
data Letter { sender: Int, mailbox: Int, is_accepted: Bool = false, is_received: Bool = false }

data Ledger {
  // Each task's last action, and when it took it.
  actions: Map<Int, (Int, Action<Int>)> = Map(),
  locks_in_use: Set<Int> = Set(),
  letters: Map<Int, Letter> = Map(),
  // The last message on each route, by sender, mailbox and receiver.
  latest: Map<(Int, Int, Int), Int> = Map(),
}

fn Ledger.note_action(edit self, task: Int, now: Int, action: Action<Int>) {
  @actions[task] = (now, action)
  if action is :unlock(lock) { expect @locks_in_use.swap_remove(lock.index) }
  if action is :send(box, message, _) {
    @letters[message] = Letter { sender: task, mailbox: box.index }
  }
}

fn Ledger.note_outcome(edit self, task: Int, now: Int, outcome: Outcome<Int>) {
  (since, action) = @actions.get(task) else return
  if outcome is :timed_out | :unsent(_) {
    expect timeout_of(action) is :after(ticks) and now >= since + ticks
  }

  match (action, outcome) {
    (:lock(lock, _), :locked) => {
      expect not @locks_in_use.has(lock.index)
      @locks_in_use.add(lock.index)
    }
    (:send(_, message, _), :sent) => @letter(message).is_accepted = true
    (:send(_, message, _), :unsent(returned)) => {
      expect returned == message and not @letter(message).is_received
      _ = @letters.swap_remove(message)
    }
    (:receive(box, _), :received(message)) => {
      letter = @letter(message)
      route = (letter.sender, letter.mailbox, task)
      expect letter.mailbox == box.index and not letter.is_received
      expect message > (@latest.get(route) else -1)
      @latest[route] = message
      @letter(message).is_received = true
    }
    else => {}
  }
}

fn Ledger.letter(self, message: Int) -> edit Letter {
  @letters.get(message) else panic("message {message} wasn't sent, or was handed back")
}

fn timeout_of(action: Action<Int>) -> Timeout {
  match action {
    :lock(_, timeout) | :send(_, _, timeout) | :receive(_, timeout) => timeout
    :sleep(ticks) => :after(ticks)
    else => :forever
  }
}

fn expect_sound(workload: Workload, ledger: Ledger) {
  scheduler = workload.scheduler
  var priorities = copy workload.priorities
  for task in workload.tasks {
    var holder = task, length = 0
    while scheduler.status(holder) is :locking(lock) {
      holder = scheduler.owner(lock) else panic("a task is waiting for a free lock")
      priorities[holder.index] = max(priorities[holder.index], workload.priorities[task.index])
      length += 1
      expect length < workload.tasks.size
    }
  }

  expect workload.tasks.all(task => scheduler.priority(task) == priorities[task.index])
  for task in workload.tasks {
    if scheduler.status(task) == :ready {
      expect scheduler.running() is some(running)
        and scheduler.status(running) == :ready
        and priorities[running.index] >= priorities[task.index]
    } else if ledger.actions.get(task.index) is some((since, action)) {
      if timeout_of(action) is :after(ticks) { expect scheduler.now < since + ticks }
    }
  }
}

fn watch(seed: Int, task_count: Int, lock_count: Int, turns: Int) {
  var rng = random.new(seed), ledger = Ledger {}, number = 0
  var workload = new_workload(edit rng, task_count, lock_count, true)
  menu = Menu { locks: workload.locks, mailboxes: workload.mailboxes, patience: task_count * 2 }

  // In the end the tasks let go of their locks and finish, so each hears how its last action went.
  while workload.scheduler.step(workload.scheduler.now + task_count * 8, (edit held, take turn) => {
    task = turn.task.index
    ledger.note_outcome(task, turn.now, turn.outcome)
    if turn.outcome is :locked and ledger.actions.get(task) is some((_, :lock(lock, _))) {
      held.push(lock)
    }

    action: Action<Int> = if number < turns {
      menu.random_action(edit rng, held, turn.now, number)
    } else if held.first() is some(lock) {
      :unlock(lock)
    } else {
      :finish
    }

    if action is :unlock(lock) { held.retain(other => other != lock) }
    ledger.note_action(task, turn.now, action)
    action
  }) {
    expect_sound(workload, ledger)
    number += 1
  }

  for box in workload.mailboxes {
    undelivered = ledger.letters.count((_, letter) => {
      letter.mailbox == box.index and letter.is_accepted and not letter.is_received
    })

    expect undelivered == workload.scheduler.message_count(box)
  }
}

test "no rule is broken among a few tasks" (seed: u32) { watch(seed, 10, 5, 500) }

test "no rule is broken among a few hundred tasks" { watch(each(1..=4), 300, 60, 5000) }
