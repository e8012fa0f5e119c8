// Times ten million turns among 300 tasks, under three loads, and then the worst case for a turn.
import punctual { Action, LockId, MailboxId, Setup, Turn }
import random { Rng }

const turn_count = 10_000_000
const task_count = 300
const mailbox_count = 16
const longest_wait = 200

table Load   | lock_count: Int | lock_timeout: Int {
  // Most locks are free when they're asked for.
  calm       | 4096            | 200
  // Nearly every task is in the same queue, with a timer running.
  one_lock   | 1               | 100_000
  // Tasks wait for locks while they hold others, which makes chains, timeouts and deadlocks.
  contention | 256             | 1000
}

// A task holds up to four locks, and unlocks the latest first.
type Worker { held: [LockId?; 4] = [none; 4], depth: Size = 0, wanted: LockId? = none }

data Tally { locked: Int = 0, received: Int = 0, timed_out: Int = 0 }

type World { load: Load, locks: List<LockId>, mailboxes: List<MailboxId>, rng: Rng, tally: Tally }

fn World.resume(edit self, edit worker: Worker, turn: Turn<Int>) -> Action<Int> {
  match turn.outcome {
    :locked => {
      worker.held[worker.depth] = worker.wanted
      worker.depth += 1
      @tally.locked += 1
    }
    :received(_) => @tally.received += 1
    :timed_out | :unsent(_) => @tally.timed_out += 1
    else => {}
  }

  wait = 1 + @rng.below(longest_wait)
  can_lock = worker.depth < min(worker.held.size, @locks.size)
  match @rng.below(16) {
    0..=4 if can_lock => {
      lock = @locks[@rng.below(@locks.size)]
      worker.wanted = lock
      :lock(lock, :after(@load.lock_timeout))
    }
    // Sleeping with a lock is what lets less urgent tasks run and queue up for it.
    5..=7 if worker.depth > 0 => :sleep(1 + wait % 64)
    8..=13 if worker.depth > 0 => {
      worker.depth -= 1
      :unlock(worker.held[worker.depth] else panic("a held lock was recorded"))
    }
    5 => :sleep(wait)
    6 | 7 => :send(@mailboxes[@rng.below(@mailboxes.size)], turn.now, :after(wait))
    8 | 9 => :receive(@mailboxes[@rng.below(@mailboxes.size)], :after(wait))
    10 => :give_way
    else => :work(1 + wait % 4)
  }
}

fn time(load: Load) {
  var setup = Setup<Worker, Int>.new()
  var world = World {
    load,
    locks: List.filled_by(load.lock_count, n => setup.add_lock("lock {n}")),
    mailboxes: List.filled_by(mailbox_count, n => setup.add_mailbox("mailbox {n}", 8)),
    rng: random.new(1),
    tally: Tally {},
  }

  tasks = List.filled_by(task_count, n => setup.add_task("task {n}", n, Worker {}))
  var scheduler = setup.start()

  start = Clock.monotonic()
  for _ in 0..turn_count {
    had_turn = scheduler.step(Int.max_value(), (edit worker, take turn) => {
      world.resume(edit worker, turn)
    })

    if not had_turn {
      panic("every wait has a timeout, so the tasks can't get stuck")
    }
  }

  elapsed = Clock.monotonic() - start
  Tally { locked, received, timed_out } = world.tally
  waiting = tasks.count(task => scheduler.status(task) is :locking(_))
  deadlocks = scheduler.deadlock_count()
  Console.print("{load.name}: {turn_count} turns in {elapsed.ms()} ms")
  Console.print(
    "  {locked} locks, {received} messages, {timed_out} timeouts, {deadlocks} deadlocks"
  )
  Console.print("  {waiting} tasks were waiting for a lock at the end")
}

// Every task is in one chain of locks. An urgent task keeps joining it and timing out, so each of
// its turns raises and then lowers the priority of all the others.
fn time_longest_chain() {
  var setup = Setup<Int, Int>.new(), turns = 0
  locks = List.filled_by(task_count, n => setup.add_lock("lock {n}"))
  for n in 0..task_count { _ = setup.add_task("link {n}", 0, 0) }
  urgent = setup.add_task("urgent", 1, 0)
  var scheduler = setup.start()

  start = Clock.monotonic()
  _ = scheduler.run(100_000, (edit own_turns, take turn) => {
    turns += 1
    own_turns += 1
    if turn.task == urgent {
      return if own_turns == 1 { :sleep(1) } else { :lock(locks[0], :after(1)) }
    }

    match own_turns {
      1 => :lock(locks[turn.task.index], :forever)
      2 => :give_way
      else => if locks.get(turn.task.index + 1) is some(next) {
        :lock(next, :forever)
      } else {
        :work(100_000)
      }
    }
  })

  Console.print("longest_chain: {turns} turns in {(Clock.monotonic() - start).ms()} ms")
}

fn main() {
  for load in Load.all { time(load) }
  time_longest_chain()
}
