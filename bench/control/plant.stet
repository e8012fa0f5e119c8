// A simulated control system, written as any user of the package would write it. Sensors wake on
// their periods and send readings, handlers work on those, and slow chores hold nested locks that
// the others need too.
import punctual { Action, LockId, MailboxId, Outcome, Scheduler, Setup, TaskId, Turn }
import random { Rng }

const sensor_count = 150
const handler_count = 100
const chore_count = 50
const lock_count = 64
const mailbox_count = 40
const chore_lock_groups = 3

pub data Reading { source: u32, value: u32 }

// What a task was last doing.
type Stage =
  | sensor_asleep
  | sensor_locking
  | sensor_working_locked
  | sensor_working
  | sensor_sending
  | handler_receiving
  | handler_locking
  | handler_working_locked
  | handler_working
  | chore_resting
  | chore_locking
  | chore_busy
  | chore_unlocking

pub type Routine {
  stage: Stage,
  mailbox: MailboxId,
  period: Int = 0,
  due: Int = 0,
  // The locks that it takes, outermost first, are `depth` of these. It holds `held` of them.
  locks: [LockId; 3],
  depth: u8 = 0,
  held: u8 = 0,
}

// The digest depends on every turn so far: whose it was, and when.
pub data Tally { turns: Int = 0, digest: u64 = 0, readings: Int = 0, timeouts: Int = 0 }

pub data Plant {
  tasks: List<TaskId>,
  priorities: List<Int>,
  locks: List<LockId>,
  mailboxes: List<MailboxId>,
  capacities: List<Int>,
  rng: Rng,
  tally: Tally = Tally {},
}

pub fn new_plant(seed: Int) -> (Plant, Scheduler<Routine, Reading>) {
  var setup = Setup<Routine, Reading>.new(), rng = random.new(seed)
  locks = List.filled_by(lock_count, n => setup.add_lock("lock {n}"))
  capacities = List.filled_by(mailbox_count, _ => rng.between(1, 16))
  mailboxes = List.filled_by(mailbox_count, n => setup.add_mailbox("mailbox {n}", capacities[n]))
  var tasks = List<TaskId>(), priorities = List<Int>()
  for n in 0..sensor_count + handler_count + chore_count {
    var routine = Routine {
      stage: :chore_resting,
      mailbox: mailboxes[n % mailbox_count],
      locks: [locks[rng.below(lock_count)]; 3],
    }

    var priority = rng.below(10)
    if n < sensor_count {
      routine.stage = :sensor_sending
      routine.period = rng.between(100, 10_000)
      routine.due = rng.below(routine.period)
      priority = 59 - routine.period * 30 / 10_001
    } else if n < sensor_count + handler_count {
      routine.stage = :handler_working
      priority = rng.between(10, 44)
    }

    routine.depth = u8(Int(rng.below(3) == 0))
    priorities.push(priority)
    tasks.push(setup.add_task("task {n}", priority, routine))
  }

  (Plant { tasks, priorities, locks, mailboxes, capacities, rng }, setup.start())
}

pub fn Plant.resume(edit self, edit routine: Routine, turn: Turn<Reading>) -> Action<Reading> {
  @tally.turns += 1
  @tally.digest = @tally.digest *% 31 +% u64(turn.now) +% u64(turn.task.index)
  match routine.stage {
    :sensor_asleep => if routine.depth > 0 {
      routine.next(:sensor_locking, :lock(routine.locks[0], :after(400)))
    } else {
      routine.next(:sensor_working, :work(1 + @rng.below(6)))
    }
    :sensor_locking => if @got_lock(turn.outcome) {
      routine.next(:sensor_working_locked, :work(1 + @rng.below(6)))
    } else {
      routine.next(:sensor_working, :work(1))
    }
    :sensor_working_locked => routine.next(:sensor_working, :unlock(routine.locks[0]))
    :sensor_working => {
      reading = Reading { source: turn.task.index, value: u32.wrap(turn.now) }
      routine.next(:sensor_sending, :send(routine.mailbox, reading, :after(50)))
    }
    :sensor_sending => {
      if turn.outcome is :unsent(_) { @tally.timeouts += 1 }
      routine.due += routine.period
      routine.next(:sensor_asleep, :sleep_until(routine.due))
    }

    :handler_receiving => if turn.outcome is :received(reading) {
      @tally.readings += 1
      @tally.digest +%= u64(reading.source) +% u64(reading.value)
      if routine.depth > 0 {
        routine.next(:handler_locking, :lock(routine.locks[0], :after(400)))
      } else {
        routine.next(:handler_working, :work(1 + @rng.below(5)))
      }
    } else {
      @tally.timeouts += 1
      :receive(routine.mailbox, :after(12_000))
    }
    :handler_locking => if @got_lock(turn.outcome) {
      routine.next(:handler_working_locked, :work(1 + @rng.below(5)))
    } else {
      routine.next(:handler_working, :work(1))
    }
    :handler_working_locked => routine.next(:handler_working, :unlock(routine.locks[0]))
    :handler_working => routine.next(:handler_receiving, :receive(routine.mailbox, :after(12_000)))

    :chore_resting => {
      // Locks are taken in rising order, from a group of eight, so that chains form.
      first = 8 * @rng.below(chore_lock_groups) + @rng.below(6)
      routine.locks = [@locks[first], @locks[first + 1], @locks[first + 2]]
      routine.depth = u8(min(1 + @rng.below(4), 3))
      routine.next(:chore_locking, :lock(routine.locks[0], :after(1500)))
    }
    :chore_locking => if @got_lock(turn.outcome) {
      routine.held += 1
      routine.next(
        :chore_busy,
        if @rng.below(2) == 0 { :work(5 + @rng.below(20)) } else { :sleep(20 + @rng.below(160)) },
      )
    } else {
      @back_out(edit routine)
    }
    :chore_busy if routine.held < routine.depth =>
      routine.next(:chore_locking, :lock(routine.locks[routine.held], :after(1500)))
    :chore_busy | :chore_unlocking => @back_out(edit routine)
  }
}

// Posts a reading from outside, which is dropped if the mailbox is full.
pub fn Plant.interrupt(edit self, edit scheduler: Scheduler<Routine, Reading>) {
  mailbox = @mailboxes[@rng.below(mailbox_count)]
  scheduler.post(mailbox, Reading { source: 0, value: 0 }) catch _ {}
}

fn Plant.got_lock(edit self, outcome: Outcome<Reading>) -> Bool {
  if outcome is :locked { return true }
  @tally.timeouts += 1
  false
}

fn Plant.back_out(edit self, edit routine: Routine) -> Action<Reading> {
  if routine.held == 0 {
    return routine.next(:chore_resting, :sleep(500 + @rng.below(2000)))
  }

  routine.held -= 1
  routine.next(:chore_unlocking, :unlock(routine.locks[routine.held]))
}

fn Routine.next(edit self, stage: Stage, take action: Action<Reading>) -> Action<Reading> {
  @stage = stage
  action
}
