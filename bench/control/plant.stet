// A simulated control system, written as any user of the package would write it. Sensors wake on
// their periods and send readings, handlers work on those, and slow chores hold nested locks that
// the others need too.
import punctual { Action, LockId, MailboxId, Outcome, Scheduler, Setup, TaskId, Turn }
import random { Rng }

const sensor_count = 150
const handler_count = 100
const chore_count = 50
const lock_count = 64
const mailbox_count = 40
const chore_lock_groups = 3

pub data Reading { source: u32, value: u32 }

// What a task was last doing.
type Stage =
  | sensor_asleep
  | sensor_locking
  | sensor_working_locked
  | sensor_working
  | sensor_sending
  | handler_receiving
  | handler_locking
  | handler_working_locked
  | handler_working
  | chore_resting
  | chore_locking
  | chore_busy
  | chore_unlocking

pub type Job {
  stage: Stage,
  mailbox: MailboxId,
  period: Int = 0,
  due: Int = 0,
  // The locks that it takes, outermost first, are `depth` of these. It holds `held` of them.
  locks: [LockId; 3],
  depth: u8 = 0,
  held: u8 = 0,
}

// The digest depends on every turn so far: whose it was, and when.
pub data Tally { turns: Int = 0, digest: u64 = 0, readings: Int = 0, timeouts: Int = 0 }

pub data Plant {
  tasks: List<TaskId>,
  priorities: List<Int>,
  locks: List<LockId>,
  mailboxes: List<MailboxId>,
  capacities: List<Int>,
  rng: Rng,
  tally: Tally = Tally {},
}

pub fn new_plant(seed: Int) -> (Plant, Scheduler<Job, Reading>) {
  var setup = Setup<Job, Reading>.new(), rng = random.new(seed)
  locks = List.filled_by(lock_count, n => setup.add_lock("lock {n}"))
  capacities = List.filled_by(mailbox_count, _ => rng.between(1, 16))
  mailboxes = List.filled_by(mailbox_count, n => setup.add_mailbox("mailbox {n}", capacities[n]))
  var tasks = List<TaskId>(), priorities = List<Int>()
  for n in 0..sensor_count + handler_count + chore_count {
    var job = Job {
      stage: :chore_resting,
      mailbox: mailboxes[n % mailbox_count],
      locks: [locks[rng.below(lock_count)]; 3],
    }

    var priority = rng.below(10)
    if n < sensor_count {
      job.stage = :sensor_sending
      job.period = rng.between(100, 10_000)
      job.due = rng.below(job.period)
      priority = 59 - job.period * 30 / 10_001
    } else if n < sensor_count + handler_count {
      job.stage = :handler_working
      priority = rng.between(10, 44)
    }

    job.depth = u8(Int(rng.below(3) == 0))
    priorities.push(priority)
    tasks.push(setup.add_task("task {n}", priority, job))
  }

  (Plant { tasks, priorities, locks, mailboxes, capacities, rng }, setup.start())
}

pub fn Plant.resume(edit self, edit job: Job, turn: Turn<Reading>) -> Action<Reading> {
  @tally.turns += 1
  @tally.digest = @tally.digest *% 31 +% u64(turn.now) +% u64(turn.task.index)
  match job.stage {
    :sensor_asleep => if job.depth > 0 {
      job.next(:sensor_locking, :lock(job.locks[0], :after(400)))
    } else {
      job.next(:sensor_working, :work(1 + @rng.below(6)))
    }
    :sensor_locking => if @got_lock(turn.outcome) {
      job.next(:sensor_working_locked, :work(1 + @rng.below(6)))
    } else {
      job.next(:sensor_working, :work(1))
    }
    :sensor_working_locked => job.next(:sensor_working, :unlock(job.locks[0]))
    :sensor_working => {
      reading = Reading { source: turn.task.index, value: u32.wrap(turn.now) }
      job.next(:sensor_sending, :send(job.mailbox, reading, :after(50)))
    }
    :sensor_sending => {
      if turn.outcome is :unsent(_) { @tally.timeouts += 1 }
      job.due += job.period
      job.next(:sensor_asleep, :sleep_until(job.due))
    }

    :handler_receiving => if turn.outcome is :received(reading) {
      @tally.readings += 1
      @tally.digest +%= u64(reading.source) +% u64(reading.value)
      if job.depth > 0 {
        job.next(:handler_locking, :lock(job.locks[0], :after(400)))
      } else {
        job.next(:handler_working, :work(1 + @rng.below(5)))
      }
    } else {
      @tally.timeouts += 1
      :receive(job.mailbox, :after(12_000))
    }
    :handler_locking => if @got_lock(turn.outcome) {
      job.next(:handler_working_locked, :work(1 + @rng.below(5)))
    } else {
      job.next(:handler_working, :work(1))
    }
    :handler_working_locked => job.next(:handler_working, :unlock(job.locks[0]))
    :handler_working => job.next(:handler_receiving, :receive(job.mailbox, :after(12_000)))

    :chore_resting => {
      // Locks are taken in rising order, from a group of eight, so that chains form.
      first = 8 * @rng.below(chore_lock_groups) + @rng.below(6)
      job.locks = [@locks[first], @locks[first + 1], @locks[first + 2]]
      job.depth = u8(min(1 + @rng.below(4), 3))
      job.next(:chore_locking, :lock(job.locks[0], :after(1500)))
    }
    :chore_locking => if @got_lock(turn.outcome) {
      job.held += 1
      job.next(
        :chore_busy,
        if @rng.below(2) == 0 { :work(5 + @rng.below(20)) } else { :sleep(20 + @rng.below(160)) },
      )
    } else {
      @back_out(edit job)
    }
    :chore_busy if job.held < job.depth =>
      job.next(:chore_locking, :lock(job.locks[job.held], :after(1500)))
    :chore_busy | :chore_unlocking => @back_out(edit job)
  }
}

// Posts a reading from outside, which is dropped if the mailbox is full.
pub fn Plant.interrupt(edit self, edit scheduler: Scheduler<Job, Reading>) {
  mailbox = @mailboxes[@rng.below(mailbox_count)]
  scheduler.post(mailbox, Reading { source: 0, value: 0 }) catch _ {}
}

fn Plant.got_lock(edit self, outcome: Outcome<Reading>) -> Bool {
  if outcome is :locked { return true }
  @tally.timeouts += 1
  false
}

fn Plant.back_out(edit self, edit job: Job) -> Action<Reading> {
  if job.held == 0 {
    return job.next(:chore_resting, :sleep(500 + @rng.below(2000)))
  }

  job.held -= 1
  job.next(:chore_unlocking, :unlock(job.locks[job.held]))
}

fn Job.next(edit self, stage: Stage, take action: Action<Reading>) -> Action<Reading> {
  @stage = stage
  action
}
