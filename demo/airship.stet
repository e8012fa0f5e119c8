// An airship and its flight computer. One tick is a tenth of a second.
//
// Ballast control is the most urgent task, and needs the air data. The slow chart display holds
// that while it draws, and also needs the map store, which the logbook holds while it writes. The
// engines and the radio need neither, but are more urgent than both.
import punctual {
  Action, Jobs, LockId, MailboxId, Priority, Schedule, Scheduler, Setup, TaskId, Turn,
}
import random

pub const ticks_per_second = 10
pub const ballast_period = 25

// These are the ticks of work that each task does while it holds a lock.
const trimming_time = 1
const drawing_time = 8
const writing_time = 4

// With inheritance, ballast control waits for one drawing and one entry in the log at most.
pub const ballast_deadline = trimming_time + drawing_time + writing_time

pub table Job | title: Str | priority: Priority {
  ballast     | "ballast"  | 5
  engines     | "engines"  | 4
  radio       | "radio"    | 3
  chart       | "chart"    | 2
  logbook     | "logbook"  | 1
}

// `stage` is where in its cycle the task resumes.
type Task { job: Job, stage: Int = 0 }

// A message's value is how many ticks it takes to decode.
type Telegram = punctual.Ticks

// What a task was doing during one tick.
pub type Activity = running | running_boosted | preempted | blocked | idle

pub data Flight {
  // Each trim is one of ballast control's jobs, and its delay is that job's response.
  trims: Jobs = Jobs {},
  timing_table: Text = "",
  // The furthest that the ship got from its cruising height, in meters.
  worst_drift: F64 = 0.0,
  // Each tick's activities, in the order of `Job.all`.
  ticks: List<List<Activity>> = [],
}

// Heights are in meters from the cruising height, and weights are given as the acceleration that
// they cause.
type Hull { height: F64 = 0.0, climb: F64 = 0.0, ballast: F64 = 0.0, pump_rate: F64 = 0.0 }

fn Hull.drift(edit self, updraft: F64) {
  seconds = 1.0 / F64(ticks_per_second)
  @ballast += @pump_rate * seconds
  @climb += (updraft - @ballast - 0.1 * @climb) * seconds
  @height += @climb * seconds
}

// The pump runs at this rate until the next trim, so it overshoots if that's late.
fn Hull.trim(edit self) {
  wanted = 0.03 * @height + 0.3 * @climb
  @pump_rate = (wanted - @ballast) * F64(ticks_per_second) / F64(ballast_period)
}

type Ship { air_data: LockId, map_store: LockId, aerial: MailboxId, hull: Hull, flight: Flight }

fn Ship.resume(edit self, edit task: Task, turn: Turn<Telegram>) -> Action<Telegram> {
  stage = task.stage
  action = match task.job {
    :ballast => @control_ballast(stage)
    :engines => if stage == 0 { :work(7) } else { :sleep(23) }
    :radio => if turn.outcome is :received(ticks) {
      :work(ticks)
    } else {
      :receive(@aerial, :forever)
    }
    :chart => @draw_chart(stage)
    :logbook => @write_log(stage)
  }

  task.stage = if action is :sleep(_) | :close_job { 0 } else { stage + 1 }
  action
}

fn Ship.control_ballast(edit self, stage: Int) -> Action<Telegram> {
  match stage {
    0 => :lock(@air_data, :forever)
    1 => :work(trimming_time)
    2 => {
      @hull.trim()
      :unlock(@air_data)
    }
    else => :close_job
  }
}

fn Ship.draw_chart(self, stage: Int) -> Action<Telegram> {
  match stage {
    0 => :lock(@air_data, :forever)
    1 => :lock(@map_store, :forever)
    2 => :work(drawing_time)
    3 => :unlock(@map_store)
    4 => :unlock(@air_data)
    else => :sleep(19)
  }
}

fn Ship.write_log(self, stage: Int) -> Action<Telegram> {
  match stage {
    0 => :lock(@map_store, :forever)
    1 => :work(writing_time)
    2 => :unlock(@map_store)
    else => :sleep(13)
  }
}

fn activity(scheduler: Scheduler<Task, Telegram>, task: TaskId) -> Activity {
  if scheduler.running() == task {
    is_boosted = scheduler.priority(task) > scheduler.state(task).job.priority
    return if is_boosted { :running_boosted } else { :running }
  }

  match scheduler.status(task) {
    :ready => :preempted
    :locking(_) => :blocked
    else => :idle
  }
}

// Takes the turns that are due at `until`, which is the present tick or the next. A tick is only
// recorded as the clock leaves it, since until then a telegram can change who has it.
fn Ship.run_to(edit self, edit scheduler: Scheduler<Task, Telegram>, tasks: [TaskId], until: Int) {
  require scheduler.now <= until <= scheduler.now + 1

  if until > scheduler.now {
    @flight.ticks.push(tasks.map(task => activity(scheduler, task)))
  }

  _ = scheduler.run(until, (edit task, take turn) => @resume(edit task, turn))
}

// The seed alone decides the weather and the radio traffic, so two flights can be compared.
pub fn fly(tick_count: Size, seed: Int, inheritance: Bool) -> Flight {
  var setup = Setup<Task, Telegram>.new()
  var ship = Ship {
    air_data: setup.add_lock("air data"),
    map_store: setup.add_lock("map store"),
    aerial: setup.add_mailbox("aerial", 16),
    hull: Hull {},
    flight: Flight {},
  }

  schedule = Schedule { period: ballast_period, deadline: ballast_deadline }
  tasks = Job.all.map(job => match job {
    :ballast => setup.add_periodic_task(job.title, job.priority, Task { job }, schedule)
    else => setup.add_task(job.title, job.priority, Task { job })
  })

  var scheduler = setup.start(inheritance)
  var weather = random.new(seed), updraft = 0.0
  for now in 0..tick_count {
    if now % 170 == 0 { updraft = (weather.float() - 0.5) * 0.2 }

    // The radio gets through each burst before the next, so the mailbox has room.
    if now % 230 == 0 {
      for _ in 0..weather.between(2, 10) { scheduler.post(ship.aerial, weather.between(3, 7)) }

      // The burst comes before the clock moves on, so the radio may have a turn to take first.
      ship.run_to(edit scheduler, tasks, scheduler.now)
    }

    ship.run_to(edit scheduler, tasks, now)
    ship.hull.drift(updraft)
    ship.flight.worst_drift = max(ship.flight.worst_drift, ship.hull.height.abs())
  }

  // The record and the figures have to cover the last tick too.
  ship.run_to(edit scheduler, tasks, tick_count)
  ship.flight.trims = scheduler.jobs(tasks[Int(Job.ballast)]) else panic("it's periodic")
  ship.flight.timing_table = scheduler.timing_table()
  ship.flight
}
