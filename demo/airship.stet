// An airship and its flight computer. One tick is a tenth of a second.
//
// Ballast control is the most urgent task, and needs the air data. The slow chart display holds
// that while it draws, and also needs the map store, which the logbook holds while it writes. The
// engines and the radio need neither, but are more urgent than both.
import punctual {
  Action, Jobs, LockId, MailboxId, Priority, Schedule, Scheduler, Setup, TaskId, Ticks, Turn,
}
import ./forecast { Forecast, Telegram }

pub const ticks_per_second = 10
pub const ballast_period = 25

// These are the ticks of work that each task does while it holds a lock.
const trimming_time = 1
const drawing_time = 8
const writing_time = 4

// With inheritance, ballast control waits for one drawing and one entry in the log at most.
pub const ballast_deadline = trimming_time + drawing_time + writing_time

pub table Role | title: Str | priority: Priority {
  ballast      | "ballast"  | 5
  engines      | "engines"  | 4
  radio        | "radio"    | 3
  chart        | "chart"    | 2
  logbook      | "logbook"  | 1
}

// `stage` is where in its cycle the task resumes.
type Task { role: Role, stage: Int = 0 }

// What a task was doing during one tick.
pub type Activity = running | running_boosted | preempted | blocked | idle

// What each task was doing during one tick, in the order of `Role.all`.
pub type Activities = [Activity; Role.all.size]

pub data Flight {
  // Each trim is one of ballast control's jobs, and its delay is that job's response.
  trims: Jobs,
  timing_table: Text,
  // The furthest that the ship got from its cruising height, in meters.
  worst_drift: F64,
  ticks: List<Activities>,
}

// Heights are in meters from the cruising height, and weights are given as the acceleration that
// they cause.
type Hull { height: F64 = 0.0, climb: F64 = 0.0, ballast: F64 = 0.0, pump_rate: F64 = 0.0 }

fn Hull.drift(edit self, updraft: F64) {
  seconds = 1.0 / F64(ticks_per_second)
  @ballast += @pump_rate * seconds
  @climb += (updraft - @ballast - 0.1 * @climb) * seconds
  @height += @climb * seconds
}

// The pump runs at this rate until the next trim, so it overshoots if that's late.
fn Hull.trim(edit self) {
  wanted = 0.03 * @height + 0.3 * @climb
  @pump_rate = (wanted - @ballast) * F64(ticks_per_second) / F64(ballast_period)
}

// What the tasks share.
type Ship { air_data: LockId, map_store: LockId, aerial: MailboxId, hull: Hull }

fn Ship.resume(edit self, edit task: Task, turn: Turn<Telegram>) -> Action<Telegram> {
  stage = task.stage
  action = match task.role {
    :ballast => @control_ballast(stage)
    :engines => if stage == 0 { :work(7) } else { :sleep(23) }
    :radio => if turn.outcome is :received(ticks) {
      :work(ticks)
    } else {
      :receive(@aerial, :forever)
    }
    :chart => @draw_chart(stage)
    :logbook => @write_log(stage)
  }

  task.stage = if action is :sleep(_) | :close_job { 0 } else { stage + 1 }
  action
}

fn Ship.control_ballast(edit self, stage: Int) -> Action<Telegram> {
  match stage {
    0 => :lock(@air_data, :forever)
    1 => :work(trimming_time)
    2 => {
      @hull.trim()
      :unlock(@air_data)
    }
    else => :close_job
  }
}

fn Ship.draw_chart(self, stage: Int) -> Action<Telegram> {
  match stage {
    0 => :lock(@air_data, :forever)
    1 => :lock(@map_store, :forever)
    2 => :work(drawing_time)
    3 => :unlock(@map_store)
    4 => :unlock(@air_data)
    else => :sleep(19)
  }
}

fn Ship.write_log(self, stage: Int) -> Action<Telegram> {
  match stage {
    0 => :lock(@map_store, :forever)
    1 => :work(writing_time)
    2 => :unlock(@map_store)
    else => :sleep(13)
  }
}

// The flight computer, which runs the ship's tasks. They're in the order of `Role.all`.
type Computer { ship: Ship, scheduler: Scheduler<Task, Telegram>, tasks: List<TaskId> }

fn Computer.new(inheritance: Bool) -> Computer {
  var setup = Setup<Task, Telegram>.new()
  ship = Ship {
    air_data: setup.add_lock("air data"),
    map_store: setup.add_lock("map store"),
    aerial: setup.add_mailbox("aerial", 16),
    hull: Hull {},
  }

  schedule = Schedule { period: ballast_period, deadline: ballast_deadline }
  tasks = Role.all.map(role => match role {
    :ballast => setup.add_periodic_task(role.title, role.priority, Task { role }, schedule)
    else => setup.add_task(role.title, role.priority, Task { role })
  })

  Computer { ship, scheduler: setup.start(inheritance), tasks }
}

fn Computer.run_to(edit self, until: Ticks) {
  _ = @scheduler.run(until, (edit task, take turn) => @ship.resume(edit task, turn))
}

// Posts a burst at the present tick, and takes any turn that it gives the radio. The radio gets
// through each burst before the next, so the mailbox has room.
fn Computer.receive(edit self, burst: [Telegram]) {
  for telegram in burst { @scheduler.post(@ship.aerial, telegram) }
  @run_to(@scheduler.now)
}

fn Computer.activities(self) -> Activities {
  running = @scheduler.running()
  var activities: Activities = [:idle; Role.all.size]
  for index, task in @tasks {
    activities[index] = match @scheduler.status(task) {
      :ready if running == task => if @is_boosted(task) { :running_boosted } else { :running }
      :ready => :preempted
      :locking(_) => :blocked
      else => :idle
    }
  }

  activities
}

fn Computer.is_boosted(self, task: TaskId) -> Bool {
  @scheduler.priority(task) > @scheduler.state(task).role.priority
}

fn Computer.trims(self) -> Jobs {
  @scheduler.jobs(@tasks[Int(Role.ballast)]) else panic("it's periodic")
}

pub fn fly(tick_count: Size, seed: Int, inheritance: Bool) -> Flight {
  forecast = Forecast.new(tick_count, seed)
  var computer = Computer.new(inheritance), ticks = List<Activities>(), worst_drift = 0.0
  computer.run_to(0)

  // Each pass begins with the clock at `now`, and that tick's turns taken.
  for now in 0..tick_count {
    // A burst can change who has this tick, so it comes before the record.
    if forecast.burst_at(now) is some(burst) { computer.receive(burst) }
    ticks.push(computer.activities())
    computer.ship.hull.drift(forecast.updraft_at(now))
    worst_drift = max(worst_drift, computer.ship.hull.height.abs())
    computer.run_to(now + 1)
  }

  timing_table = computer.scheduler.timing_table()
  Flight { trims: computer.trims(), timing_table, worst_drift, ticks }
}
