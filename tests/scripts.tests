// Helpers for tests whose tasks follow a fixed list of actions, and then finish or repeat some.
import punctual { Action, Jobs, Outcome, Responses, Schedule, Scheduler, Setup, Ticks, Turn }

// `told` has the time and the outcome of each action that the task has taken.
pub data Script {
  actions: List<Action<Text>>,
  // These are taken over and over after the others, if there are any.
  repeated: List<Action<Text>> = [],
  told: List<(Int, Outcome<Text>)> = [],
}

pub fn script(take actions: List<Action<Text>>) -> Script { Script { actions } }

pub fn cycle(take repeated: List<Action<Text>>) -> Script { Script { actions: [], repeated } }

pub fn new_setup() -> Setup<Script, Text> { Setup<Script, Text>.new() }

pub fn follow(edit task: Script, take turn: Turn<Text>) -> Action<Text> {
  if turn.outcome is not :started { task.told.push((turn.now, turn.outcome)) }
  if task.actions.get(task.told.size) is some(action) { return action }
  if task.repeated.is_empty() { return :finish }
  task.repeated[(task.told.size - task.actions.size) % task.repeated.size]
}

// Runs one tick at a time, and returns the name of the task that had each, or a dot for none.
pub fn timeline(edit scheduler: Scheduler<Script, Text>, ticks: Ticks) -> Text {
  var line = ""
  _ = scheduler.run(scheduler.now, follow)
  for _ in 0..ticks {
    line.add(if scheduler.running() is some(task) { scheduler.name(task) } else { "." })
    _ = scheduler.run(scheduler.now + 1, follow)
  }

  line
}

// What a test's own function fails with.
pub data Abort {}

// Each job is due as the next is released.
pub fn each_period(period: Int) -> Schedule { Schedule { period, deadline: period } }

// The figures of a task that has closed just its first job.
pub fn one_job(response: Int, is_late: Bool, release: Int = 0, overdue: Int = 0) -> Jobs {
  responses = Responses {
    best: response,
    worst: response,
    mean: F64(response),
    worst_release: release,
  }

  Jobs { closed: 1, late: Int(is_late), overdue, responses }
}
