// Helpers for tests whose tasks follow a fixed list of actions, and then finish.
import punctual { Action, Outcome, Scheduler, Setup, Ticks, Turn }

// `told` has the time and the outcome of each action that the task has taken.
pub data Script { actions: List<Action<Text>>, told: List<(Int, Outcome<Text>)> = [] }

pub fn script(take actions: List<Action<Text>>) -> Script { Script { actions } }

pub fn new_setup() -> Setup<Script, Text> { Setup<Script, Text>.new() }

pub fn follow(edit task: Script, take turn: Turn<Text>) -> Action<Text> {
  if turn.outcome is not :started { task.told.push((turn.now, turn.outcome)) }
  task.actions.get(task.told.size) else :finish
}

// Runs one tick at a time, and returns the name of the task that had each, or a dot for none.
pub fn timeline(edit scheduler: Scheduler<Script, Text>, ticks: Ticks) -> Text {
  var line = ""
  _ = scheduler.run(scheduler.now, follow)
  for _ in 0..ticks {
    line.add(if scheduler.running() is some(task) { scheduler.name(task) } else { "." })
    _ = scheduler.run(scheduler.now + 1, follow)
  }

  line
}
