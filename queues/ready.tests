type Task = u32 where it < 6

// These are the two ends of the range, and both sides of a boundary between the bitmap's words.
table Level | priority: Priority {
  lowest    | 0
  below_gap | 63
  above_gap | 64
  highest   | 4095
}

type Step = push_back(Task, Level) | push_front(Task, Level) | remove(Task)
data Entry { task: u32, priority: Priority }

test "the lists agree with one list that's searched from the start" (steps: List<Step>) {
  var ready = ReadyLists.new(6), model = List<Entry>()
  for step in steps {
    match step {
      :push_back(task, level) => if not model.any(entry => entry.task == task) {
        ready.push_back(task, level.priority)
        model.push(Entry { task, priority: level.priority })
      }
      :push_front(task, level) => if not model.any(entry => entry.task == task) {
        ready.push_front(task, level.priority)
        model.insert(0, Entry { task, priority: level.priority })
      }
      :remove(task) => if model.find_where(entry => entry.task == task) is some(at) {
        ready.remove(task, model.remove(at).priority)
      }
    }

    expect ready.first() == model.sorted_by(entry => -entry.priority).first()?.task
  }

  for entry in model.sorted_by(entry => -entry.priority) {
    expect ready.first() == entry.task
    ready.remove(entry.task, entry.priority)
  }

  expect ready.first() is none
}
