type Task = u32 where it < 6

// These are the two ends of the range, and both sides of a boundary between the bitmap's words.
table Level  | rank: Rank {
  first      | 0
  before_gap | 63
  after_gap  | 64
  last       | 4095
}

type Step = push_back(Task, Level) | push_front(Task, Level) | remove(Task)
data Entry { task: u32, rank: Rank }

test "the lists agree with one list that's searched from the start" (steps: List<Step>) {
  var ready = ReadyLists.new(6, rank_count), model = List<Entry>()
  var blocks = List.filled(7, Block { rank: 0 })
  for step in steps {
    match step {
      :push_back(task, level) => if not model.any(entry => entry.task == task) {
        ready.push_back(edit blocks, task, level.rank)
        model.push(Entry { task, rank: level.rank })
      }
      :push_front(task, level) => if not model.any(entry => entry.task == task) {
        ready.push_front(edit blocks, task, level.rank)
        model.insert(0, Entry { task, rank: level.rank })
      }
      :remove(task) => if model.find_where(entry => entry.task == task) is some(at) {
        ready.remove(edit blocks, task, model.remove(at).rank)
      }
    }

    expect ready.running
      == (model.sorted_by(entry => entry.rank).first()?.task else ready.idle_task)
  }

  for entry in model.sorted_by(entry => entry.rank) {
    expect ready.running == entry.task
    ready.remove(edit blocks, entry.task, entry.rank)
  }

  expect ready.running == ready.idle_task
}
