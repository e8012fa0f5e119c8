// The ready tasks, in one list for each priority. Every operation takes constant time.
//
// A task is a number below the count given to `new`, and is in at most one list.
import ./priority_set { Priority, PrioritySet, priority_count }

const nobody: u32 = 0xffff_ffff

type Links { previous: u32, next: u32 }

// Each list is a circle, so its last task is the one before its head.
pub type ReadyLists { occupied: PrioritySet, heads: List<u32>, links: List<Links> }

pub fn ReadyLists.new(task_count: Size) -> ReadyLists {
  require task_count <= nobody

  ReadyLists {
    occupied: PrioritySet.new(),
    heads: List.filled(priority_count, nobody),
    links: List.filled(task_count, Links { previous: nobody, next: nobody }),
  }
}

// Returns the task at the front of the most urgent list that has any.
pub fn ReadyLists.first(self) -> u32? { @heads[try @occupied.highest()] }

pub fn ReadyLists.push_back(edit self, task: u32, priority: Priority) {
  head = @heads[priority]
  if head == nobody {
    @links[task] = Links { previous: task, next: task }
    @heads[priority] = task
    @occupied.add(priority)
    return
  }

  last = @links[head].previous
  @links[task] = Links { previous: last, next: head }
  @links[last].next = task
  @links[head].previous = task
}

pub fn ReadyLists.push_front(edit self, task: u32, priority: Priority) {
  @push_back(task, priority)
  @heads[priority] = task
}

// The task has to be in that priority's list.
pub fn ReadyLists.remove(edit self, task: u32, priority: Priority) {
  Links { previous, next } = @links[task]
  if next == task {
    @heads[priority] = nobody
    @occupied.remove(priority)
    return
  }

  @links[previous].next = next
  @links[next].previous = previous
  if @heads[priority] == task { @heads[priority] = next }
}
