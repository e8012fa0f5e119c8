// A fixed-priority preemptive scheduler on a virtual clock.
//
// Describe the tasks in a `Setup`, `start` it, and `run` the scheduler with a function that resumes
// a task. That function is told how the task's last action went, and returns its next one.

pub module

import ./queues/pairing { Forest, Queue }
import ./queues/priority_set
import ./queues/ready { ReadyLists }

// From 0 to 4095. A larger number is more urgent.
pub type Priority = priority_set.Priority

// A time on the virtual clock, which starts at 0, or a length of time.
pub type Ticks = Int where it >= 0

// An id is only for the scheduler whose Setup returned it. Its index counts from 0, in the order
// that things of its kind were added.
pub type TaskId { pub readonly index: u32 }

TaskId is Equal

// What a task does next. Only `work` uses the processor's time.
pub type Action =
  | work(Ticks)         // Computes for this long. It can be preempted at any tick.
  | sleep(Ticks)        // Waits for this long.
  | sleep_until(Ticks)  // Waits for this time, unless it has already come.
  | give_way            // Goes behind the other ready tasks of its priority.
  | finish              // Ends the task for good.

// How a task's last action went.
pub type Outcome =
  | started  // This is the task's first turn.
  | done     // It has worked, slept or given way.
  | failed   // Its last turn made `run` fail, and no action was taken.

// What a task is told when it's resumed.
pub data Turn { task: TaskId, now: Ticks, outcome: Outcome }

// What a task is doing. The running task is one of the ready ones.
pub type Status = ready | sleeping | finished

// How things stand at the end of a run.
pub type Progress =
  | ongoing   // Some task is ready, or will be when its time comes.
  | finished  // Every task has finished.

// All that's kept for one task.
type Block<Task: Owned> {
  priority: Priority,
  status: Status = :ready,
  work_left: Ticks = 0,
  outcome: Outcome = :started,
  state: Task,
  name: Text,
}

// Collects what a scheduler will need. `Task` is your own type for what a task remembers between
// its turns.
pub type Setup<Task: Owned> { blocks: List<Block<Task>> }

pub fn Setup.new() -> Setup<Task> { Setup { blocks: [] } }

// Every task is ready at tick 0. Those of equal priority first run in the order they were added.
pub fn Setup.add_task(edit self, take name: Text, priority: Priority, take state: Task) -> TaskId {
  id = TaskId { index: u32(@blocks.size) }
  @blocks.push(Block { priority, state, name })
  id
}

// Sets aside all the memory that the scheduler will use.
pub fn Setup.start(take self) -> Scheduler<Task> {
  task_count = @blocks.size
  var ready = ReadyLists.new(task_count)
  for task, block in @blocks { ready.push_back(u32(task), block.priority) }
  Scheduler { blocks: take @blocks, ready, timers: Forest.new(task_count), unfinished: task_count }
}

pub type Scheduler<Task: Owned> {
  pub readonly now: Ticks = 0,
  blocks: List<Block<Task>>,
  unfinished: Size,
  // The running task stays at the front of its list, so it keeps its place if it's preempted.
  ready: ReadyLists,
  // Tasks by when they wake, which is always after now. A key holds the sum of any two Ticks.
  timers: Forest,
  timer_queue: Queue = Queue.new(),
}

// Runs the tasks until the clock reads `until` and no turn is left to take at that tick. A turn
// takes no time, so this never returns if tasks keep taking turns and none works or waits.
//
// If `resume` fails, so does the run. It can be run again, and that task is then told `:failed`.
pub fn Scheduler.run<Task: Owned, E>(
  edit self,
  until: Ticks,
  resume: fn(edit Task, take Turn) -> Action fails E,
) -> Progress fails E {
  require until >= @now

  while @step(until, resume) {}
  if @unfinished == 0 { :finished } else { :ongoing }
}

// Like `run`, but stops after one turn. Returns false if the clock got to `until` without one.
pub fn Scheduler.step<Task: Owned, E>(
  edit self,
  until: Ticks,
  resume: fn(edit Task, take Turn) -> Action fails E,
) -> Bool fails E {
  require until >= @now

  task = @advance_to_next_turn(until) else return false
  edit block = @blocks[task]
  outcome = replace(edit block.outcome, :failed)
  action = resume(edit block.state, Turn { task: TaskId { index: task }, now: @now, outcome })
  @perform(task, action)
  true
}

// Returns the task that has the processor, or none if it's idle.
pub fn Scheduler.running(self) -> TaskId? { TaskId { index: try @ready.first() } }

pub fn Scheduler.name(self, task: TaskId) -> Str { @blocks[task.index].name }

pub fn Scheduler.status(self, task: TaskId) -> Status { @blocks[task.index].status }

pub fn Scheduler.priority(self, task: TaskId) -> Priority { @blocks[task.index].priority }

// Returns what the task remembers between its turns, which you can change in place.
pub fn Scheduler.state(self, task: TaskId) -> edit Task { @blocks[task.index].state }

// Moves the clock on until the running task has no work left, and returns that task. The clock
// jumps from one event to the next, since nothing can be preempted in between.
fn Scheduler.advance_to_next_turn(edit self, until: Ticks) -> u32? {
  loop {
    running = @ready.first()
    if running is some(task) and @blocks[task].work_left == 0 { return task }
    if @now == until { return none }

    var elapsed = until - @now
    if @timer_queue.first() is some(task) {
      elapsed = Int(min(u64(elapsed), @timers.key(task) - u64(@now)))
    }

    if running is some(task) {
      elapsed = min(elapsed, @blocks[task].work_left)
      @blocks[task].work_left -= elapsed
    }

    @now += elapsed
    while @timer_queue.first() is some(task) and @timers.key(task) == u64(@now) {
      @wake(task, :done)
    }
  }
}

fn Scheduler.perform(edit self, task: u32, action: Action) {
  @blocks[task].outcome = :done
  match action {
    :work(ticks) => @blocks[task].work_left = ticks
    :sleep(ticks) => @sleep(task, ticks)
    :sleep_until(time) => if time > @now { @sleep(task, time - @now) }
    :give_way => {
      @ready.remove(task, @blocks[task].priority)
      @ready.push_back(task, @blocks[task].priority)
    }
    :finish => {
      @suspend(task, :finished)
      @unfinished -= 1
    }
  }
}

fn Scheduler.sleep(edit self, task: u32, ticks: Ticks) {
  if ticks == 0 { return }
  @suspend(task, :sleeping)
  @timers.insert(edit @timer_queue, task, u64(@now) + u64(ticks))
}

fn Scheduler.suspend(edit self, task: u32, status: Status) {
  @ready.remove(task, @blocks[task].priority)
  @blocks[task].status = status
}

fn Scheduler.wake(edit self, task: u32, outcome: Outcome) {
  @timers.remove(edit @timer_queue, task)
  edit block = @blocks[task]
  block.status = :ready
  block.outcome = outcome
  @ready.push_back(task, block.priority)
}
