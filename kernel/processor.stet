// The clock, and which task has the processor. It knows that tasks wait, but not what they wait in.
import ../queues/blocks { Activity, Block }
import ../queues/rank_set { Rank }
import ../queues/ready { ReadyLists }
import ../queues/wheel { Wheel }

// A time on the virtual clock, which starts at 0, or a length of time.
pub type Ticks = Int where it >= 0

// How long a task is willing to wait. With `:after(0)` it tries once, and doesn't wait.
pub type Timeout = forever | after(Ticks)

pub type Event =
  | turn(u32)               // The running task has no work left.
  | timeout(u32, Activity)  // This task's time for this activity ran out, so it's ready again.
  | limit                   // The clock got to `until` first.

pub type Processor {
  pub readonly now: Ticks = 0,
  pub readonly blocks: List<Block>,  // The last one is the idle task's.
  pub readonly unfinished: Size,
  pub readonly movable: Size,  // How many tasks are ready, or have a timer.
  ready: ReadyLists,
  // Tasks by when they wake, which is always after now. A deadline holds the sum of any two Ticks.
  timers: Wheel,
}

// Every task is ready. Those of equal rank are in the order that they're listed.
pub fn Processor.new(ranks: [Rank], ranks_in_use: Size) -> Processor {
  var ready = ReadyLists.new(u32(ranks.size), ranks_in_use)

  // The idle task starts with more work than the clock can count, so it never gets a turn.
  var blocks = List.filled(ranks.size + 1, Block { ticks: 1 << 63, rank: 0 })
  for task, rank in ranks {
    blocks[task] = Block { rank }
    ready.push_back(edit blocks, u32(task), rank)
  }

  Processor { blocks, unfinished: ranks.size, movable: ranks.size, ready, timers: Wheel.new() }
}

// Returns the task that has the processor, or none if it's idle.
pub fn Processor.running(self) -> u32? {
  if @ready.running == @ready.idle_task { none } else { @ready.running }
}

// The clock jumps from one event to the next, since nothing can be preempted in between.
pub inline fn Processor.next_event(edit self, until: Ticks) -> Event {
  loop {
    task = @ready.running
    edit block = @blocks[task]
    work_ends = u64(@now) + block.ticks
    stop = min(@timers.next_check, u64(until) + 1)
    if work_ends < stop {
      block.ticks = 0
      @now = Int(work_ends)
      return :turn(task)
    }

    if stop > u64(until) {
      block.ticks = work_ends - u64(until)
      @now = until
      return :limit
    }

    block.ticks = work_ends - stop
    @now = Int(stop)
    if @timers.check(edit @blocks) is some(due) {
      activity = replace(edit @blocks[due].activity, :ready)
      @ready.push_back(edit @blocks, due, @blocks[due].rank)
      return :timeout(due, activity)
    }
  }
}

// Gives the running task some work. If that ends by `until` and before anything could preempt it,
// this moves the clock to its end and returns true.
pub inline fn Processor.work(edit self, task: u32, ticks: Ticks, until: Ticks) -> Bool {
  work_ends = u64(@now) + u64(ticks)
  if work_ends < min(@timers.next_check, u64(until) + 1) {
    @now = Int(work_ends)
    return true
  }

  @blocks[task].ticks = u64(ticks)
  false
}

pub inline fn Processor.give_way(edit self, task: u32) {
  @ready.pop(edit @blocks)
  @ready.push_back(edit @blocks, task, @blocks[task].rank)
}

// The task has to be the running one.
pub inline fn Processor.suspend(
  edit self,
  task: u32,
  activity: Activity,
  awaited: u32,
  timeout: Timeout,
) {
  @ready.pop(edit @blocks)
  @blocks[task].activity = activity
  @blocks[task].awaited = awaited
  if activity == :finished { @unfinished -= 1 }
  if timeout is :after(ticks) {
    @timers.start(edit @blocks, task, u64(@now) + u64(ticks))
  } else {
    @movable -= 1
  }
}

pub inline fn Processor.wake(edit self, task: u32) {
  if @blocks[task].has_timer { @timers.cancel(edit @blocks, task) } else { @movable += 1 }
  @blocks[task].activity = :ready
  @ready.push_back(edit @blocks, task, @blocks[task].rank)
}

// A ready task goes to the front of its new equals. If it rose, it stands in for the task that has
// just begun to wait, and if it fell, it's like a task that was preempted.
pub inline fn Processor.change_rank(edit self, task: u32, rank: Rank) {
  old_rank = replace(edit @blocks[task].rank, rank)
  if @blocks[task].activity == :ready {
    @ready.remove(edit @blocks, task, old_rank)
    @ready.push_front(edit @blocks, task, rank)
  }
}
