// The clock, and which task has the processor. It knows that tasks wait, but not what they wait in.
import ./accounts { Account, Tally, Times }
import ./blocks { Activity, Block, are_linked, nobody }
import ./rank_set { Rank, rank_count }
import ./ready { ReadyLists, not_ready }
import ./wheel { Wheel }

// A time on the virtual clock, which starts at 0, or a length of time.
pub type Ticks = Int where it >= 0

// How long a task is willing to wait. With `:after(0)` it tries once, and doesn't wait.
pub type Timeout = forever | after(Ticks)

internal type Event =
  | turn(u32)               // The running task has no work left.
  | timeout(u32, Activity)  // This task's time for this activity ran out, so it's ready again.
  | nothing                 // The timers were checked, and none was due.
  | limit                   // The clock got to `until` first.

internal type Processor {
  internal readonly now: Ticks = 0,
  internal readonly blocks: List<Block>,  // The last one is the idle task's.
  internal readonly unfinished: Size,
  internal readonly movable: Size,  // How many tasks are ready, or have a timer.
  ready: ReadyLists,
  // Tasks by when they wake, which is always after now. A deadline holds the sum of any two Ticks.
  timers: Wheel,
  accounts: List<Account>,  // There's one for each block.
}
  claim 1 <= @blocks.size <= nobody and @ready.idle_task == @blocks.size - 1
  claim are_queued_right(@blocks, @ready, @timers, @now)
  claim are_counted_right(@blocks, @unfinished, @movable)
  claim @accounts.size == @blocks.size and are_booked_right(@blocks, @accounts, @now)
  claim every method { @has_counted_since(old self) }
  claim every method except [next_event, work, stop] {
    @has_same_work(old self) and @now == old @now
  }

// Every task is ready. Those of equal rank are in the order that they're listed.
internal fn Processor.new(ranks: [Rank], ranks_in_use: Size) -> Processor {
  proved require ranks.size < nobody and ranks_in_use <= rank_count
  proved require every rank in ranks { rank < ranks_in_use }
  claim result.task_count() == ranks.size and result.rank_limit() == ranks_in_use
  claim result.now == 0 and result.is_settled()
  claim every task, rank in ranks {
    result.blocks[task].rank == rank
      and result.blocks[task].activity == :ready
      and result.work_left(task) == 0
      and result.tally(task) == Tally {}
  }

  var ready = ReadyLists.new(u32(ranks.size), ranks_in_use)

  // The idle task starts with more work than the clock can count, so it never gets a turn.
  var blocks = List.filled(ranks.size + 1, Block { ticks: 1 << 63, rank: 0 })
  for task, rank in ranks {
    invariant blocks[ranks.size].ticks == 1 << 63

    invariant every done in 0..task {
      blocks[done].rank == ranks[done]
        and blocks[done].ticks == 0
        and ready.rank_of(blocks, done) == ranks[done]
    }

    invariant every later in task..ranks.size {
      later != ready.running and blocks[later].seat.home == :nowhere
    }

    blocks[task].ticks = 0
    blocks[task].rank = rank
    ready.push_back(edit blocks, u32(task), rank)
  }

  timers = Wheel.new(proof_only(blocks))
  accounts = List.filled(blocks.size, Account {})
  Processor { blocks, unfinished: ranks.size, movable: ranks.size, ready, timers, accounts }
}

// Returns the task that has the processor, or none if it's idle.
internal fn Processor.running(self) -> u32? {
  claim if result is some(task) {
    task == @current() and task != nobody
  } else {
    @current() == nobody
  }

  if @ready.running == @ready.idle_task { none } else { @ready.running }
}

internal fn Processor.times(self, task: u32) -> Times {
  proved require task < @task_count()
  claim @tally(task).is_shown_by(result)

  @accounts[task].times(@blocks[task].activity, @now)
}

internal fn Processor.work_ended(self, task: u32) -> Ticks {
  proved require task < @task_count()
  claim result == @work_end(task) and result <= @now

  @accounts[task].work_ended
}

internal fn Processor.idle_ticks(self) -> Ticks {
  claim result + range_list(0, @task_count()).sum(task => @tally(task).running) == @now

  @accounts[@ready.idle_task].running
}

// The clock jumps from one event to the next, since nothing can be preempted in between.
internal inline fn Processor.next_event(edit self, until: Ticks) -> Event {
  proved require until >= @now
  claim old @now <= @now <= until and @has_run_since(old self)
  claim match result {
    :turn(task) => @has_turn(task) and @keeps_all_but(old self, nobody)
    :limit =>
      @now == until and @is_settled() and not @is_turn_due() and @keeps_all_but(old self, nobody)
    :nothing => @keeps_all_but(old self, nobody)
      and @waiting_count() == (old self).waiting_count()
      and 0 <= @time_after_next_check() < (old self).time_after_next_check()
    :timeout(task, activity) => @has_woken(old self, task)
      and (old self).deadline(task) == @now
      and activity == (old @blocks)[task].activity
      and @waiting_count() < (old self).waiting_count()
  }

  task = @ready.running
  edit block = @blocks[task]
  work_ends = u64(@now) + block.ticks
  stop = min(@timers.next_check, u64(until) + 1)
  if work_ends < stop {
    block.ticks = 0
    run_until(edit @now, edit @accounts[task], Int(work_ends))
    proof recount(old @blocks, @blocks, task)
    return :turn(task)
  }

  if stop > u64(until) {
    block.ticks = work_ends - u64(until)
    run_until(edit @now, edit @accounts[task], until)
    proof recount(old @blocks, @blocks, task)
    return :limit
  }

  block.ticks = work_ends - stop
  run_until(edit @now, edit @accounts[task], Int(stop))
  if @timers.check(edit @blocks) is some(due) {
    activity = replace(edit @blocks[due].activity, :ready)
    @accounts[due].end_wait(activity, @now)
    @ready.push_back(edit @blocks, due, @blocks[due].rank)
    proof recount(old @blocks, @blocks, due)
    return :timeout(due, activity)
  }

  proof recount(old @blocks, @blocks, task)
  :nothing
}

// Gives the running task some work. If that ends by `until` and before anything could preempt it,
// this moves the clock to its end and returns true.
internal inline fn Processor.work(edit self, task: u32, ticks: Ticks, until: Ticks) -> Bool {
  proved require @has_turn(task) and until >= @now
  claim @is_settled() and @keeps_all_but(old self, nobody) and @has_taken_on(old self, task, ticks)
  claim @work_end(task) == @now and if result { @has_turn(task) }
  claim @now == old @now + (if result { ticks } else { 0 }) and @now <= until

  @accounts[task].work_ended = @now
  work_ends = u64(@now) + u64(ticks)
  if work_ends < min(@timers.next_check, u64(until) + 1) {
    run_until(edit @now, edit @accounts[task], Int(work_ends))
    return true
  }

  @blocks[task].ticks = u64(ticks)
  false
}

// The clock only moves here, so each tick is booked to the task that ran in it, or to the idle one.
inline fn run_until(edit now: Ticks, edit account: Account, time: Ticks) {
  account.running += time - now
  account.work_ended = if time > now { time } else { account.work_ended }
  now = time
}

internal inline fn Processor.give_way(edit self, task: u32) {
  proved require @has_turn(task)
  claim @is_settled() and @now == old @now and @keeps_all_but(old self, nobody)

  @ready.pop(edit @blocks)
  @ready.push_back(edit @blocks, task, @blocks[task].rank)
  proof recount(old @blocks, @blocks, task)
}

// This is the only way that a task stops being ready. Finishing is a wait that never ends.
//
// Unless it's done `from_outside`, the task has the turn. `remove` would serve for both, but its
// extra code in the run loop can keep a user's `resume` from being inlined, which costs 10%.
internal inline fn Processor.suspend(
  edit self,
  task: u32,
  activity: Activity,
  awaited: u32,
  timeout: Timeout,
  from_outside: Bool = false,
) {
  proved require task < @task_count() and @blocks[task].activity == :ready and @work_left(task) == 0
  proved require @is_settled() and (from_outside or @has_turn(task))
  proved require activity != :ready and timeout != :after(0)
  proved require activity != :finished or timeout == :forever
  claim @is_settled() and @now == old @now and @keeps_all_but(old self, task)
  claim @blocks[task].activity == activity and @blocks[task].awaited == awaited
  claim @blocks[task].rank == (old @blocks)[task].rank
    and @deadline(task) == deadline_for(timeout, @now)

  if from_outside {
    @ready.remove(edit @blocks, task, @blocks[task].rank)
  } else {
    @ready.pop(edit @blocks)
  }

  @blocks[task].activity = activity
  @blocks[task].awaited = awaited
  @accounts[task].waiting_since = @now
  if activity == :finished { @unfinished -= 1 }
  if timeout is :after(ticks) {
    @timers.start(edit @blocks, task, u64(@now) + u64(ticks))
  } else {
    @movable -= 1
  }

  proof recount(old @blocks, @blocks, task)
}

// Drops the rest of a ready task's work, and finishes it.
internal fn Processor.stop(edit self, task: u32) {
  proved require task < @task_count() and @blocks[task].activity == :ready and @is_settled()
  claim @is_settled() and @keeps_all_but(old self, task)
  claim @blocks[task].has_role_of(Block {
    ..(old @blocks)[task],
    activity: :finished,
    awaited: nobody,
  })

  claim @has_dropped_work(old self, task) and @deadline(task) == no_deadline

  @blocks[task].ticks = 0
  @suspend(task, :finished, nobody, :forever, from_outside: true)
}

internal inline fn Processor.wake(edit self, task: u32) {
  proved require task < @task_count() and @blocks[task].activity is not :ready | :finished
  claim @has_woken(old self, task) and @now == old @now and @is_settled() == (old self).is_settled()

  if @blocks[task].has_timer { @timers.cancel(edit @blocks, task) } else { @movable += 1 }
  @accounts[task].end_wait(@blocks[task].activity, @now)
  @blocks[task].activity = :ready
  @ready.push_back(edit @blocks, task, @blocks[task].rank)
  proof recount(old @blocks, @blocks, task)
}

// A ready task goes to the front of its new equals. If it rose, it stands in for the task that has
// just begun to wait, and if it fell, it's like a task that was preempted.
internal inline fn Processor.change_rank(edit self, task: u32, rank: Rank) {
  proved require task < @task_count() and rank < @rank_limit()
  claim @blocks[task].has_role_of(Block { ..(old @blocks)[task], rank })
    and @keeps_all_but(old self, task)
  claim @deadline(task) == (old self).deadline(task)
    and @waiting_count() == (old self).waiting_count()
  claim @now == old @now and @is_settled() == (old self).is_settled()

  old_rank = replace(edit @blocks[task].rank, rank)
  if @blocks[task].activity == :ready {
    @ready.remove(edit @blocks, task, old_rank)
    @ready.push_front(edit @blocks, task, rank)
  }
}

internal spec fn Processor.task_count(self) -> Int { @blocks.size - 1 }

internal spec fn Processor.rank_limit(self) -> Int {
  opaque

  claim every task in 0..@task_count() { @blocks[task].rank < result }

  @ready.idle_rank
}

// The task that has the processor is a most urgent ready one. It's only nobody if none is ready.
internal spec fn Processor.current(self) -> u32 {
  opaque

  claim result == nobody or (result < @task_count() and @blocks[result].activity == :ready)
  claim every task in 0..@task_count() {
    if @blocks[task].activity == :ready {
      result != nobody and @blocks[result].rank <= @blocks[task].rank
    }
  }

  if @ready.running == @ready.idle_task { nobody } else { @ready.running }
}

// Every timer that's due by now has been dealt with.
internal spec fn Processor.is_settled(self) -> Bool {
  opaque

  claim every task in 0..@task_count() {
    if result and @deadline(task) != no_deadline {
      @deadline(task) > @now and @blocks[task].activity != :ready
    }
  }

  @timers.next_check > @now
}

// It's never below 0, so the clock can't pass the end of the running task's work.
internal spec fn Processor.work_left(self, task: Int) -> Int {
  if 0 <= task < @task_count() and not @blocks[task].has_timer { @blocks[task].ticks } else { 0 }
}

internal spec fn Processor.work_end(self, task: Int) -> Int {
  if 0 <= task < @task_count() { @accounts[task].work_ended } else { 0 }
}

internal spec fn Processor.is_turn_due(self) -> Bool {
  @current() != nobody and @work_left(@current()) == 0
}

internal spec fn Processor.has_turn(self, task: u32) -> Bool {
  task == @current() and @is_turn_due() and @is_settled()
}

// Each tick that has passed came off the work of the task that was running, and off no other's.
internal spec fn Processor.has_run_since(self, before: Processor) -> Bool {
  every task in 0..@task_count() {
    spent = if task == before.current() { @now - before.now } else { 0 }
    @work_left(task) == before.work_left(task) - spent
      and @work_end(task) == if spent > 0 { @now } else { before.work_end(task) }
  }
}

// The task has just asked for this much work, and has done as much as the clock has moved.
internal spec fn Processor.has_taken_on(self, before: Processor, task: u32, ticks: Int) -> Bool {
  @work_left(task) + @now - before.now == ticks and every other in 0..@task_count() {
    other == task
      or (@work_left(other) == before.work_left(other)
        and @work_end(other) == before.work_end(other))
  }
}

// No time has passed, the task has no work left, and every other has what it had.
internal spec fn Processor.has_dropped_work(self, before: Processor, task: u32) -> Bool {
  @now == before.now and @has_taken_on(before, task, 0)
}

internal spec fn Processor.has_same_work(self, before: Processor) -> Bool {
  every task in 0..@task_count() {
    @work_left(task) == before.work_left(task) and @work_end(task) == before.work_end(task)
  }
}

// The end of a task's last work has only moved if it's to a tick that has come since.
internal spec fn Processor.has_only_worked_since(self, before: Processor) -> Bool {
  every task in 0..@task_count() {
    @work_end(task) == before.work_end(task) or @work_end(task) > before.now
  }
}

internal spec fn Processor.tally(self, task: Int) -> Tally {
  if 0 <= task < @task_count() {
    @accounts[task].tally(@blocks[task].activity, @now)
  } else {
    Tally {}
  }
}

// Each task's times have gone up by just the ticks that have passed, under what it was doing. Every
// method claims this, and nothing else can move the clock or change what a task is doing.
internal spec fn Processor.has_counted_since(self, before: Processor) -> Bool {
  @task_count() == before.task_count() and every task in 0..@task_count() {
    counted = before.tally(task)
      .after(@now - before.now, before.blocks[task].activity, task == before.current())
    @tally(task)
      == if @blocks[task].activity == :locking {
        counted
      } else {
        Tally { ..counted, lock_wait: 0 }
      }
  }
}

internal const no_deadline = -1

internal spec fn Processor.deadline(self, task: Int) -> Int {
  require 0 <= task < @blocks.size

  if @blocks[task].has_timer { @blocks[task].ticks } else { no_deadline }
}

internal spec fn deadline_for(timeout: Timeout, now: Int) -> Int {
  if timeout is :after(ticks) { now + ticks } else { no_deadline }
}

internal spec fn Processor.waiting_count(self) -> Int {
  @blocks.count(block => block.activity != :ready)
}

internal spec fn Processor.time_after_next_check(self) -> Int {
  u64.max_value() - @timers.next_check
}

internal spec fn Processor.keeps_all_but(self, before: Processor, task: Int) -> Bool {
  @blocks.size == before.blocks.size
    and @rank_limit() == before.rank_limit()
    and every other in 0..@blocks.size {
      other == task
        or (@blocks[other].has_role_of(before.blocks[other])
          and @deadline(other) == before.deadline(other))
    }
}

internal spec fn Processor.has_woken(self, before: Processor, task: u32) -> Bool {
  @keeps_all_but(before, task)
    and task < @task_count()
    and before.blocks[task].activity is not :ready | :finished
    and @blocks[task].has_role_of(Block { ..before.blocks[task], activity: :ready })
    and @deadline(task) == no_deadline
}

// A task is in the ready lists just if it's ready, and then at its rank. Only one that waits has a
// timer, and only one that's ready has work.
spec fn are_queued_right(blocks: [Block], ready: ReadyLists, timers: Wheel, now: Int) -> Bool {
  opaque

  ready.is_valid(blocks)
    and timers.is_valid(blocks)
    and timers.base <= now <= timers.next_check
    and is_idle(blocks[ready.idle_task], now)
    and every task in 0..ready.idle_task {
      block = blocks[task]
      block.rank < ready.idle_rank
        and ready.rank_of(blocks, task)
          == (if block.activity == :ready { Int(block.rank) } else { not_ready })
        and if block.has_timer {
          block.activity is not :ready | :finished
        } else {
          block.ticks <= Int.max_value() and (block.activity == :ready or block.ticks == 0)
        }
    }
}

spec fn is_idle(block: Block, now: Int) -> Bool {
  block.activity == :ready and not block.has_timer and block.ticks <= 1 << 63 <= now + block.ticks
}

// Some task ran in each tick, if only the idle one.
spec fn are_booked_right(blocks: [Block], accounts: [Account], now: Int) -> Bool {
  opaque

  accounts.size == blocks.size
    and accounts.sum(account => account.running) == now
    and every task, account in accounts { account.fits(blocks[task].activity, now) }
}

// The idle task is always ready, and isn't counted.
spec fn are_counted_right(blocks: [Block], unfinished: Int, movable: Int) -> Bool {
  unfinished + 1 == blocks.count(block => block.activity != :finished)
    and movable + 1 == blocks.count(block => can_move(block))
}

spec fn can_move(block: Block) -> Bool { block.activity == :ready or block.has_timer }

// If only one task's activity or timer has changed, each count changes by what that task adds to
// it.
proof fn recount(before: [Block], after: [Block], task: Int) {
  require after.size == before.size and 0 <= task < after.size
  require every other in 0..after.size {
    other == task
      or (after[other].activity == before[other].activity
        and after[other].has_timer == before[other].has_timer)
  }

  claim after.count(block => block.activity != :finished) - Int(after[task].activity != :finished)
    == before.count(block => block.activity != :finished) - Int(before[task].activity != :finished)
  claim after.count(block => block.activity != :ready) - Int(after[task].activity != :ready)
    == before.count(block => block.activity != :ready) - Int(before[task].activity != :ready)
  claim after.count(block => can_move(block)) - Int(can_move(after[task]))
    == before.count(block => can_move(block)) - Int(can_move(before[task]))
}

internal proof fn counts_are_exact(processor: Processor) {
  tasks = processor.blocks[..processor.task_count()]
  claim (processor.unfinished == 0) == every block in tasks { block.activity == :finished }
  claim (processor.movable == 0) == every block in tasks { not can_move(block) }
}
