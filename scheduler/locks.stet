// What a task is told when it locks or unlocks.
part of punctual

pub fn Setup.add_lock(edit self, take name: Text) -> LockId {
  claim result.index == (old @names).locks.count() and result == @names.lock_id(result.index)

  index = @names.locks.push(name)
  @names.lock_id(index)
}

pub fn Scheduler.lock_name(self, lock: LockId) -> Str { @names.locks.at(@names.lock(lock)) }

pub fn Scheduler.owner(self, lock: LockId) -> TaskId? {
  owner = @kernel.owner(@names.lock(lock))
  if owner == nobody { none } else { @names.task_id(owner) }
}

// Like `act`, returns true if the task is sure to have the next turn. It is if the lock was free.
inline fn Scheduler.lock(edit self, task: u32, lock: u32, timeout: Timeout) -> Bool {
  spec owner = (old @kernel).owner_of(lock)

  proved require @kernel.can_act(task) and lock < @kernel.lock_count()
  claim @only_affects(old self, task, nobody, lock, nobody) and @waits_as_asked(task, timeout)
  claim @kernel.owner_of(lock) == if owner == nobody { task } else { owner }
  claim @is_ready_or_waits_for(task, :locking, lock) and if result { @kernel.can_act(task) }
  claim match @outcome(task) {
    :locked => owner == nobody
    :deadlock => owner != nobody and (old @kernel).leads_to(owner, task)
    :timed_out =>
      owner != nobody and (timeout == :after(0) or @kernel.waits_for(task, :locking, lock))
    else => false
  }

  claim if @outcome(task) is :deadlock {
    @deadlocks.has_recorded(old @deadlocks, @kernel, task, lock)
  } else {
    identical(@deadlocks, old @deadlocks)
  }

  if @kernel.owner(lock) == nobody {
    @kernel.acquire(task, lock)
    @contexts[task].outcome = :locked
    return true
  }

  if timeout is :after(0) {
    @contexts[task].outcome = :timed_out
  } else if @kernel.would_deadlock(task, lock) {
    @deadlocks.record(@kernel, @names, task, lock)
    @contexts[task].outcome = :deadlock
  } else {
    @kernel.wait_for_lock(task, lock, timeout)
    @contexts[task].outcome = :timed_out  // `unlock` replaces this if the lock comes in time.
  }

  false
}

// Like `act`, returns true if the task is sure to have the next turn. It is if the lock had no
// waiter, since an heir might preempt it.
inline fn Scheduler.unlock(edit self, task: u32, lock: u32) -> Bool {
  spec first = (old @kernel).front(:locking, lock)

  proved require @kernel.can_act(task) and lock < @kernel.lock_count()
  proved require @kernel.owner_of(lock) == task
  claim @only_affects(old self, task, first, lock, nobody)
    and @kernel.owner_of(lock) == first
    and @kernel.activity(task) == :ready
    and @outcome(task) is :done
    and (first == nobody or @outcome(first) is :locked)
    and (not result or @kernel.can_act(task))

  @contexts[task].outcome = :done
  heir = @kernel.unlock(task, lock) else return true
  @contexts[heir].outcome = :locked
  false
}

// Of the locks that a task owns, returns the one with the most urgent waiter to inherit from, or
// among equals the oldest. It's only for reporting a failure, so it can afford to search them all.
fn Scheduler.foremost_lock(self, task: u32) -> LockId {
  proved require @kernel.lock_count() > 0

  var foremost: u32 = 0
  for lock in 1..u32(@names.locks.count()) {
    if @blame_order(task, lock) < @blame_order(task, foremost) { foremost = lock }
  }

  @names.lock_id(foremost)
}

fn Scheduler.blame_order(self, task: u32, lock: u32) -> (Bool, Int, Int) {
  proved require lock < @kernel.lock_count()

  waiter = if @kernel.inheritance { @kernel.first_waiter(:locking, lock) } else { none }
  priority = waiter.map(index => Int(@priority_at(index))) else -1  // Any waiter outranks none.
  (@kernel.owner(lock) != task, -priority, @kernel.grant_number(lock))
}
