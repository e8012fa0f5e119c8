// Locks, which go straight to their most urgent waiter when they're released.
//
// Tasks never wait for each other's locks in a cycle, since the request that would close one is
// refused. So every walk along a chain of locks comes to an end.
part of punctual

pub type LockId { pub readonly index: u32 }

LockId is Equal

// A lock that has waiters always has an owner.
type Lock {
  owner: u32 = nobody,
  // How many locks had been granted before this one last was.
  grant_number: Int = 0,
  // Whether it's in its owner's queue of donors.
  is_donor: Bool = false,
}

// A mistake in a task, which makes `run` fail. The action isn't taken.
pub type Misuse = unlocked_without_owning(TaskId, LockId) | finished_while_owning(TaskId, LockId)

// It holds no names, since copying one would allocate. `name` and `lock_name` look them up.
Misuse is Shown {
  fn text(self) -> Text {
    match self {
      :unlocked_without_owning(task, lock) =>
        "task {task.index} tried to unlock lock {lock.index}, which it doesn't own"
      :finished_while_owning(task, lock) =>
        "task {task.index} tried to finish while it owned lock {lock.index}"
    }
  }
}

pub fn Setup.add_lock(edit self, take name: Text) -> LockId {
  id = LockId { index: u32(@lock_names.count()) }
  @lock_names.push(name)
  id
}

pub fn Scheduler.lock_name(self, lock: LockId) -> Str { @lock_names.at(lock.index) }

pub fn Scheduler.owner(self, lock: LockId) -> TaskId? {
  owner = @locks[lock.index].owner
  if owner == nobody { none } else { TaskId { index: owner } }
}

// Returns true if the lock was free.
inline fn Scheduler.lock(edit self, task: u32, lock: u32, timeout: Timeout) -> Bool {
  if @locks[lock].owner == nobody {
    @grant(lock, task)
    @contexts[task].outcome = :locked
    return true
  }

  @contexts[task].outcome = @contend(task, lock, timeout)
  false
}

inline fn Scheduler.contend(edit self, task: u32, lock: u32, timeout: Timeout) -> Outcome<Message> {
  if timeout is :after(0) { return :timed_out }
  if @would_deadlock(task, lock) {
    @record_deadlock(task, lock)
    return :deadlock
  }

  @wait(task, :locking, lock, timeout)
  @update_chain(lock)
  :timed_out  // `unlock` replaces this if the lock comes in time.
}

// Returns true if no task was waiting for the lock.
inline fn Scheduler.unlock(edit self, task: u32, lock: u32) -> Bool fails Misuse {
  if @locks[lock].owner != task {
    fail Misuse.unlocked_without_owning(TaskId { index: task }, LockId { index: lock })
  }

  @locks[lock].owner = nobody
  @heirs[task].held_count -= 1
  @contexts[task].outcome = :done
  heir = @waits.first(lock) else return true
  @hand_over(lock, task, heir)
  false
}

inline fn Scheduler.hand_over(edit self, lock: u32, task: u32, heir: u32) {
  if @locks[lock].is_donor {
    @set_donation(lock, task, none)
    _ = @update_rank(task)
  }

  @waits.pop(lock)
  @processor.wake(heir)
  @contexts[heir].outcome = :locked
  @grant(lock, heir)

  // No other waiter is more urgent than the heir, so its rank stands.
  @set_donation(lock, heir, @donation(lock, heir))
}

inline fn Scheduler.grant(edit self, lock: u32, task: u32) {
  require @locks[lock].owner == nobody

  @locks[lock].owner = task
  @locks[lock].grant_number = @grant_count
  @grant_count += 1
  @heirs[task].held_count += 1
}

// Of the locks that a task owns, returns the one with the most urgent waiter to inherit from, or
// among equals the oldest. It's only for reporting a misuse, so it can afford to search them all.
fn Scheduler.foremost_lock(self, task: u32) -> LockId {
  var foremost = 0
  for lock in 1..@locks.size {
    if @blame_order(task, lock) < @blame_order(task, foremost) { foremost = lock }
  }

  LockId { index: u32(foremost) }
}

fn Scheduler.blame_order(self, task: u32, lock: Size) -> (Bool, Int, Int) {
  waiter = if @inheritance { @waits.first(lock) } else { none }
  priority = waiter.map(index => @priority(TaskId { index })) else 0
  (@locks[lock].owner != task, -priority, @locks[lock].grant_number)
}

fn Scheduler.owner_of_taken(self, lock: u32) -> u32 {
  owner = @locks[lock].owner
  if owner == nobody { panic("a lock that's waited for has an owner") }
  owner
}
