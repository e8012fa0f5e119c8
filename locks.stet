// Locks, which go straight to their most urgent waiter when they're released.
//
// Tasks never wait for each other's locks in a cycle, since the request that would close one is
// refused. So every walk along a chain of locks comes to an end.
part of punctual

pub type LockId { pub readonly index: u32 }

LockId is Equal

// A lock that has waiters always has an owner.
type Lock { owner: u32? = none, waiters: Queue = Queue.new(), name: Text }

// A mistake in a task, which makes `run` fail. The action isn't taken.
pub type Misuse = unlocked_without_owning(TaskId, LockId) | finished_while_owning(TaskId, LockId)

// It holds no names, since copying one would allocate. `name` and `lock_name` look them up.
Misuse is Shown {
  fn text(self) -> Text {
    match self {
      :unlocked_without_owning(task, lock) =>
        "task {task.index} tried to unlock lock {lock.index}, which it doesn't own"
      :finished_while_owning(task, lock) =>
        "task {task.index} tried to finish while it owned lock {lock.index}"
    }
  }
}

pub fn Setup.add_lock(edit self, take name: Text) -> LockId {
  id = LockId { index: u32(@locks.size) }
  @locks.push(Lock { name })
  id
}

pub fn Scheduler.lock_name(self, lock: LockId) -> Str { @locks[lock.index].name }

pub fn Scheduler.owner(self, lock: LockId) -> TaskId? {
  TaskId { index: try @locks[lock.index].owner }
}

fn Scheduler.lock(edit self, task: u32, lock: u32, timeout: Timeout) -> Outcome<Message> {
  if @locks[lock].owner is none {
    @grant(lock, task)
    return :locked
  }

  if timeout is :after(0) { return :timed_out }
  if @would_deadlock(task, lock) {
    @record_deadlock(task, lock)
    return :deadlock
  }

  @suspend(task, :locking(LockId { index: lock }), timeout)
  @waits.insert(edit @locks[lock].waiters, task, @blocks[task].rank)
  @update_chain(lock)
  :timed_out  // `unlock` replaces this if the lock comes in time.
}

fn Scheduler.unlock(edit self, task: u32, lock: u32) fails Misuse {
  if @locks[lock].owner != task {
    fail Misuse.unlocked_without_owning(TaskId { index: task }, LockId { index: lock })
  }

  @holdings.remove(edit @blocks[task].held, lock)
  @locks[lock].owner = none
  @update_priority(task)
  if @locks[lock].waiters.first() is some(heir) {
    @waits.remove(edit @locks[lock].waiters, heir)
    @wake(heir)
    @contexts[heir].outcome = :locked
    @grant(lock, heir)  // No other waiter is more urgent than the heir, so its priority stands.
  }
}

fn Scheduler.grant(edit self, lock: u32, task: u32) {
  require @locks[lock].owner is none

  @locks[lock].owner = task
  @holdings.insert(edit @blocks[task].held, lock, @donation(lock))
}

fn Scheduler.stop_waiting_for_lock(edit self, task: u32, lock: u32) {
  @waits.remove(edit @locks[lock].waiters, task)
  @update_chain(lock)
}

fn Scheduler.owner_of_taken(self, lock: u32) -> u32 {
  @locks[lock].owner else panic("a lock that's waited for has an owner")
}
