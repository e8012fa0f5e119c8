// Locks, which go straight to their most urgent waiter when they're released.
//
// Tasks never wait for each other's locks in a cycle, since the request that would close one is
// refused. So every walk along a chain of locks comes to an end.
part of kernel

// A lock that has waiters always has an owner.
type Lock {
  owner: u32 = nobody,
  // How many locks had been granted before this one last was.
  grant_number: Int = 0,
  // Whether it's in its owner's queue of donors.
  is_donor: Bool = false,
}

// Returns nobody if the lock is free.
pub inline fn Kernel.owner(self, lock: u32) -> u32 { @locks[lock].owner }

pub fn Kernel.grant_number(self, lock: u32) -> Int { @locks[lock].grant_number }

pub inline fn Kernel.owns_a_lock(self, task: u32) -> Bool { @heirs[task].held_count > 0 }

// Gives the running task a free lock.
pub inline fn Kernel.acquire(edit self, task: u32, lock: u32) { @grant(lock, task) }

// Whether the chain of owners that starts at this lock leads back to the running task.
pub inline fn Kernel.would_deadlock(self, task: u32, lock: u32) -> Bool {
  var owner = @owner(lock)
  while @awaited_lock(owner) is some(next) { owner = @owner(next) }
  owner == task
}

pub inline fn Kernel.wait_for_lock(edit self, task: u32, lock: u32, timeout: Timeout) {
  @wait(task, :locking, lock, timeout)
  @update_chain(lock)
}

// Returns the waiter that owns the lock now, if there was one.
pub inline fn Kernel.release(edit self, task: u32, lock: u32) -> u32? {
  @locks[lock].owner = nobody
  @heirs[task].held_count -= 1
  heir = try @waits.first(lock)
  if @locks[lock].is_donor {
    @set_donation(lock, task, none)
    _ = @update_rank(task)
  }

  @waits.pop(lock)
  @processor.wake(heir)
  @grant(lock, heir)

  // No other waiter is more urgent than the heir, so its rank stands.
  @set_donation(lock, heir, @donation(lock, heir))
  heir
}

inline fn Kernel.grant(edit self, lock: u32, task: u32) {
  require @locks[lock].owner == nobody

  @locks[lock].owner = task
  @locks[lock].grant_number = @grant_count
  @grant_count += 1
  @heirs[task].held_count += 1
}

pub inline fn Kernel.awaited_lock(self, task: u32) -> u32? {
  block = @processor.blocks[task]
  if block.activity == :locking { block.awaited } else { none }
}
