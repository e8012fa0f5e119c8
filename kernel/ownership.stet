// Locks, which go straight to their most urgent waiter when they're unlocked. That
// waiter is the lock's heir.
//
// Tasks never wait for each other's locks in a cycle, since the request that would close one is
// refused. So every walk along a chain of locks comes to an end.
part of kernel

// A lock that has waiters always has an owner.
type Lock {
  owner: u32 = nobody,
  // How many locks had been granted before this one last was.
  grant_number: Int = 0,
  // Whether it's in its owner's queue of donors.
  is_donor: Bool = false,
}

// Returns nobody if the lock is free.
internal inline fn Kernel.owner(self, lock: u32) -> u32 {
  proved require lock < @lock_count()

  @locks[lock].owner
}

internal fn Kernel.grant_number(self, lock: u32) -> Int {
  proved require lock < @lock_count()

  @locks[lock].grant_number
}

internal inline fn Kernel.owns_a_lock(self, task: u32) -> Bool {
  proved require @is_valid() and task < @task_count()
  claim result == any lock in 0..@lock_count() { @owner_of(lock) == task }

  @belongings[task].held_count > 0
}

// Gives the running task a free lock.
internal inline fn Kernel.acquire(edit self, task: u32, lock: u32) {
  proved require @can_act(task) and lock < @lock_count() and @owner_of(lock) == nobody
  claim @can_act(task) and @changes_only(old self, nobody, lock) and @owner_of(lock) == task

  @grant(lock, task)
}

// Whether the chain of owners that starts at this lock leads back to the running task.
internal inline fn Kernel.would_deadlock(self, task: u32, lock: u32) -> Bool {
  proved require @can_act(task) and lock < @lock_count() and @owner_of(lock) != nobody
  claim result == @leads_to(@owner_of(lock), task)

  var owner = @owner(lock)
  while @awaited_lock(owner) is some(next) {
    invariant owner < @task_count() and @leads_to(owner, task) == @leads_to(@owner_of(lock), task)
    decreases @depth(owner)

    owner = @owner(next)
  }

  owner == task
}

internal inline fn Kernel.wait_for_lock(edit self, task: u32, lock: u32, timeout: Timeout) {
  proved require @can_act(task) and lock < @lock_count() and timeout != :after(0)
  proved require @owner_of(lock) != nobody and not @leads_to(@owner_of(lock), task)
  claim @changes_only(old self, task, nobody) and @is_waiting(task, :locking, lock, timeout)

  @depths = proof_only(@deepened(task))
  @wait(task, :locking, lock, timeout)
  prove @are_chains_right()
  @update_chain(lock)
}

// Returns the heir, which owns the lock now, if there was one.
internal inline fn Kernel.unlock(edit self, task: u32, lock: u32) -> u32? {
  spec first = (old self).front(:locking, lock)

  proved require @can_act(task) and lock < @lock_count() and @owner_of(lock) == task
  claim (result else nobody) == first and result != nobody
  claim @changes_only(old self, first, lock) and @owner_of(lock) == first
  claim if first == nobody { @can_act(task) } else { @activity(first) == :ready }

  if @waits.first(lock) is some(heir) {
    @hand_over(lock, task, heir)
    return heir
  }

  @revoke(lock, task)
  none
}

inline fn Kernel.hand_over(edit self, lock: u32, task: u32, heir: u32) {
  proved require @can_act(task) and lock < @lock_count() and @owner_of(lock) == task
  proved require heir == @waits.front(lock) and heir != nobody
  claim @changes_only(old self, heir, lock)
    and @owner_of(lock) == heir
    and @activity(heir) == :ready

  if @locks[lock].is_donor {
    @set_donation(lock, task, none)
    _ = @update_rank(task)
  }

  prove @is_sound_but(lock) and @only_reranked(old self) and @waits.front(lock) == heir
  @pass_on(lock, task, heir)

  // No other waiter is more urgent than the heir, so its rank stands.
  @set_donation(lock, heir, @donation(lock, heir))
}

inline fn Kernel.pass_on(edit self, lock: u32, task: u32, heir: u32) {
  proved require @is_sound_but(lock) and @processor.is_settled()
  proved require lock < @lock_count() and @owner_of(lock) == task and not @locks[lock].is_donor
  proved require heir == @waits.front(lock) and heir != nobody
  claim @is_sound_but(lock) and @keeps_all_but(old self, heir, lock)
  claim @processor.is_settled() and @processor.now == old @processor.now
  claim @processor.has_same_work(old @processor)
  claim @owner_of(lock) == heir and not @locks[lock].is_donor
  claim @activity(heir) == :ready and @rank(heir) <= @waits.least(lock)

  @revoke(lock, task)
  @waits.pop(lock)
  @processor.wake(heir)
  @grant(lock, heir)

  // The other waiters were as deep as the heir, and now have to be deeper.
  @depths = proof_only(Depths { ..@depths, of: @depths.of.with_item_at(heir, @depth(task)) })
}

inline fn Kernel.grant(edit self, lock: u32, task: u32) {
  proved require @has_shape() and @are_counts_right() and task < @task_count()
  proved require lock < @lock_count() and @owner_of(lock) == nobody
  claim @has_shape()
    and @are_counts_right()
    and @owner_of(lock) == task
    and @only_reowned(old self, lock)

  @locks[lock].owner = task
  @locks[lock].grant_number = @grant_count
  @grant_count = counted(@grant_count)
  @belongings[task].held_count += 1
}

inline fn Kernel.revoke(edit self, lock: u32, task: u32) {
  proved require @has_shape() and @are_counts_right() and task < @task_count()
  proved require lock < @lock_count() and @owner_of(lock) == task
  claim @has_shape()
    and @are_counts_right()
    and @owner_of(lock) == nobody
    and @only_reowned(old self, lock)

  @locks[lock].owner = nobody
  @belongings[task].held_count -= 1
}

internal inline fn Kernel.awaited_lock(self, task: u32) -> u32? {
  proved require task < @task_count()

  block = @processor.blocks[task]
  if block.activity == :locking { block.awaited } else { none }
}
