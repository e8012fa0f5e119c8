// Priority inheritance, kept up to date as waiters come and go.
//
// A lock is a donor while its most urgent waiter outranks its owner's own priority. It's then in
// its owner's queue of donors, under that waiter's rank. So a task's rank depends only on the first
// lock in that queue, however many it holds, and a lock that nobody waits for costs nothing here.
part of kernel

// What a task has of its own.
type Heir { own_rank: Rank, held_count: u32 = 0 }

// The rank that a lock should pass to its owner, if any.
inline fn Kernel.donation(self, lock: u32, owner: u32) -> Rank? {
  if not @inheritance { return none }
  rank = @waits.key(try @waits.first(lock))
  if rank < @heirs[owner].own_rank { rank } else { none }
}

inline fn Kernel.set_donation(edit self, lock: u32, owner: u32, donation: Rank?) {
  match (@locks[lock].is_donor, donation) {
    (true, some(rank)) => @donations.change_key(owner, lock, rank)
    (true, none) => @donations.remove(owner, lock)
    (false, some(rank)) => @donations.insert(owner, lock, rank)
    (false, none) => {}
  }

  @locks[lock].is_donor = donation is not none
}

// Call this when a lock's waiters have changed. It follows the chain of owners for as long as their
// ranks change.
fn Kernel.update_chain(edit self, first_lock: u32) {
  var lock = first_lock
  loop {
    owner = @owner(lock)
    @set_donation(lock, owner, @donation(lock, owner))
    if not @update_rank(owner) { return }
    lock = @awaited_lock(owner) else return
  }
}

// Call this when a task's donors have changed. It moves the task to its new place in whichever list
// or queue it's in, and returns whether its rank changed.
inline fn Kernel.update_rank(edit self, task: u32) -> Bool {
  heir = @heirs[task]
  rank = if @donations.first(task) is some(lock) { @donations.key(lock) } else { heir.own_rank }
  Block { rank: old_rank, activity, awaited, .. } = @processor.blocks[task]
  if rank == old_rank { return false }

  @processor.change_rank(task, rank)
  if activity is :locking | :sending | :receiving {
    @waits.change_key(@wait_queue(activity, awaited), task, rank)
  }

  true
}
