// Priority inheritance, kept up to date as waiters come and go.
//
// A lock is a donor while its most urgent waiter outranks its owner's own priority. It's then in
// its owner's queue of donors, under that waiter's rank. So a task's rank depends only on the first
// lock in that queue, however many it holds, and a lock that nobody waits for costs nothing here.
part of punctual

// What a task's rank is worked out from.
type Heir { own_rank: Rank }

// The rank that a lock should pass to its owner, if any.
inline fn Scheduler.donation(self, lock: u32, owner: u32) -> Rank? {
  if not @inheritance { return none }
  rank = @waits.key(try @waits.first(lock))
  if rank < @heirs[owner].own_rank { rank } else { none }
}

inline fn Scheduler.set_donation(edit self, lock: u32, owner: u32, donation: Rank?) {
  match (@locks[lock].is_donor, donation) {
    (true, some(rank)) => @donations.change_key(owner, lock, rank)
    (true, none) => @donations.remove(owner, lock)
    (false, some(rank)) => @donations.insert(owner, lock, rank)
    (false, none) => {}
  }

  @locks[lock].is_donor = donation is not none
}

// Call this when a lock's waiters have changed. It follows the chain of owners for as long as their
// ranks change.
fn Scheduler.update_chain(edit self, first_lock: u32) {
  var lock = first_lock
  loop {
    owner = @owner_of_taken(lock)
    @set_donation(lock, owner, @donation(lock, owner))
    if not @update_rank(owner) { return }
    lock = @awaited_lock(owner) else return
  }
}

// Call this when a task's donors have changed. It moves the task to its new place in whichever list
// or queue it's in, and returns whether its rank changed.
inline fn Scheduler.update_rank(edit self, task: u32) -> Bool {
  heir = @heirs[task]
  rank = if @donations.first(task) is some(lock) { @donations.key(lock) } else { heir.own_rank }
  old_rank = replace(edit @blocks[task].rank, rank)
  if rank == old_rank { return false }

  match @blocks[task].activity {
    // It goes to the front. If it rose, it stands in for the task that has just begun to wait, and
    // if it fell, it's like a task that was preempted.
    :ready => {
      @ready.remove(edit @blocks, task, old_rank)
      @ready.push_front(edit @blocks, task, rank)
    }
    :locking | :sending | :receiving =>
      @waits.change_key(@wait_queue(@blocks[task].activity, @blocks[task].awaited), task, rank)
    :sleeping | :finished => {}
  }

  true
}

inline fn Scheduler.awaited_lock(self, task: u32) -> u32? {
  if @blocks[task].activity == :locking { @blocks[task].awaited } else { none }
}
