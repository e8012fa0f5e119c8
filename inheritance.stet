// Priority inheritance, kept up to date as waiters come and go.
//
// A lock is a donor while its most urgent waiter outranks its owner's own priority. It's then in
// its owner's `donors` queue, under that waiter's rank. So a task's rank depends only on the first
// lock in that queue, however many it holds, and a lock that nobody waits for costs nothing here.
part of punctual

// The rank that a lock should pass to its owner, if any.
inline fn Scheduler.donation(self, lock: u32, owner: u32) -> Rank? {
  if not @inheritance { return none }
  rank = @waits.key(try @locks[lock].waiters.first())
  if rank < @blocks[owner].own_rank { rank } else { none }
}

inline fn Scheduler.set_donation(edit self, lock: u32, owner: u32, donation: Rank?) {
  edit donors = @blocks[owner].donors
  if @locks[lock].is_donor { @donations.remove(edit donors, lock) }
  if donation is some(rank) { @donations.insert(edit donors, lock, rank) }
  @locks[lock].is_donor = donation is not none
}

// Call this when a lock's waiters have changed. It follows the chain of owners for as long as their
// ranks change.
fn Scheduler.update_chain(edit self, first_lock: u32) {
  var lock = first_lock
  loop {
    owner = @owner_of_taken(lock)
    @set_donation(lock, owner, @donation(lock, owner))
    if not @update_rank(owner) { return }
    :locking(next) = @blocks[owner].status else return
    lock = next.index
  }
}

// Call this when a task's donors have changed. It moves the task to its new place in whichever list
// or queue it's in, and returns whether its rank changed.
inline fn Scheduler.update_rank(edit self, task: u32) -> Bool {
  edit block = @blocks[task]
  rank = if block.donors.first() is some(lock) { @donations.key(lock) } else { block.own_rank }
  if rank == block.rank { return false }

  match block.status {
    // It goes to the front. If it rose, it stands in for the task that has just begun to wait, and
    // if it fell, it's like a task that was preempted.
    :ready => {
      @ready.remove(task, block.rank)
      @ready.push_front(task, rank)
    }
    :locking(lock) => @waits.change_key(edit @locks[lock.index].waiters, task, rank)
    :sending(mailbox) => @waits.change_key(edit @mailboxes[mailbox.index].senders, task, rank)
    :receiving(mailbox) => @waits.change_key(edit @mailboxes[mailbox.index].receivers, task, rank)
    :sleeping | :finished => {}
  }

  block.rank = rank
  true
}
