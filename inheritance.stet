// Priority inheritance, kept up to date as waiters come and go.
//
// A lock's key in its owner's `held` queue is the rank of its most urgent waiter. So a task's
// priority depends only on its own and on the first lock in that queue, however many it holds.
part of punctual

// The rank that a lock passes to its owner. Inheriting a priority of 0 changes nothing.
fn Scheduler.donation(self, lock: u32) -> u64 {
  if @inheritance and @locks[lock].waiters.first() is some(waiter) { return @waits.key(waiter) }
  u64(@priority_of_rank.size - Int(@priority_of_rank.last() == 0))
}

// Call this when a lock's waiters have changed. It follows the chain of owners for as long as their
// priorities change.
fn Scheduler.update_chain(edit self, first_lock: u32) {
  var lock = first_lock
  loop {
    donation = @donation(lock)
    if donation == @holdings.key(lock) { return }
    owner = @owner_of_taken(lock)
    @holdings.change_key(edit @blocks[owner].held, lock, donation)
    @update_priority(owner)
    :locking(next) = @blocks[owner].status else return
    lock = next.index
  }
}

// Call this when a task's `held` queue has changed. It moves the task to its new place in whichever
// list or queue it's in.
fn Scheduler.update_priority(edit self, task: u32) {
  edit block = @blocks[task]
  var rank = block.own_rank
  if block.held.first() is some(lock) { rank = min(rank, u32(@holdings.key(lock))) }
  if rank == block.rank { return }

  match block.status {
    // It goes to the front. If it rose, it stands in for the task that has just begun to wait, and
    // if it fell, it's like a task that was preempted.
    :ready => {
      @ready.remove(task, block.rank)
      @ready.push_front(task, rank)
    }
    :locking(lock) => @waits.change_key(edit @locks[lock.index].waiters, task, rank)
    :sending(mailbox) => @waits.change_key(edit @mailboxes[mailbox.index].senders, task, rank)
    :receiving(mailbox) => @waits.change_key(edit @mailboxes[mailbox.index].receivers, task, rank)
    :sleeping | :finished => {}
  }

  block.rank = rank
}
