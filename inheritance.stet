// Priority inheritance, kept up to date as waiters come and go.
//
// A lock's key in its owner's `held` queue is the rank of its most urgent waiter. So a task's
// priority depends only on its own and on the first lock in that queue, however many it holds.
part of punctual

// The rank that a lock passes to its owner. Inheriting the lowest priority changes nothing.
fn Scheduler.donation(self, lock: u32) -> u64 {
  if @inheritance and @locks[lock].waiters.first() is some(waiter) { return @waits.key(waiter) }
  rank(0)
}

// Call this when a lock's waiters have changed. It follows the chain of owners for as long as their
// priorities change.
fn Scheduler.update_chain(edit self, first_lock: u32) {
  var lock = first_lock
  loop {
    donation = @donation(lock)
    if donation == @holdings.key(lock) { return }
    owner = @owner_of_taken(lock)
    @holdings.change_key(edit @blocks[owner].held, lock, donation)
    @update_priority(owner)
    :locking(next) = @blocks[owner].status else return
    lock = next.index
  }
}

// Call this when a task's `held` queue has changed. It moves the task to its new place in whichever
// list or queue it's in.
fn Scheduler.update_priority(edit self, task: u32) {
  edit block = @blocks[task]
  inherited = if block.held.first() is some(lock) { priority_of(@holdings.key(lock)) } else { 0 }
  priority = max(block.own_priority, inherited)
  if priority == block.priority { return }

  key = rank(priority)
  match block.status {
    // It goes to the front. If it rose, it stands in for the task that has just begun to wait, and
    // if it fell, it's like a task that was preempted.
    :ready => {
      @ready.remove(task, block.priority)
      @ready.push_front(task, priority)
    }
    :locking(lock) => @waits.change_key(edit @locks[lock.index].waiters, task, key)
    :sending(mailbox) => @waits.change_key(edit @mailboxes[mailbox.index].senders, task, key)
    :receiving(mailbox) => @waits.change_key(edit @mailboxes[mailbox.index].receivers, task, key)
    :sleeping | :finished => {}
  }

  block.priority = priority
}
