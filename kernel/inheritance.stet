// Priority inheritance, kept up to date as waiters come and go.
//
// A lock is a donor while its most urgent waiter outranks its owner's own priority. It's then in
// its owner's queue of donors, under that waiter's rank. So a task's rank depends only on the first
// lock in that queue, however many it holds, and a lock that nobody waits for costs nothing here.
part of kernel

// What a task has of its own.
type Belongings { own_rank: Rank, held_count: u32 = 0 }

// The rank that a lock should pass to its owner, if any.
inline fn Kernel.donation(self, lock: u32, owner: u32) -> Rank? {
  proved require @has_shape() and lock < @lock_count() and owner < @task_count()
  claim (result is not none) == (@inheritance and @waits.least(lock) < @own_rank(owner))
  claim if result is some(rank) { rank == @waits.least(lock) }

  if not @inheritance { return none }
  rank = @waits.key(try @waits.first(lock))
  if rank < @belongings[owner].own_rank { rank } else { none }
}

inline fn Kernel.set_donation(edit self, lock: u32, owner: u32, donation: Rank?) {
  proved require @has_shape() and @are_donors_filed() and @are_counts_right()
  proved require lock < @lock_count() and owner == @owner_of(lock) and owner != nobody
  proved require if donation is some(rank) { rank < @own_rank(owner) }
  claim @has_shape() and @are_donors_filed() and @are_counts_right()
  claim @locks[lock].is_donor == (donation is not none)
  claim if donation is some(rank) { @donations.key_of(lock) == rank }
  claim @donations.keeps_all_but(old @donations, lock, owner) and @locks.size == old @locks.size
  claim every other in 0..@lock_count() {
    @owner_of(other) == (old self).owner_of(other)
      and (other == lock or @locks[other].is_donor == (old @locks)[other].is_donor)
  }

  match (@locks[lock].is_donor, donation) {
    (true, some(rank)) => @donations.change_key(owner, lock, rank)
    (true, none) => @donations.remove(owner, lock)
    (false, some(rank)) => @donations.insert(owner, lock, rank)
    (false, none) => {}
  }

  @locks[lock].is_donor = donation is not none
}

// Call this when a lock's waiters have changed. It follows the chain of owners for as long as their
// ranks change.
fn Kernel.update_chain(edit self, first_lock: u32) {
  proved require @is_sound_but(first_lock)
    and first_lock < @lock_count()
    and @owner_of(first_lock) != nobody
  claim @is_sound_but(nobody) and @only_reranked(old self)

  var lock = first_lock
  loop {
    invariant @is_sound_but(lock) and lock < @lock_count() and @owner_of(lock) != nobody
    invariant @only_reranked(old self)
    decreases @depth(@owner_of(lock))

    owner = @owner(lock)
    @set_donation(lock, owner, @donation(lock, owner))
    if not @update_rank(owner) { return }
    lock = @awaited_lock(owner) else return
  }
}

// Call this when a task's donors have changed. It moves the task to its new place in whichever list
// or queue it's in, and returns whether its rank changed.
inline fn Kernel.update_rank(edit self, task: u32) -> Bool {
  proved require @has_shape()
    and @are_waits_right(nobody)
    and @are_donors_filed()
    and task < @task_count()
  claim @has_shape() and @are_waits_right(nobody) and @only_reranked(old self)
  claim @rank(task) == min(@own_rank(task), @donations.least(task))
  claim every other in 0..@task_count() { other == task or @rank(other) == (old self).rank(other) }
  claim every lock in 0..@lock_count() {
    (result and @waits_for(task, :locking, lock))
      or (@waits.front(lock) == (old @waits).front(lock)
        and @waits.least(lock) == (old @waits).least(lock))
  }

  rank = if @donations.first(task) is some(lock) {
    @donations.key(lock)
  } else {
    @belongings[task].own_rank
  }

  Block { rank: old_rank, activity, awaited, .. } = @processor.blocks[task]
  if rank == old_rank { return false }

  @processor.change_rank(task, rank)
  if activity is :locking | :sending | :receiving {
    @waits.change_key(@wait_queue(activity, awaited), task, rank)
  }

  true
}
