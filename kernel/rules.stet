// What always holds of a kernel, and the words that its claims use. None of this is compiled.
part of kernel

// A task that waits for a lock is deeper than the lock's owner, so they can't wait in a cycle.
spec data Depths { of: List<Int>, limit: Int }

internal spec fn Kernel.is_valid(self) -> Bool {
  opaque

  claim if result { @has_shape() and @processor.is_settled() }
  claim every task in 0..@task_count() {
    if result and @activity(task) is :locking | :sending | :receiving {
      @can_wait_for(@activity(task), @awaited(task))
    }
  }

  claim every task in 0..@task_count() {
    if result and @activity(task) == :locking {
      @blocker(task) != nobody and 0 <= @depth(@blocker(task)) < @depth(task)
    }
  }

  @is_sound_but(nobody) and @processor.is_settled()
}

internal spec fn Kernel.can_act(self, task: u32) -> Bool {
  @is_valid() and @processor.has_turn(task)
}

// Everything holds, except that this lock's donation may be out of date.
spec fn Kernel.is_sound_but(self, stale_lock: Int) -> Bool {
  @has_shape() and @are_waits_right(nobody) and @are_locks_right(stale_lock)
}

spec fn Kernel.are_locks_right(self, stale_lock: Int) -> Bool {
  require @has_shape()

  @are_chains_right()
    and @are_counts_right()
    and @are_donors_filed()
    and (every lock in 0..@lock_count() { lock == stale_lock or @is_donation_right(lock) })
    and every task in 0..@task_count() {
      @rank(task) == min(@own_rank(task), @donations.least(task))
    }
}

spec fn Kernel.has_shape(self) -> Bool {
  @belongings.size == @task_count()
    and @depths.of.size == @task_count()
    and @locks.size <= nobody
    and @waits.item_count() == @task_count()
    and @waits.queue_count() >= @locks.size
    and @donations.item_count() == @locks.size
    and @donations.queue_count() == @task_count()
    and (every belongings in @belongings { belongings.own_rank < @processor.rank_limit() })
    and every lock in @locks { lock.owner == nobody or lock.owner < @task_count() }
}

// A task is in the queue for what it's waiting for, under its rank, and in no other.
spec fn Kernel.are_waits_right(self, leaving_task: Int) -> Bool {
  every task in 0..@task_count() {
    task == leaving_task
      or if @activity(task) is :locking | :sending | :receiving {
        @can_wait_for(@activity(task), @awaited(task))
          and @waits.queue_of(task) == @queue_for(@activity(task), @awaited(task))
          and @waits.key_of(task) == @rank(task)
      } else {
        @waits.queue_of(task) == no_queue
      }
  }
}

// A lock that's waited for has an owner, which is less deep.
spec fn Kernel.are_chains_right(self) -> Bool {
  require @has_shape()

  every task in 0..@task_count() {
    0 <= @depth(task) < @depths.limit
      and if @activity(task) == :locking {
        @blocker(task) != nobody and @depth(@blocker(task)) < @depth(task)
      }
  }
}

spec fn Kernel.are_counts_right(self) -> Bool {
  every task, belongings in @belongings {
    belongings.held_count == @locks.count(lock => lock.owner == task)
  }
}

// A donor is in its owner's queue, and outranks that task's own rank.
spec fn Kernel.are_donors_filed(self) -> Bool {
  require @has_shape()

  every lock in 0..@lock_count() {
    if @locks[lock].is_donor {
      @owner_of(lock) != nobody
        and @donations.queue_of(lock) == @owner_of(lock)
        and @donations.key_of(lock) < @own_rank(@owner_of(lock))
    } else {
      @donations.queue_of(lock) == no_queue
    }
  }
}

spec fn Kernel.is_donation_right(self, lock: Int) -> Bool {
  require @has_shape() and 0 <= lock < @lock_count()

  if @inheritance
      and @owner_of(lock) != nobody
      and @waits.least(lock) < @own_rank(@owner_of(lock)) {
    @locks[lock].is_donor and @donations.key_of(lock) == @waits.least(lock)
  } else {
    not @locks[lock].is_donor
  }
}

internal spec fn Kernel.task_count(self) -> Int { @processor.task_count() }

internal spec fn Kernel.lock_count(self) -> Int { @locks.size }

internal spec fn Kernel.mailbox_count(self) -> Int { (@waits.queue_count() - @locks.size) / 2 }

internal spec fn Kernel.activity(self, task: Int) -> Activity {
  require 0 <= task < @task_count()

  @processor.blocks[task].activity
}

internal spec fn Kernel.awaited(self, task: Int) -> u32 {
  require 0 <= task < @task_count()

  @processor.blocks[task].awaited
}

internal spec fn Kernel.rank(self, task: Int) -> Int {
  require 0 <= task < @task_count()

  @processor.blocks[task].rank
}

internal spec fn Kernel.own_rank(self, task: Int) -> Int {
  if 0 <= task < @belongings.size { @belongings[task].own_rank } else { 0 }
}

internal spec fn Kernel.owner_of(self, lock: Int) -> u32 {
  if 0 <= lock < @locks.size { @locks[lock].owner } else { nobody }
}

internal spec fn Kernel.depth(self, task: Int) -> Int {
  if 0 <= task < @depths.of.size { @depths.of[task] } else { 0 }
}

// The owner of the lock that a task is waiting for, or nobody.
internal spec fn Kernel.blocker(self, task: Int) -> u32 {
  if 0 <= task < @task_count() and @activity(task) == :locking {
    @owner_of(@awaited(task))
  } else {
    nobody
  }
}

// Whether `from` is `to`, or waits on it through a chain of locks. The test of depths is only there
// to show that the chain ends, and always passes in a valid kernel.
internal spec fn Kernel.leads_to(self, from: Int, to: Int) -> Bool {
  decreases @depth(from)
  claim if result { @depth(to) <= @depth(from) }

  next = @blocker(from)
  from == to or (next != nobody and 0 <= @depth(next) < @depth(from) and @leads_to(next, to))
}

// The depths once a task, and all that wait on it, have been put below all the others.
spec fn Kernel.deepened(self, top: Int) -> Depths {
  of = range_list(0, @task_count())
    .map(task => @depth(task) + if @leads_to(task, top) { @depths.limit } else { 0 })
  Depths { of, limit: 2 * @depths.limit }
}

internal spec fn Kernel.can_wait_for(self, activity: Activity, awaited: u32) -> Bool {
  match activity {
    :locking => awaited < @lock_count()
    :sending | :receiving => awaited < @mailbox_count()
    :ready | :sleeping | :finished => false
  }
}

spec fn Kernel.queue_for(self, activity: Activity, awaited: u32) -> Int {
  if activity == :locking {
    awaited
  } else {
    @locks.size + 2 * awaited + Int(activity == :receiving)
  }
}

internal spec fn Kernel.waits_for(self, task: Int, activity: Activity, awaited: Int) -> Bool {
  0 <= task < @task_count() and @activity(task) == activity and @awaited(task) == awaited
}

// The task has just begun this wait.
internal spec fn Kernel.is_waiting(
  self,
  task: Int,
  activity: Activity,
  awaited: u32,
  timeout: Timeout,
) -> Bool {
  @waits_for(task, activity, awaited)
    and @processor.deadline(task) == deadline_for(timeout, @processor.now)
}

// The task is asleep until this time, unless that has come, and then it's ready.
internal spec fn Kernel.sleeps_until(self, task: Int, time: Int) -> Bool {
  0 <= task < @task_count()
    and if time <= @processor.now {
      @activity(task) == :ready
    } else {
      @activity(task) == :sleeping and @processor.deadline(task) == time
    }
}

// The first of the tasks that wait in this way is a most urgent one. It's only nobody if none does.
internal spec fn Kernel.front(self, activity: Activity, awaited: u32) -> u32 {
  opaque

  require @is_valid() and @can_wait_for(activity, awaited)
  claim result == nobody or @waits_for(result, activity, awaited)
  claim every task in 0..@task_count() {
    if @waits_for(task, activity, awaited) { result != nobody and @rank(result) <= @rank(task) }
  }

  @waits.front(@queue_for(activity, awaited))
}

internal spec fn Kernel.has_setup_of(self, before: Kernel) -> Bool {
  @task_count() == before.task_count()
    and @lock_count() == before.lock_count()
    and @mailbox_count() == before.mailbox_count()
    and @inheritance == before.inheritance
    and @processor.rank_limit() == before.processor.rank_limit()
    and every task in 0..@task_count() { @own_rank(task) == before.own_rank(task) }
}

internal spec fn Kernel.has_same_wait(self, before: Kernel, task: Int) -> Bool {
  require 0 <= task < @task_count() and @task_count() == before.task_count()

  @activity(task) == before.activity(task)
    and @awaited(task) == before.awaited(task)
    and @processor.deadline(task) == before.processor.deadline(task)
}

// No other task has begun or ended a wait, and no other lock has changed hands.
internal spec fn Kernel.keeps_all_but(self, before: Kernel, task: Int, lock: Int) -> Bool {
  @has_setup_of(before)
    and (every other in 0..@task_count() { other == task or @has_same_wait(before, other) })
    and every other in 0..@lock_count() {
      other == lock or @owner_of(other) == before.owner_of(other)
    }
}

internal spec fn Kernel.changes_only(self, before: Kernel, task: Int, lock: Int) -> Bool {
  @is_valid()
    and @processor.now == before.processor.now
    and @processor.has_same_work(before.processor)
    and @keeps_all_but(before, task, lock)
}

// The only waits that have ended are those whose deadlines have come.
internal spec fn Kernel.only_timed_out(self, before: Kernel) -> Bool {
  @has_setup_of(before)
    and (every lock in 0..@lock_count() { @owner_of(lock) == before.owner_of(lock) })
    and every task in 0..@task_count() {
      @has_same_wait(before, task)
        or (@activity(task) == :ready
          and no_deadline < before.processor.deadline(task) <= @processor.now)
    }
}

spec fn Kernel.only_reranked(self, before: Kernel) -> Bool {
  @keeps_all_but(before, nobody, nobody)
    and @processor.now == before.processor.now
    and @processor.has_same_work(before.processor)
    and @processor.is_settled() == before.processor.is_settled()
    and @processor.waiting_count() == before.processor.waiting_count()
}

spec fn Kernel.only_reowned(self, before: Kernel, lock: Int) -> Bool {
  @keeps_all_but(before, nobody, lock)
    and every other in 0..@lock_count() { @locks[other].is_donor == before.locks[other].is_donor }
}

internal proof fn inherits_from_all(kernel: Kernel, waiter: Int, task: Int) {
  require kernel.is_valid() and kernel.inheritance
  require 0 <= waiter < kernel.task_count() and kernel.leads_to(waiter, task)
  decreases kernel.depth(waiter)
  claim 0 <= task < kernel.task_count()
    and kernel.rank(task) <= kernel.rank(waiter) <= kernel.own_rank(waiter)

  if waiter != task { inherits_from_all(kernel, kernel.blocker(waiter), task) }
}

internal proof fn inherits_from_one(kernel: Kernel, task: Int) {
  require kernel.is_valid() and 0 <= task < kernel.task_count()
  decreases kernel.depths.limit - kernel.depth(task)
  claim any waiter in 0..kernel.task_count() {
    kernel.leads_to(waiter, task) and kernel.rank(task) == kernel.own_rank(waiter)
  }

  claim kernel.inheritance or kernel.rank(task) == kernel.own_rank(task)

  unfold kernel.is_valid()
  if kernel.rank(task) != kernel.own_rank(task) {
    lock = kernel.donations.front(task)
    prove kernel.is_donation_right(lock) and kernel.locks[lock].is_donor
    nearest = kernel.waits.front(lock)
    inherits_from_one(kernel, nearest)
    prove every waiter in 0..kernel.task_count() {
      if kernel.leads_to(waiter, nearest) { kernel.leads_to(waiter, task) }
    } by {
      leads_on(kernel, waiter, nearest)
    }
  }
}

internal proof fn leads_on(kernel: Kernel, from: Int, to: Int) {
  require kernel.is_valid() and kernel.leads_to(from, to) and kernel.blocker(to) != nobody
  decreases kernel.depth(from)
  claim kernel.leads_to(from, kernel.blocker(to))

  if from != to { leads_on(kernel, kernel.blocker(from), to) }
}
