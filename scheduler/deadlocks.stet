// Finding deadlocks, and saying why tasks aren't getting anywhere.
part of punctual

// One link in a cycle: the task wanted the lock, which the next link's task owned.
pub data Wait { task: TaskId, lock: LockId }

// The first wait is the one that was refused, and its task owned the last wait's lock.
pub data Deadlock { at: Ticks, cycle: [Wait] }

// The latest cycle is the first `size` of `waits`. It has to be copied here, because it's gone as
// soon as the refused task backs off.
type DeadlockLog { count: Size = 0, at: Ticks = 0, waits: List<Wait>, size: Size = 0 }
  claim @size <= @waits.size

// No cycle has a task or a lock twice.
fn DeadlockLog.new(task_count: Size, lock_count: Size) -> DeadlockLog {
  claim result.waits.size == min(task_count, lock_count) and result.size == 0

  unused = Wait { task: TaskId { index: 0, seal: 0 }, lock: LockId { index: 0, seal: 0 } }
  DeadlockLog { waits: List.filled(min(task_count, lock_count), unused) }
}

// Returns how many requests for a lock have been refused with `:deadlock`.
pub fn Scheduler.deadlock_count(self) -> Size { @deadlocks.count }

pub fn Scheduler.last_deadlock(self) -> Deadlock? {
  claim if result is some(deadlock) {
    @deadlock_count() > 0
      and deadlock.at == @deadlocks.at
      and deadlock.cycle == @deadlocks.waits[..@deadlocks.size]
  } else {
    @deadlock_count() == 0
  }

  if @deadlocks.count == 0 { return none }
  Deadlock { at: @deadlocks.at, cycle: @deadlocks.waits[..@deadlocks.size] }
}

// Describes the last deadlock, and then each task that's waiting for a lock or a mailbox, a line at
// a time. It's for people to read. Only this and `timing_table` allocate.
pub fn Scheduler.report(self) -> Text {
  var text = ""
  if @last_deadlock() is some(deadlock) {
    text.add("Deadlock {@deadlocks.count} was refused at tick {deadlock.at}:\n")
    for position, wait in deadlock.cycle {
      owner = deadlock.cycle[(position + 1) % deadlock.cycle.size].task
      text.add("  {@name(wait.task)} wanted {@lock_name(wait.lock)}, held by {@name(owner)}\n")
    }
  }

  for task in 0..@names.tasks.count() {
    name = @names.tasks.at(task)
    match @status(@names.task_id(u32(task))) {
      :locking(lock) => {
        owner = @names.tasks.at(@kernel.owner(lock.index))
        text.add("{name} is waiting for {@lock_name(lock)}, held by {owner}\n")
      }
      :sending(mailbox) => text.add("{name} is waiting to send to {@mailbox_name(mailbox)}\n")
      :receiving(mailbox) =>
        text.add("{name} is waiting to receive from {@mailbox_name(mailbox)}\n")
      :ready | :sleeping | :finished => {}
    }
  }

  text
}

fn DeadlockLog.record(edit self, kernel: Kernel, names: Directory, refused: u32, wanted: u32) {
  proved require @fits(kernel) and names.fits(kernel) and kernel.can_act(refused)
  proved require kernel.owner_of(wanted) != nobody
    and kernel.leads_to(kernel.owner_of(wanted), refused)
  claim @fits(kernel) and @has_recorded(old self, kernel, refused, wanted)

  @count = counted(@count)
  @at = kernel.processor.now
  @size = 0
  var task = refused, lock = wanted
  spec var locks: List<u32> = [wanted]
  loop {
    invariant @fits(kernel) and task < kernel.task_count()
    invariant kernel.leads_to(kernel.owner_of(lock), refused)
    invariant locks.size == @size + 1 and locks[@size] == lock and are_ever_less_deep(kernel, locks)
    invariant @size <= @waits.size and is_chain(kernel, @waits[..@size])
    invariant if @size == 0 {
      task == refused and lock == wanted
    } else {
      @waits[0].task.index == refused
        and @waits[0].lock.index == wanted
        and kernel.owner_of(@waits[@size - 1].lock.index) == task
        and kernel.waits_for(task, :locking, lock)
    }

    decreases kernel.depth(kernel.owner_of(lock))

    proof chain_fits(kernel, locks)
    @waits[@size] = Wait { task: names.task_id(task), lock: names.lock_id(lock) }
    @size += 1
    task = kernel.owner(lock)
    lock = kernel.awaited_lock(task) else return
    spec locks = locks + [lock]
  }
}

// One more request has been counted, and the record is the cycle that it would have closed.
spec fn DeadlockLog.has_recorded(
  self,
  before: DeadlockLog,
  kernel: Kernel,
  refused: u32,
  wanted: u32,
) -> Bool {
  @count == before.count + 1
    and @at == kernel.processor.now
    and @size > 0
    and @waits[0].task.index == refused
    and @waits[0].lock.index == wanted
    and is_chain(kernel, @waits[..@size])
    and kernel.owner_of(@waits[@size - 1].lock.index) == refused
}

// Each task but the first owns the lock before its own, and is waiting for its own.
spec fn is_chain(kernel: Kernel, waits: [Wait]) -> Bool {
  every at in 1..waits.size {
    kernel.owner_of(waits[at - 1].lock.index) == waits[at].task.index
      and kernel.waits_for(waits[at].task.index, :locking, waits[at].lock.index)
  }
}

spec fn are_ever_less_deep(kernel: Kernel, locks: [u32]) -> Bool {
  every later in 0..locks.size {
    kernel.owner_of(locks[later]) != nobody and every earlier in 0..later {
      kernel.depth(kernel.owner_of(locks[earlier])) > kernel.depth(kernel.owner_of(locks[later]))
    }
  }
}

// No lock or owner comes twice in a chain, so the log has room for it.
proof fn chain_fits(kernel: Kernel, locks: [u32]) {
  require kernel.is_valid() and are_ever_less_deep(kernel, locks)
  claim locks.size <= kernel.lock_count() and locks.size <= kernel.task_count()

  pigeonhole_in_range(locks, lock => Int(lock), 0, kernel.lock_count())
  pigeonhole_in_range(locks, lock => Int(kernel.owner_of(lock)), 0, kernel.task_count())
}

spec fn DeadlockLog.fits(self, kernel: Kernel) -> Bool {
  @waits.size == min(kernel.task_count(), kernel.lock_count())
}
