// Who owns each lock, what its owner inherits, and when a request is a deadlock.
//
// `advance_to_next_turn` and `stop` also claim that no lock changes hands, and `last_deadlock` that
// it shows the record.
part of punctual

// No lock has two owners. A task is only told `:locked` if it now owns the lock that it asked for,
// and it stays the owner until it unlocks. `Scheduler.act` claims this of every action.
spec fn Scheduler.keeps_locks_exclusive(
  self,
  before: Scheduler<Task, Message>,
  task: u32,
  action: Action<Message>,
) -> Bool {
  require @task_count() == before.task_count()

  (every lock in 0..before.kernel.lock_count() {
    owner = before.kernel.owner_of(lock)
    owner == nobody
      or @kernel.owner_of(lock) == owner
      or (owner == task and action is :unlock(id) and id.index == lock)
  })
    and every told in 0..@task_count() {
      if @outcome(told) is :locked and before.outcome(told) is not :locked {
        if told == task {
          action is :lock(id, _) and @kernel.owner_of(id.index) == task
        } else {
          before.kernel.activity(told) == :locking
            and @kernel.owner_of(before.kernel.awaited(told)) == told
        }
      }
    }
}

// A free lock is always granted, and an unlocked one goes to a most urgent waiter. A request is
// only refused if it would close a cycle. `Scheduler.act` claims this of every action that
// succeeds.
spec fn Scheduler.hands_out_locks(
  self,
  before: Scheduler<Task, Message>,
  task: u32,
  action: Action<Message>,
) -> Bool {
  require @has_setup_of(before) and task < @task_count()

  match action {
    :lock(lock, _) => {
      owner = before.kernel.owner_of(lock.index)
      match @outcome(task) {
        :locked => owner == nobody
        :timed_out => owner != nobody
        :deadlock => owner != nobody and before.kernel.leads_to(owner, task)
        else => false
      }
    }
    :unlock(lock) => lock.index < @kernel.lock_count() and {
      heir = before.kernel.front(:locking, lock.index)
      @kernel.owner_of(lock.index) == heir
        and @outcome(task) is :done
        and (heir == nobody or @outcome(heir) is :locked)
    }
    else => @outcome(task) is not :deadlock
  }
}

// A task's priority is the highest of its own and those of all the tasks that wait on it.
pub proof fn priorities_match_a_recalculation<Task: Owned, Message: Owned>(
  scheduler: Scheduler<Task, Message>,
  task: TaskId,
) {
  require scheduler.has(task)

  kernel = scheduler.kernel
  claim every other in 0..scheduler.task_count() {
    if kernel.inheritance and kernel.leads_to(other, task.index) {
      scheduler.priority(task) >= scheduler.own_priority(other)
    }
  } by {
    inherits_from_all(kernel, other, task.index)
  }

  claim any other in 0..scheduler.task_count() {
    kernel.leads_to(other, task.index) and scheduler.priority(task) == scheduler.own_priority(other)
  }

  claim kernel.inheritance or scheduler.priority(task) == scheduler.own_priority(task.index)

  inherits_from_one(kernel, task.index)
}

// `leads_to` follows just the chains that `status` and `owner` show, and none of them is a cycle.
pub proof fn tasks_never_wait_in_a_cycle<Task: Owned, Message: Owned>(
  scheduler: Scheduler<Task, Message>,
  task: TaskId,
  other: TaskId,
) {
  require scheduler.has(task) and scheduler.has(other)

  kernel = scheduler.kernel
  claim if scheduler.status(task) is :locking(lock) {
    scheduler.owner(lock) is some(owner)
      and not kernel.leads_to(owner.index, task.index)
      and kernel.leads_to(task.index, other.index)
        == (task == other or kernel.leads_to(owner.index, other.index))
  } else {
    kernel.leads_to(task.index, other.index) == (task == other)
  }
}

// Each refused request is counted and recorded, and the record then stays until the next one.
// `Scheduler.act` claims this of every action.
spec fn Scheduler.records_deadlocks(
  self,
  before: Scheduler<Task, Message>,
  task: u32,
  action: Action<Message>,
) -> Bool {
  require task < @task_count()

  if action is :lock(lock, _) and @outcome(task) is :deadlock {
    @deadlocks.has_recorded(before.deadlocks, @kernel, task, lock.index)
  } else {
    identical(@deadlocks, before.deadlocks)
  }
}
