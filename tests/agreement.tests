import punctual { Action, Misuse }
import random
import ./model { Model, PlainMailbox, PlainTask }
import ./workload { Menu, Workload, new_workload }

fn model_of(workload: Workload, inheritance: Bool) -> Model {
  Model {
    inheritance,
    tasks: workload.priorities.map(priority => PlainTask { own_priority: priority, priority }),
    line: List.filled_by(workload.tasks.size, task => task),
    owners: List.filled(workload.locks.size, none),
    mailboxes: List.filled_by(workload.mailboxes.size, capacity => PlainMailbox { capacity }),
  }
}

fn expect_same_state(workload: Workload, model: Model) {
  scheduler = workload.scheduler
  expect scheduler.now == model.now
  expect scheduler.running().map(task => Int(task.index)) == model.running()
  for task in workload.tasks {
    expect scheduler.status(task) == model.tasks[task.index].status
    expect scheduler.priority(task) == model.tasks[task.index].priority
  }

  for lock in workload.locks {
    expect scheduler.owner(lock).map(task => Int(task.index)) == model.owners[lock.index]
  }

  for box in workload.mailboxes {
    expect scheduler.message_count(box) == model.mailboxes[box.index].messages.size
  }
}

test "every turn agrees with the plain scheduler" (seed: u32) {
  var rng = random.new(seed)
  inheritance = rng.below(5) > 0
  task_count = rng.between(2, 12)
  lock_count = rng.between(1, 8)
  var workload = new_workload(edit rng, task_count, lock_count, inheritance)
  var model = model_of(workload, inheritance)
  menu = Menu { locks: workload.locks, mailboxes: workload.mailboxes, patience: 16 }
  for message in 0..500 {
    until = model.now + rng.below(8)
    task = model.advance(until)
    if task is some(index) {
      held = workload.locks.filter(lock => model.owners[lock.index] == index)
      action: Action<Int> = match rng.below(100) {
        0 => :unlock(workload.locks[rng.below(lock_count)])
        1 if not held.is_empty() => :finish
        else => menu.random_action(edit rng, held, model.now, message)
      }

      outcome = model.tasks[index].outcome
      is_allowed = model.perform(index, action)
      was_allowed = workload.scheduler.step(until, (edit _, take turn) => {
        expect turn.task.index == index and turn.now == model.now and turn.outcome == outcome
        action
      }) catch Misuse(_) {
        false
      }

      expect was_allowed == is_allowed
    } else {
      expect not workload.scheduler.step(until, (edit _, take _) => panic("no turn was due"))
    }

    expect_same_state(workload, model)
  }
}
