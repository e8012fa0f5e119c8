import punctual { Action, Misuse, StopRefused, Timeout, Turn }
import random { Rng }
import ./model { Model }
import ./workload { Menu, Workload, new_workload, scales_of_any_size }

fn model_of(workload: Workload, inheritance: Bool) -> Model {
  capacities = List.filled_by(workload.mailboxes.size, mailbox => mailbox)
  var model = Model.new(workload.priorities, workload.locks.size, capacities, inheritance)
  for task, schedule in workload.schedules {
    if schedule is some(periodic) { model.make_periodic(task, periodic) }
  }

  model
}

fn expect_same_state(workload: Workload, model: Model) {
  scheduler = workload.scheduler
  expect scheduler.now == model.now and scheduler.idle_ticks() == model.idle_ticks
  expect scheduler.running().map(task => Int(task.index)) == model.running()
  for task in workload.tasks {
    expect scheduler.status(task) == model.tasks[task.index].status
    expect scheduler.priority(task) == model.tasks[task.index].priority
    expect scheduler.times(task) == model.tasks[task.index].times
    expect scheduler.jobs(task) == model.tasks[task.index].jobs(model.now)
  }

  for lock in workload.locks {
    expect scheduler.owner(lock).map(task => Int(task.index)) == model.owners[lock.index]
  }

  for box in workload.mailboxes {
    expect scheduler.message_count(box) == model.mailboxes[box.index].messages.size
  }
}

// The tasks' side of a comparison. It picks each action, and gives it to the model too.
data Referee {
  model: Model,
  menu: Menu,
  rng: Rng,
  turns: Int = 0,
  // What the last turn should make the run fail with.
  misuse: Misuse? = none,
}

fn Referee.resume(edit self, until: Int, turn: Turn<Int>) -> Action<Int> {
  task = Int(turn.task.index)
  expect @misuse is none and @model.advance(until) == task
  expect turn.now == @model.now and turn.outcome == @model.tasks[task].outcome
  expect turn.release.map(time => i128(time))
    == @model.tasks[task].release(@model.tasks[task].responses.size)
  @turns += 1
  held = @menu.locks.filter(lock => @model.owners[lock.index] == task)
  action: Action<Int> = match @rng.below(100) {
    0 => :unlock(@menu.locks[@rng.below(@menu.locks.size)])
    1..=3 if not held.is_empty() => :finish
    4 | 5 => :close_job
    else => @menu.random_action(edit @rng, held, turn, @turns)
  }

  if not @model.perform(task, action) {
    @misuse = if action is :unlock(lock) {
      :unlocked_without_owning(turn.task, lock)
    } else if action is :close_job and @model.tasks[task].schedule is none {
      :closed_without_period(turn.task)
    } else {
      lock = @model.lock_to_blame(task, @menu.locks) else panic("it owns a lock")
      if action is :finish {
        :finished_while_owning(turn.task, lock)
      } else {
        :closed_while_owning(turn.task, lock)
      }
    }
  }

  action
}

// Takes a step, makes a whole run or posts a message.
fn Referee.compare_call(edit self, edit workload: Workload) {
  until = @model.now + @menu.random_run_length(edit @rng)
  {
    match @rng.below(16) {
      0 => {
        box = workload.mailboxes[@rng.below(workload.mailboxes.size)]
        var was_accepted = true
        workload.scheduler.post(box, -@turns) catch _ { was_accepted = false }
        expect was_accepted == @model.post(box, -@turns)
      }
      1 | 2 => {
        progress = workload.scheduler.run(until, (edit _, take turn) => @resume(until, turn))
        expect @model.advance(until) is none and progress == @model.progress()
      }
      else => {
        turns = @turns
        had_turn = workload.scheduler.step(until, (edit _, take turn) => @resume(until, turn))
        expect @turns == turns + Int(had_turn)
        if not had_turn { expect @model.advance(until) is none }
      }
    }
  } catch Misuse(misuse) {
    expect @misuse.take() == misuse
  }

  expect @misuse is none
  expect_same_state(workload, @model)
}

fn Referee.compare_stop(edit self, edit workload: Workload) {
  task = workload.tasks[@rng.below(workload.tasks.size)]
  if @model.stop(task.index) {
    workload.scheduler.stop(task)
  } else if @model.lock_to_blame(task.index, @menu.locks) is some(lock) {
    expect workload.scheduler.stop(task) fails StopRefused.owns_lock(task, lock)
  } else {
    expect workload.scheduler.stop(task) fails StopRefused.holds_message(task)
  }

  expect_same_state(workload, @model)
}

fn compare(edit rng: Rng, task_count: Int, scales: [Int], has_stops: Bool = false) {
  inheritance = rng.below(5) > 0
  lock_count = rng.between(1, 8)
  var workload = new_workload(edit rng, task_count, lock_count, inheritance, scales)
  menu = workload.menu(16, scales)
  var referee = Referee { model: model_of(workload, inheritance), menu, rng }
  for _ in 0..500 {
    if has_stops and rng.below(300) < task_count { referee.compare_stop(edit workload) }
    referee.compare_call(edit workload)
  }
}

test "every turn agrees with the plain scheduler" (seed: u32) {
  var rng = random.new(seed)
  task_count = rng.between(2, 12)
  compare(edit rng, task_count, [1])
}

test "every turn agrees when times are of very different sizes" (seed: u32) {
  var rng = random.new(seed)
  task_count = rng.between(2, 12)
  scales = scales_of_any_size(edit rng)
  compare(edit rng, task_count, scales)
}

test "every turn agrees among a hundred tasks" {
  var rng = random.new(each(1..=6))
  compare(edit rng, 100, [1, 50], has_stops: each(false, true))
}

test "every turn agrees when tasks are stopped" (seed: u32) {
  var rng = random.new(seed)
  task_count = rng.between(2, 20)
  scales: List<Int> = if rng.below(2) == 0 { [1] } else { scales_of_any_size(edit rng) }
  compare(edit rng, task_count, scales, has_stops: true)
}
