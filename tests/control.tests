// Compares the benchmark's control system with the plain scheduler.
import punctual { Action, Outcome }
import /bench/control/plant { Reading, new_plant }
import ./model { Model }

// The model's messages are Ints.
fn number(reading: Reading) -> Int { Int(reading.value) * 1000 + reading.source }

fn plain_action(action: Action<Reading>) -> Action<Int> {
  match action {
    :work(ticks) => :work(ticks)
    :sleep(ticks) => :sleep(ticks)
    :sleep_until(time) => :sleep_until(time)
    :give_way => :give_way
    :lock(lock, timeout) => :lock(lock, timeout)
    :unlock(lock) => :unlock(lock)
    :send(box, reading, timeout) => :send(box, number(reading), timeout)
    :receive(box, timeout) => :receive(box, timeout)
    :close_job => :close_job
    :finish => :finish
  }
}

fn plain_outcome(outcome: Outcome<Reading>) -> Outcome<Int> {
  match outcome {
    :started => :started
    :done => :done
    :locked => :locked
    :timed_out => :timed_out
    :deadlock => :deadlock
    :sent => :sent
    :unsent(reading) => :unsent(number(reading))
    :received(reading) => :received(number(reading))
    :failed => :failed
  }
}

test "every turn of the control system agrees with the plain scheduler" {
  set_time_limit(120s)
  var (plant, scheduler) = new_plant(1)
  var model = Model.new(plant.priorities, plant.locks.size, plant.capacities, inheritance: true)

  // This is long enough for every period, and for the longest timeout.
  while model.now < 15_000 {
    until = model.now + if model.now < 7000 { 1000 } else { plant.rng.between(1, 8) }
    _ = scheduler.run(until, (edit routine, take turn) => {
      task = Int(turn.task.index)
      expect model.advance(until) == task and turn.now == model.now
      expect plain_outcome(turn.outcome) == model.tasks[task].outcome
      action = plant.resume(edit routine, turn)
      expect model.perform(task, plain_action(action))
      action
    })

    expect model.advance(until) is none
    expect plant.tasks.all(task => scheduler.priority(task) == model.tasks[task.index].priority)
  }

  expect plant.tasks.all(task => scheduler.times(task) == model.tasks[task.index].times)
}
