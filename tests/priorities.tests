// A priority's number means nothing by itself, so two systems whose priorities are in the same
// order have to behave alike. This needs no model, and so can't share a mistake with one.
import punctual { Action, Misuse, Turn }
import random
import ./workload { Workload, workload_of }

// Returns the turn, if there was one, and what it failed with.
fn take_step(
  edit workload: Workload,
  until: Int,
  choose: fn(Turn<Int>) -> Action<Int>,
) -> (Turn<Int>?, Misuse?) {
  var taken: Turn<Int>? = none
  _ = workload.scheduler.step(until, (edit _, take turn) => {
    taken = turn
    choose(turn)
  }) catch misuse {
    return (taken, misuse)
  }

  (taken, none)
}

test "only the order of the priorities matters" (seed: u32) {
  var rng = random.new(seed)
  levels = List.filled_by(8, _ => rng.below(3))
  numbers = [rng.between(1, 63), rng.between(64, 4094), 4095]
  inheritance = rng.below(4) > 0
  var low = workload_of(levels, List.filled(8, none), 5, inheritance)
  var high = workload_of(levels.map(level => numbers[level]), low.schedules, 5, inheritance)
  menu = low.menu(16, [1])
  for message in 0..500 {
    until = low.scheduler.now + menu.random_run_length(edit rng)
    var action = Action<Int>.finish
    told = take_step(edit low, until, turn => {
      held = menu.locks.filter(lock => high.scheduler.owner(lock) == turn.task)
      if held.size < 2 or rng.below(4) > 0 {
        action = menu.random_action(edit rng, held, turn, message)
      }

      action
    })

    expect take_step(edit high, until, _ => action) == told
    for task in low.tasks {
      expect high.scheduler.priority(task) == numbers[low.scheduler.priority(task)]
    }
  }
}
