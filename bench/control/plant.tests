// How many owners stand between a task and the processor.
fn chain_length(scheduler: Scheduler<Routine, Reading>, task: TaskId) -> Int {
  :locking(lock) = scheduler.status(task) else return 0
  1 + chain_length(scheduler, scheduler.owner(lock) else panic("a task waits for a free lock"))
}

test "the plant is as busy and as contended as it's meant to be" {
  var (plant, scheduler) = new_plant(1)
  var busy_ticks = 0, waits = 0, longest_chains = [0; 9]
  ticks = 100_000
  for until in 1..=ticks {
    var last: TaskId? = none
    while scheduler.step(until, (edit routine, take turn) => {
      last = turn.task
      plant.resume(edit routine, turn)
    }) {
      task = last else panic("a turn was taken")
      waits += Int(scheduler.status(task) is :locking(_) | :sending(_) | :receiving(_))
    }

    busy_ticks += Int(scheduler.running() is not none)
    if until % 100 == 0 {
      longest_chains[plant.tasks.map(task => chain_length(scheduler, task)).max() else 0] += 1
    }
  }

  expect 75 <= busy_ticks * 100 / ticks <= 85
  expect 2 <= plant.tally.timeouts * 100 / waits <= 7
  expect longest_chains[2..].sum() * 2 > longest_chains.sum() and longest_chains[5] > 0
}
