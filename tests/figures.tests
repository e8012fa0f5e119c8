// What must hold of the figures in any system. This needs no model, and so can't share a mistake
// with one.
import punctual { Action, Jobs, LockId, Times, Turn }
import random { Rng }
import ./workload { Menu, Workload, new_workload }

// The tasks' side of a run. Given the same turns, it takes the same actions.
data Crew {
  menu: Menu,
  rng: Rng,
  wanted: Map<Int, LockId> = Map(),
  // By task, the ticks of work that it has asked for, and the jobs that it has closed.
  work: Map<Int, Int> = Map(),
  closings: Map<Int, Int> = Map(),
  stopped: Set<Int> = Set(),
}

fn Crew.resume(edit self, edit held: List<LockId>, turn: Turn<Int>) -> Action<Int> {
  task = turn.task.index
  if turn.outcome is :locked and @wanted.get(task) is some(lock) { held.push(lock) }
  action = @menu.random_action(edit @rng, held, turn, 0)
  match action {
    :lock(lock, _) => @wanted[task] = lock
    :unlock(lock) => held.retain(other => other != lock)
    :work(ticks) => @work.get_or_insert(task, 0) += ticks
    :close_job | :finish => @closings.increment(task)
    else => {}
  }

  action
}

fn new_system(edit rng: Rng) -> (Workload, Crew) {
  inheritance = rng.below(4) > 0
  task_count = rng.between(1, 10)
  workload = new_workload(edit rng, task_count, 3, inheritance, [1])
  menu = workload.menu(16, [1])
  (workload, Crew { menu, rng })
}

fn run_to(edit workload: Workload, edit crew: Crew, until: Int) {
  _ = workload.scheduler.run(until, (edit held, take turn) => crew.resume(edit held, turn))
}

fn try_to_stop(edit workload: Workload, edit crew: Crew, index: Int) {
  task = workload.tasks[index]
  if workload.scheduler.status(task) != :finished {
    workload.scheduler.stop(task) catch _ { return }
    crew.stopped.add(index)
  }
}

// This also checks that they add up.
fn figures(workload: Workload, crew: Crew) -> (Int, List<(Times, Jobs?)>) {
  scheduler = workload.scheduler
  rows = workload.tasks.map(task => (scheduler.times(task), scheduler.jobs(task)))
  expect rows.sum(((times, _)) => times.running) + scheduler.idle_ticks() == scheduler.now
  for task, (times, jobs) in rows {
    Times { running, ready, locking, at_mailbox, sleeping, finished, longest_lock_wait } = times
    expect running + ready + locking + at_mailbox + sleeping + finished == scheduler.now
    expect longest_lock_wait <= locking

    // Only its latest work can be unfinished, and that's at most 3 ticks.
    is_all_done = finished > 0 and not crew.stopped.has(task)
    expect 0 <= (crew.work.get(task) else 0) - running <= if is_all_done { 0 } else { 3 }
    if jobs is some(periodic) { expect periodic.closed == (crew.closings.get(task) else 0) }
  }

  (scheduler.idle_ticks(), rows)
}

test "the figures add up, and are the same after one run, many runs or steps" (seed: u32) {
  var rng = random.new(seed)
  (workload, crew) = new_system(edit rng)
  compare_ways(edit rng, workload, crew)
}

test "the figures still add up, and are still the same, once tasks have been stopped" (seed: u32) {
  var rng = random.new(seed)
  var (workload, crew) = new_system(edit rng)
  for _ in 0..3 {
    until = workload.scheduler.now + rng.below(30)
    run_to(edit workload, edit crew, until)
    index = rng.below(workload.tasks.size)
    try_to_stop(edit workload, edit crew, index)
  }

  compare_ways(edit rng, workload, crew)
}

fn compare_ways(edit rng: Rng, workload: Workload, crew: Crew) {
  var many = copy workload, many_crew = copy crew
  var stepped = copy workload, stepped_crew = copy crew
  for _ in 0..4 {
    until = many.scheduler.now + rng.between(1, 100)
    var one = copy workload, one_crew = copy crew
    run_to(edit one, edit one_crew, until)
    while many.scheduler.now < until {
      next = min(many.scheduler.now + rng.below(4), until)
      run_to(edit many, edit many_crew, next)
      _ = figures(many, many_crew)
    }

    while stepped.scheduler.step(
      until,
      (edit held, take turn) => stepped_crew.resume(edit held, turn),
    ) {
      _ = figures(stepped, stepped_crew)
    }

    expect figures(many, many_crew) == figures(one, one_crew)
    expect figures(stepped, stepped_crew) == figures(one, one_crew)
  }
}
