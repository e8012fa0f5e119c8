import punctual { Action, Schedule, Setup }

// A task's state is the actions that make up each of its jobs, and which of them comes next.
type Routine { actions: List<Action<Int>>, position: Int = 0 }

fn Routine.next_action(edit self) -> Action<Int> {
  action = @actions[@position]
  @position = (@position + 1) % @actions.size
  action
}

fn main() {
  var setup = Setup<Routine, Int>.new()
  air = setup.add_lock("air data")
  trim = Routine { actions: [:lock(air, :forever), :work(2), :unlock(air), :close_job] }
  decode = Routine { actions: [:work(12), :close_job] }
  draw = Routine { actions: [:lock(air, :forever), :work(6), :unlock(air), :close_job] }

  often = Schedule { period: 20, first_release: 1, deadline: 10 }
  sometimes = Schedule { period: 50, first_release: 2, deadline: 25 }
  seldom = Schedule { period: 100, deadline: 100 }

  // A larger priority is more urgent.
  tasks = [
    setup.add_periodic_task("ballast", 3, trim, often),
    setup.add_periodic_task("radio", 2, decode, sometimes),
    setup.add_periodic_task("chart", 1, draw, seldom),
  ]

  for inheritance in [false, true] {
    var scheduler = setup.start(inheritance)
    _ = scheduler.run(1000, (edit routine, take _) => routine.next_action())

    Console.print(if inheritance { "With inheritance:" } else { "Without inheritance:" })
    for task in tasks {
      jobs = scheduler.jobs(task) else panic("every task here is periodic")
      counts = "{jobs.late} of {jobs.closed} jobs late, {jobs.overdue} overdue"
      worst = jobs.responses.map(responses => "{responses.worst} ticks") else "unknown"
      Console.print("  {scheduler.name(task)}: {counts}, worst response {worst}")
    }
  }
}
