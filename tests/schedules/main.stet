// Adds a periodic task with the period, first release and deadline that it's given, for
// test/schedules.sh.
import punctual { Schedule, Setup }

fn main() {
  numbers = Env.args().filter_map(arg => arg.to_int())
  [period, first_release, deadline] = numbers else panic("give three numbers")
  var setup = Setup<Int, Int>.new()
  _ = setup.add_periodic_task("task", 1, 0, Schedule { period, first_release, deadline })
  var scheduler = setup.start()
  _ = scheduler.run(3, (edit _, take _) => :close_job)
  Console.print("accepted")
}
