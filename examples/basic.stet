import punctual { Setup }

type Role = sensor | display

fn main() {
  // A task's state is a Role here, and a message is an Int.
  var setup = Setup<Role, Int>.new()
  readings = setup.add_mailbox("readings", 4)
  _ = setup.add_task("sensor", 2, :sensor)
  _ = setup.add_task("display", 1, :display)
  var scheduler = setup.start()

  // On each turn, a task hears how its last action went, and returns its next one.
  progress = scheduler.run(35, (edit role, take turn) => match (role, turn.outcome) {
    (:sensor, :done) => :send(readings, 900 + turn.now, :forever)
    (:sensor, _) => :sleep(10)
    (:display, :received(height)) => {
      Console.print("tick {turn.now}: {height} m")
      :work(12)
    }
    (:display, _) => :receive(readings, :forever)
  })

  // A run is only stuck if no task can move. `report()` also shows who waits while others run.
  if progress == :stuck { Console.print(scheduler.report()) }
}
