import punctual { Action, MailboxId, Schedule, Setup, Turn }

type Role = radio | ballast

// In each job the radio passes on an order, and ballast control waits up to 8 ticks for it.
fn resume(role: Role, turn: Turn<Int>, orders: MailboxId) -> Action<Int> {
  match (role, turn.outcome) {
    (:radio, :started | :done) => :send(orders, 900, :forever)
    (:ballast, :started | :done) => :receive(orders, :after(8))
    else => :close_job
  }
}

fn main() {
  var setup = Setup<Role, Int>.new()
  orders = setup.add_mailbox("orders", 1)
  schedule = Schedule { period: 10, deadline: 5 }
  radio = setup.add_periodic_task("radio", 1, :radio, schedule)
  ballast = setup.add_periodic_task("ballast", 2, :ballast, schedule)
  var scheduler = setup.start()

  _ = scheduler.run(45, (edit role, take turn) => resume(role, turn, orders))
  scheduler.stop(radio)
  _ = scheduler.run(99, (edit role, take turn) => resume(role, turn, orders))

  for task in [radio, ballast] {
    jobs = scheduler.jobs(task) else panic("both tasks are periodic")
    counts = "{jobs.late} of {jobs.closed} jobs late, {jobs.overdue} overdue"
    Console.print("{scheduler.name(task)}: {counts}")
  }
}
