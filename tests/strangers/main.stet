// Gives a scheduler an id from another one, for test/strangers.sh. The arguments are the call to
// make, and the name that the other scheduler's task, lock and mailbox have.
import punctual { Action, LockId, MailboxId, Scheduler, Setup, TaskId }

data System { scheduler: Scheduler<Int, Int>, task: TaskId, lock: LockId, box: MailboxId }

fn new_system(name: Str) -> System {
  var setup = Setup<Int, Int>.new()
  task = setup.add_task(name, 1, 0)
  lock = setup.add_lock(name)
  box = setup.add_mailbox(name, 1)
  System { scheduler: setup.start(), task, lock, box }
}

fn take_action(edit scheduler: Scheduler<Int, Int>, action: Action<Int>) {
  _ = scheduler.step(0, (edit _, take _) => action)
}

fn main() {
  [call, name] = Env.args() else panic("give a call and a name")
  own = new_system("airship")
  other = new_system("{name}")
  var scheduler = copy own.scheduler
  take_action(edit scheduler, :lock(own.lock, :forever))
  match "{call}" {
    "name" => _ = scheduler.name(other.task)
    "status" => _ = scheduler.status(other.task)
    "priority" => _ = scheduler.priority(other.task)
    "state" => _ = scheduler.state(other.task)
    "times" => _ = scheduler.times(other.task)
    "jobs" => _ = scheduler.jobs(other.task)
    "lock_name" => _ = scheduler.lock_name(other.lock)
    "owner" => _ = scheduler.owner(other.lock)
    "mailbox_name" => _ = scheduler.mailbox_name(other.box)
    "message_count" => _ = scheduler.message_count(other.box)
    "post" => scheduler.post(other.box, 1)
    "stop" => scheduler.stop(other.task) catch _ {}  // It owns a lock, so it's refused.
    "lock" => take_action(edit scheduler, :lock(other.lock, :forever))
    "unlock" => take_action(edit scheduler, :unlock(other.lock))
    "send" => take_action(edit scheduler, :send(other.box, 1, :forever))
    "receive" => _ = scheduler.run(0, (edit _, take _) => :receive(other.box, :forever))
    else => panic("no such call")
  }

  Console.print("accepted {scheduler.name(own.task)}'s call")
}
