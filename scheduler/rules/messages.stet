// Which messages are accepted, and that each is delivered once and in order.
//
// `advance_to_next_turn` and `stop` also claim that they move no accepted message, and the
// Scheduler type that a task only waits at a mailbox while that's full, or empty.
part of punctual

// No message is lost, duplicated or reordered. `Scheduler.act` claims this of every action.
spec fn Scheduler.keeps_messages_in_order(
  self,
  before: Scheduler<Task, Message>,
  task: u32,
  action: Action<Message>,
) -> Bool {
  require @has_setup_of(before) and task < @task_count()

  match action {
    :send(mailbox, message, _) => @has_sent(before, task, mailbox.index, message)
    :receive(mailbox, _) => @has_received(before, task, mailbox.index)
    else => identical(@mailboxes, before.mailboxes) and every other in 0..@task_count() {
      identical(@outcome(other), before.outcome(other))
        or not (is_mail(@outcome(other)) or is_mail(before.outcome(other)))
    }
  }
}

// A sender is told `:sent` if its message was accepted, and otherwise has that message back.
spec fn Scheduler.has_sent(
  self,
  before: Scheduler<Task, Message>,
  task: u32,
  mailbox: u32,
  message: Message,
) -> Bool {
  task < @task_count() and match @outcome(task) {
    :sent => @has_offered(before, task, mailbox, message, true)
    :unsent(refused) =>
      @has_offered(before, task, mailbox, message, false) and identical(refused, message)
    else => false
  }
}

// A message is accepted just if there's room or a receiver. What was in the mailbox, and then that
// message, is what the first receiver has been given, and then what's in the mailbox now. `post`
// claims this too.
spec fn Scheduler.has_offered(
  self,
  before: Scheduler<Task, Message>,
  sender: u32,
  mailbox: u32,
  message: Message,
  is_accepted: Bool,
) -> Bool {
  if not (@has_setup_of(before) and mailbox < @mailboxes.size) { return false }
  receiver = before.kernel.front(:receiving, mailbox)
  accepted: [Message?] = if is_accepted { [some(message)] } else { [] }
  is_accepted == (receiver != nobody or before.has_room(mailbox))
    and identical(
      before.mailboxes[mailbox].items() + accepted,
      @received_by(receiver) + @mailboxes[mailbox].items(),
    )
    and (receiver == nobody or @outcome(receiver) is :received(_))
    and @only_affects(before, sender, receiver, nobody, mailbox)
}

// What was in the mailbox, and then the first waiting sender's message, is what the task has been
// given, and then what's in the mailbox now. It's only given nothing if there was nothing.
spec fn Scheduler.has_received(
  self,
  before: Scheduler<Task, Message>,
  task: u32,
  mailbox: u32,
) -> Bool {
  if not (@has_setup_of(before) and mailbox < @mailboxes.size and task < @task_count()) {
    return false
  }

  sender = before.kernel.front(:sending, mailbox)
  offered = before.mailboxes[mailbox].items() + before.unsent_by(sender)
  identical(offered, @received_by(task) + @mailboxes[mailbox].items())
    and (if offered.size == 0 {
      @outcome(task) is :timed_out
    } else {
      @outcome(task) is :received(_)
    })
    and (sender == nobody or @outcome(sender) is :sent)
    and @only_affects(before, task, sender, nobody, mailbox)
}

// This doesn't call `is_full`, since a slip there would then change the code and its claims alike.
spec fn Scheduler.has_room(self, mailbox: u32) -> Bool {
  require mailbox < @mailboxes.size

  @mailboxes[mailbox].size < @mailboxes[mailbox].capacity()
}

spec fn Scheduler.received_by(self, task: u32) -> [Message?] {
  if task < @task_count() and @outcome(task) is :received(message) { [some(message)] } else { [] }
}

spec fn Scheduler.unsent_by(self, task: u32) -> [Message?] {
  if task < @task_count() and @outcome(task) is :unsent(message) { [some(message)] } else { [] }
}

spec fn is_mail<Message: Owned>(outcome: Outcome<Message>) -> Bool {
  outcome is :sent | :unsent(_) | :received(_)
}
