// Bounded mailboxes. A message is accepted when it enters the mailbox or reaches a receiver.
//
// Senders only wait while a mailbox is full, and receivers only while it's empty. So there's never
// room for a newcomer to get ahead of a task that's waiting.
part of punctual

pub data MailboxFull { mailbox: MailboxId }

MailboxFull is Shown {
  fn text(self) -> Text { "mailbox {@mailbox.index} is full" }
}

// With a capacity of 0, a message only passes when a sender and a receiver meet.
pub fn Setup.add_mailbox(edit self, take name: Text, capacity: Size) -> MailboxId {
  claim result.index == old @mailboxes.size and @mailboxes[result.index].capacity() == capacity
  claim result == @names.mailbox_id(result.index)

  @mailboxes.push(Ring<Message>.new(capacity))
  index = @names.mailboxes.push(name)
  @names.mailbox_id(index)
}

pub fn Scheduler.mailbox_name(self, mailbox: MailboxId) -> Str {
  @names.mailboxes.at(@names.mailbox(mailbox))
}

// Returns how many messages are in the mailbox, waiting for a receiver.
pub fn Scheduler.message_count(self, mailbox: MailboxId) -> Size {
  claim result == @mailboxes[mailbox.index].items().size

  @mailboxes[@names.mailbox(mailbox)].size
}

// Sends a message from outside the tasks, between runs, as an interrupt would. It can't wait.
pub fn Scheduler.post(edit self, mailbox: MailboxId, take message: Message) fails MailboxFull {
  claim @has_offered(old self, nobody, mailbox.index, message, succeeds)
  claim identical(@deadlocks, old @deadlocks) and identical(@job_logs, old @job_logs)

  if @offer(@names.mailbox(mailbox), message) is not none { fail MailboxFull { mailbox } }
}

// Gives the message to a waiting receiver, or else stores it. Returns it if there's no room.
inline fn Scheduler.offer(edit self, index: u32, take message: Message) -> Message? {
  proved require index < @mailboxes.size
  claim @has_offered(old self, nobody, index, message, result is none)
  claim if result is some(refused) { identical(refused, message) and identical(self, old self) }

  if @kernel.first_waiter(:receiving, index) is some(receiver) {
    @kernel.wake_at_mailbox(receiver, :receiving, index)
    @contexts[receiver].outcome = :received(message)
    return none
  }

  if @mailboxes[index].is_full() { return message }
  @mailboxes[index].push(message)
  none
}

inline fn Scheduler.send(
  edit self,
  task: u32,
  index: u32,
  take message: Message,
  timeout: Timeout,
) {
  proved require @kernel.can_act(task) and index < @mailboxes.size
  claim @has_sent(old self, task, index, message) and @waits_as_asked(task, timeout)
  claim @is_ready_or_waits_for(task, :sending, index)

  refused = @offer(index, message) else {
    @contexts[task].outcome = :sent
    return
  }

  // While a sender waits, its message is kept in this outcome.
  @contexts[task].outcome = :unsent(refused)
  if timeout is not :after(0) { @wait_for_room(task, index, timeout) }
}

// Few sends have to wait, so this keeps the code for it out of the run loop.
fn Scheduler.wait_for_room(edit self, task: u32, index: u32, timeout: Timeout) {
  proved require @kernel.can_act(task) and index < @mailboxes.size and timeout != :after(0)
  proved require @outcome(task) is :unsent(_) and @mailboxes[index].is_full()
  claim @kernel.changes_only(old @kernel, task, nobody) and @waits_as_asked(task, timeout)
  claim @kernel.waits_for(task, :sending, index)

  @kernel.wait_at_mailbox(task, :sending, index, timeout)
}

inline fn Scheduler.receive(edit self, task: u32, index: u32, timeout: Timeout) {
  proved require @kernel.can_act(task) and index < @mailboxes.size
  claim @has_received(old self, task, index) and @waits_as_asked(task, timeout)
  claim @is_ready_or_waits_for(task, :receiving, index)

  if @kernel.first_waiter(:sending, index) is some(sender) {
    @receive_and_admit(task, index, sender)
  } else if @mailboxes[index].pop() is some(oldest) {
    @contexts[task].outcome = :received(oldest)
  } else {
    @contexts[task].outcome = :timed_out  // `offer` replaces this if a message comes in time.
    if timeout is not :after(0) { @kernel.wait_at_mailbox(task, :receiving, index, timeout) }
  }
}

// Receives from a full mailbox, which makes room for the message of its first waiting sender.
fn Scheduler.receive_and_admit(edit self, task: u32, index: u32, sender: u32) {
  proved require @kernel.can_act(task) and index < @mailboxes.size
  proved require sender == @kernel.front(:sending, index) and sender != nobody
  claim @has_received(old self, task, index) and @kernel.activity(task) == :ready

  @kernel.wake_at_mailbox(sender, :sending, index)
  newest = match replace(edit @contexts[sender].outcome, :sent) {
    :unsent(message) => message
    else => panic("a waiting sender has its message")
  }

  if @mailboxes[index].pop() is some(oldest) {
    @mailboxes[index].push(newest)
    @contexts[task].outcome = :received(oldest)
  } else {
    @contexts[task].outcome = :received(newest)  // The mailbox has a capacity of 0.
  }
}
