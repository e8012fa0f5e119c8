// Bounded mailboxes. A message is accepted when it enters the mailbox or reaches a receiver.
part of punctual

pub type MailboxId { pub readonly index: u32 }

MailboxId is Equal

// Senders only wait while it's full, and receivers only while it's empty. So there's never room for
// a newcomer to get ahead of a task that's waiting.
type Mailbox<Message: Owned> { messages: Ring<Message> }

pub data MailboxFull { mailbox: MailboxId }

MailboxFull is Shown {
  fn text(self) -> Text { "mailbox {@mailbox.index} is full" }
}

// With a capacity of 0, a message only passes when a sender and a receiver meet.
pub fn Setup.add_mailbox(edit self, take name: Text, capacity: Size) -> MailboxId {
  id = MailboxId { index: u32(@mailboxes.size) }
  @mailboxes.push(Mailbox { messages: Ring<Message>.new(capacity) })
  @mailbox_names.push(name)
  id
}

pub fn Scheduler.mailbox_name(self, mailbox: MailboxId) -> Str { @mailbox_names.at(mailbox.index) }

// Returns how many messages are in the mailbox, waiting for a receiver.
pub fn Scheduler.message_count(self, mailbox: MailboxId) -> Size {
  @mailboxes[mailbox.index].messages.size
}

// Sends a message from outside the tasks, between runs, as an interrupt would. It can't wait.
pub fn Scheduler.post(edit self, mailbox: MailboxId, take message: Message) fails MailboxFull {
  if @offer(mailbox.index, message) is not none { fail MailboxFull { mailbox } }
}

// Gives the message to a waiting receiver, or else stores it. Returns it if there's no room.
inline fn Scheduler.offer(edit self, index: u32, take message: Message) -> Message? {
  receivers = @wait_queue(:receiving, index)
  edit mailbox = @mailboxes[index]
  if @waits.first(receivers) is some(receiver) {
    @waits.pop(receivers)
    @processor.wake(receiver)
    @contexts[receiver].outcome = :received(message)
    return none
  }

  if mailbox.messages.is_full() { return message }
  mailbox.messages.push(message)
  none
}

// While a sender waits, its message is kept in its `:unsent` outcome.
inline fn Scheduler.send(
  edit self,
  task: u32,
  index: u32,
  take message: Message,
  timeout: Timeout,
) -> Outcome<Message> {
  refused = @offer(index, message) else return :sent
  if timeout is not :after(0) { @wait_for_room(task, index, timeout) }
  :unsent(refused)
}

// Few sends have to wait, so this keeps the code for it out of the run loop.
fn Scheduler.wait_for_room(edit self, task: u32, index: u32, timeout: Timeout) {
  @wait(task, :sending, index, timeout)
}

inline fn Scheduler.receive(
  edit self,
  task: u32,
  index: u32,
  timeout: Timeout,
) -> Outcome<Message> {
  if @mailboxes[index].messages.pop() is some(oldest) {
    if @accept_from_sender(index) is some(newest) { @mailboxes[index].messages.push(newest) }
    return :received(oldest)
  }

  // A sender only waits at an empty mailbox if its capacity is 0.
  if @accept_from_sender(index) is some(message) { return :received(message) }
  if timeout is not :after(0) { @wait(task, :receiving, index, timeout) }
  :timed_out  // `offer` replaces this if a message comes in time.
}

// Wakes the most urgent waiting sender, if there is one, and returns its message.
inline fn Scheduler.accept_from_sender(edit self, index: u32) -> Message? {
  @take_message_from(try @waits.first(@wait_queue(:sending, index)), index)
}

fn Scheduler.take_message_from(edit self, sender: u32, index: u32) -> Message {
  @waits.pop(@wait_queue(:sending, index))
  @processor.wake(sender)
  match replace(edit @contexts[sender].outcome, :sent) {
    :unsent(message) => message
    else => panic("a waiting sender has its message")
  }
}
