import punctual { Action, MailboxFull, Outcome }
import ./scripts { follow, new_setup, script, timeline }

test "messages arrive in order, and a sender waits while the mailbox is full" {
  capacity = each(0..=3)
  var setup = new_setup()
  box = setup.add_mailbox("box", capacity)
  sender = setup.add_task("s", 2, script(["a", "b", "c"].map(text => :send(box, text, :forever))))
  receive = Action<Text>.receive(box, :forever)
  receiver =
    setup.add_task("r", 1, script([:work(1), receive, :work(1), receive, :work(1), receive]))
  var scheduler = setup.start()
  expect scheduler.run(3, follow) == :finished
  expect scheduler.state(sender).told
    == [1, 2, 3].map(n => (max(n - capacity, 0), Outcome<Text>.sent))
  expect scheduler.state(receiver).told.filter(told => told.1 is not :done)
    == [(1, :received("a")), (2, :received("b")), (3, :received("c"))]
}

test "a message that found no room in time comes back, and is never delivered" {
  timeout = each(0, 4)
  var setup = new_setup()
  box = setup.add_mailbox("box", 1)
  both = script([:send(box, "a", :after(timeout)), :send(box, "b", :after(timeout))])
  sender = setup.add_task("s", 2, both)
  late = script([:sleep(4), :receive(box, :after(0)), :receive(box, :after(timeout))])
  receiver = setup.add_task("r", 3, late)
  var scheduler = setup.start()
  expect scheduler.run(9, follow) == :finished
  expect scheduler.state(sender).told == [(0, :sent), (timeout, :unsent("b"))]
  expect scheduler.state(receiver).told[1..] == [(4, :received("a")), (4 + timeout, :timed_out)]
}

test "a message wakes the most urgent receiver, which preempts the sender" {
  var setup = new_setup()
  box = setup.add_mailbox("box", 4)
  _ = setup.add_task("m", 2, script([:receive(box, :forever), :work(1)]))
  _ = setup.add_task("h", 3, script([:sleep(1), :receive(box, :forever), :work(1)]))
  twice = script([:work(2), :send(box, "a", :forever), :work(1), :send(box, "b", :forever)])
  _ = setup.add_task("s", 1, twice)
  var scheduler = setup.start()
  expect timeline(edit scheduler, 5) == "sshsm"
}

test "a receiver that inherits moves up the mailbox's queue" {
  var setup = new_setup()
  box = setup.add_mailbox("box", 1)
  lock = setup.add_lock("lock")
  middle = setup.add_task("middle", 2, script([:receive(box, :forever)]))
  low = setup.add_task("low", 1, script([
    :lock(lock, :forever),
    :receive(box, :forever),
    :sleep(9),
  ]))
  _ = setup.add_task("high", 3, script([:sleep(1), :lock(lock, :forever)]))
  var scheduler = setup.start()
  _ = scheduler.run(1, follow)
  scheduler.post(box, "a")
  expect scheduler.running() == low and scheduler.status(middle) == :receiving(box)
}

test "a post from outside frees a stuck task, and is refused if there's no room" {
  var setup = new_setup()
  box = setup.add_mailbox("box", 1)
  task = setup.add_task("r", 1, script([:receive(box, :forever)]))
  var scheduler = setup.start()
  expect scheduler.run(7, follow) == :stuck
  scheduler.post(box, "a")
  scheduler.post(box, "b")
  expect scheduler.post(box, "c") fails MailboxFull { mailbox: box }
  expect "{MailboxFull { mailbox: box }}" == "mailbox 0 is full"
  expect scheduler.run(7, follow) == :finished and scheduler.message_count(box) == 1
  expect scheduler.state(task).told == [(7, :received("a"))]
}

test "a mailbox with a capacity of 0 only accepts a post while a receiver waits" {
  var setup = new_setup()
  box = setup.add_mailbox("box", 0)
  task = setup.add_task("r", 1, script([:sleep(2), :receive(box, :forever)]))
  var scheduler = setup.start()
  _ = scheduler.run(1, follow)
  expect scheduler.post(box, "7") fails MailboxFull { mailbox: box }
  expect scheduler.run(2, follow) == :stuck and scheduler.message_count(box) == 0
  scheduler.post(box, "8")
  expect scheduler.post(box, "9") fails MailboxFull { mailbox: box }
  expect scheduler.message_count(box) == 0
  expect scheduler.run(3, follow) == :finished and scheduler.message_count(box) == 0
  expect scheduler.state(task).told == [(2, :done), (2, :received("8"))]
}
