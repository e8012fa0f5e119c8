# Notes

## Open questions about the spec
None.

## What must always hold
1. The task that runs is always a most urgent ready one.
2. A task's priority is what a recalculation from scratch would give: the highest of its own and that of every task waiting on it, through any chain of locks.
3. No lock has two owners.
4. A message that was accepted is never lost, duplicated or reordered.
5. Tasks never hang in a cycle of locks, and a wait never outlasts its timeout.
6. Nothing is allocated after startup, apart from the text of the report and of the timing table.
7. Every tick is counted exactly once. Each task's six times add up to the clock, and so do all the running times plus the idle time.
8. No job is lost or counted twice, and each one closed is late just if its response exceeds its deadline.
9. The figures are the same whether the clock got there in one run, in many, or by steps.
10. A stopped task never has another turn.
11. A refused stop changes nothing.
12. An overdue job only stops being counted as overdue by being closed.
13. What the demo records of each tick is what the tasks did in that tick, so it adds up to the timing table.

## Other rules
- Equal priorities aren't time-sliced. A task that wakes or gives way goes behind its equals, and one that's preempted keeps its place.
- A ready task whose priority rises or falls goes in front of its new equals.
- Locks and mailboxes serve their most urgent waiter, counting what it inherits. Among equals, they serve the one that has waited longest.
- A released lock belongs to that waiter at once, even before it runs.
- Sleeps and timeouts that end at a tick do so before any turn at that tick, in the order they began. So a lock or a message that comes exactly at a timeout is too late.
- `:sleep(0)`, and `:sleep_until` a tick that has come, don't give way.
- A request for a lock that would close a cycle is refused at once and reported, even if a timeout would have broken the cycle.
- Locks aren't recursive, so asking for one that you own is a deadlock. A request with `:after(0)` never waits, so it's told `:timed_out`, and never `:deadlock`.
- If a task tries to finish or to close a job while it owns several locks, or a stop is refused for them, the failure names the one with the most urgent waiter, or among equals the one that it has owned longest. Any waiter counts for more than none, and with inheritance off, none counts.
- Only locks pass on priority. Waiting on a mailbox raises nobody's.
- Messages leave a mailbox in the order it accepted them, so each of several receivers sees its own in that order. A receiver can be preempted after it has taken a message, so a more urgent one may act on a later message first.
- A refused `post` drops its message, though a refused `:send` hands it back. A caller that wants to try again has to keep a copy, so a message of a `unique` type is gone.
- A mailbox with a capacity of 0 passes a message only when a sender and a receiver meet.
- `run` always leaves the clock at `until`, even if the tasks finished or got stuck earlier, unless it fails.
- A task whose deadline or next release is past the clock's last tick isn't stuck. `run` says `:ongoing`, where `:forever` gives `:stuck`.
- An id is refused unless the names of its kind, up to its own, were the same or have the same 32-bit hash, as "costarring" and "liquid" do. So a twin scheduler accepts it.
- `start` doesn't use its Setup up, so one Setup can be started both with and without inheritance. What's added to it afterward isn't in the scheduler that has started, which refuses its id.
- The ten million events that take seconds are turns under a busy load. Ten million that each raise and lower a chain of 300 tasks may take a minute or two.
- A periodic task's sleep until its first release begins before any turn, in the order added. With a first release of 0 it doesn't sleep, and keeps its place among the tasks that aren't periodic.
- A job ends when it's closed, unless the task has done nothing but unlock since that job's last work, and then it ended when the work did. Every other action counts as doing something, even `:sleep(0)` or a refused request. A misuse doesn't, and nor does a turn in which your function fails.
- `:work(0)` counts as a job's last work, and ends at the tick when it's asked for. So a job that works 0, unlocks and is then preempted ended before that.
- A task that isn't periodic and tries to close a job is blamed for that, whatever locks it owns.
- A periodic task that's stopped before it finishes goes on falling behind, even if its job's work was done or its first release hadn't come.
- A wait for a lock ends when the lock is handed over or the timeout comes. From then until the task runs, it counts as ready.
- A stop is refused while the task holds a message that it hasn't been told of, however long it's kept from the turn that would tell it.
- A task owns a lock that was handed to it before it's told so, and can't be stopped until it unlocks. If it also holds a message, the refusal names the lock.
- A stopped task's message stays in the mailbox if it had been accepted. One that hadn't is dropped, even if the send had timed out and the task was about to get it back.
