# Notes

## Open questions about the spec
None.

## What must always hold
1. The task that runs is always a most urgent ready one.
2. A task's priority is what a recalculation from scratch would give: the highest of its own and that of every task waiting on it, through any chain of locks.
3. No lock has two owners.
4. A message that was accepted is never lost, duplicated or reordered.
5. Tasks never hang in a cycle of locks, and a wait never outlasts its timeout.
6. Nothing is allocated after startup, apart from the text of the report and of the timing table.
7. Every tick is counted exactly once. Each task's six times add up to the clock, and so do all the running times plus the idle time.
8. No job is lost or counted twice, and each one closed is late just if its response exceeds its deadline.
9. The figures are the same whether the clock got there in one run, in many, or by steps.
10. A stopped task never has another turn.
11. A refused stop changes nothing.
12. An overdue job only stops being counted as overdue by being closed.
13. What the demo records of each tick is what the tasks did in that tick, so it adds up to the timing table.

## Other rules
### Who runs
- Equal priorities aren't time-sliced. A task that wakes or gives way goes behind its equals, one that's preempted keeps its place, and a ready one whose priority rises or falls goes in front of its new equals. `:sleep(0)`, and `:sleep_until` a tick that has come, don't give way.
- Sleeps and timeouts that end at a tick do so before any turn at that tick, in the order they began. So a lock or a message that comes exactly at a timeout is too late.
- A periodic task's sleep until its first release begins before any turn, in the order added. With a first release of 0 it doesn't sleep, and keeps its place among the tasks that aren't periodic.

### Locks and mailboxes
- Locks and mailboxes serve their most urgent waiter, counting what it inherits, and among equals the one that has waited longest. Waiting on a mailbox raises nobody's priority.
- A lock that's unlocked belongs to its next owner at once, before that task is told so. A wait for a lock ends there or at its timeout, and the task counts as ready from then until it runs.
- A request for a lock is a deadlock even if a timeout would have broken the cycle, and so is one for a lock that the task owns. A request with `:after(0)` never waits, so it's told `:timed_out`, and never `:deadlock`.
- If a task tries to finish or to close a job while it owns several locks, or a stop is refused for them, the failure names the one with the most urgent waiter, or among equals the one that it has owned longest. Any waiter counts for more than none, and with inheritance off, none counts.
- Messages leave a mailbox in the order it accepted them, so each of several receivers sees its own in that order. A receiver can be preempted after it has taken a message, so a more urgent one may act on a later message first.
- A mailbox with a capacity of 0 passes a message only when a sender and a receiver meet.

### Jobs
- In deciding when a job ended, even `:sleep(0)` or a refused request counts as doing something since its last work. A misuse doesn't, and nor does a turn in which your function fails. `:work(0)` counts as work that ends at the tick when it's asked for.
- A task that isn't periodic and tries to close a job is blamed for that, whatever locks it owns.

### Stopping
- A stop takes the task as it stands, even if its next turn would have changed that. A job whose work is done stays open, and falls overdue like those that aren't released yet. A message whose send has timed out is dropped, though one that was accepted stays in the mailbox. If the task both owns a lock and holds a message, the refusal names the lock.

### Setups and runs
- `start` doesn't use its Setup up. What's added to the Setup afterward isn't in the scheduler that has started, which refuses its id.
- A task whose sleep, timeout or wait for its next release ends past the clock's last tick isn't stuck. `run` says `:ongoing`, where `:forever` gives `:stuck`.
- The ten million events that take seconds are turns under a busy load. Ten million that each raise and lower a chain of 300 tasks may take a minute or two.
