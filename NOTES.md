# Notes

## Open questions about the spec
- **Should a cycle of lock waits be allowed when a timeout would break it?** It isn't. The request that would close the cycle is refused at once and reported, whatever its timeout.
- **What does "never reordered" mean for a mailbox with several receivers?** Messages leave the mailbox in the order it accepted them, so each receiver sees its own in that order. A receiver can be preempted after it has taken a message, so a more urgent one may act on a later message first.
- **Is an id from a twin scheduler a stranger's?** It isn't. A Setup has nothing unique to mark its ids with, short of a port that every user would have to grant. So an id is refused unless the names of its kind, up to its own, were the same or have the same 32-bit hash, as "costarring" and "liquid" do.
- **Should a refused `post` hand its message back?** It doesn't, though a refused `:send` does. A caller that wants to try again has to keep a copy, so a message of a `unique` type is gone. `MailboxFull` could carry it, but would then need a type parameter.
- **Should `start` use its Setup up?** It doesn't, so one Setup can be started both with and without inheritance. But what's added to it afterward isn't in the scheduler that has started, and the only sign is that its id is refused. A `unique` Setup would rule out both.
- **Is a task stuck if its deadline is past the clock's last tick?** It isn't. `:after(Int.max_value())` that's asked for after tick 0 can never run out, but `run` says `:ongoing`, where `:forever` gives `:stuck`.
- **Do ten million events have to take seconds under any load?** They're taken to be turns under a busy load. Ten million that each raised and lowered a chain of 300 tasks would take one or two minutes, since every priority is kept up to date and not worked out on demand.

## What must always hold
1. The task that runs is always a most urgent ready one.
2. A task's priority is what a recalculation from scratch would give: the highest of its own and that of every task waiting on it, through any chain of locks.
3. No lock has two owners.
4. A message that was accepted is never lost, duplicated or reordered.
5. Tasks never hang in a cycle of locks, and a wait never outlasts its timeout.
6. Nothing is allocated after startup.

## Other rules
- Equal priorities aren't time-sliced. A task that wakes or gives way goes behind its equals, and one that's preempted keeps its place.
- A ready task whose priority rises or falls goes in front of its new equals.
- Locks and mailboxes serve their most urgent waiter, counting what it inherits. Among equals, they serve the one that has waited longest.
- A released lock belongs to that waiter at once, even before it runs.
- Sleeps and timeouts that end at a tick do so before any turn at that tick, in the order they began. So a lock or a message that comes exactly at a timeout is too late.
- `:sleep(0)`, and `:sleep_until` a tick that has come, don't give way.
- Locks aren't recursive, so asking for one that you own is a deadlock. A request with `:after(0)` never waits, so it's told `:timed_out`, and never `:deadlock`.
- If a task tries to finish while it owns several locks, the misuse names the one with the most urgent waiter, or among equals the one that it has owned longest. Any waiter counts for more than none, and with inheritance off, none counts.
- Only locks pass on priority. Waiting on a mailbox raises nobody's.
- A mailbox with a capacity of 0 passes a message only when a sender and a receiver meet.
- `run` always leaves the clock at `until`, even if the tasks finished or got stuck earlier, unless it fails.
