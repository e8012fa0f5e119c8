# Notes

## Open questions about the spec
- **Should a cycle of lock waits be allowed when a timeout would break it?** It isn't. The request that would close the cycle is refused at once and reported, whatever its timeout.
- **What does "never reordered" mean for a mailbox with several receivers?** Messages leave the mailbox in the order it accepted them, so each receiver sees its own in that order. A receiver can be preempted after it has taken a message, so a more urgent one may act on a later message first.

## What must always hold
1. The task that runs is always a most urgent ready one.
2. A task's priority is what a recalculation from scratch would give: the highest of its own and that of every task waiting on it, through any chain of locks.
3. No lock has two owners.
4. A message that was accepted is never lost, duplicated or reordered.
5. Tasks never hang in a cycle of locks, and a wait never outlasts its timeout.
6. Nothing is allocated after startup.
