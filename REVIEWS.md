# Reviews

## 2027-01-06, at 8437a4a
**No bug was found.**

What was tried, from projects that had added the package as a user would:
- 10,000 random systems (4 million turns) against a separate plain scheduler in Python. They mixed runs, steps, posts, stops, misuses and failures of the task's function, with many ties, cycles of up to 7 locks, Text messages and inheritance on and off. About 600 reached the clock's last tick. Every turn, priority, refusal, figure, report and row of the timing table agreed.
- No tasks at all; empty, repeated and non-ASCII names, and one with a newline; and states and messages of a `unique` type.
- A priority, a period, a length of work and an `until` that are out of range. Each panics, as README.md says.
- 100,000 and a million tasks, at one priority and at all 4096: all ready, all waiting for one lock or one mailbox with the same timeout, and in chains of 300 locks. The slowest took 2.4 s for 5 million turns. Stopping a million took 0.6 s at most.
- The demo, whose figures are README.md's, and the benchmarks, where ten million busy turns took under a second.
- Stopping each of the airship's other tasks at each of the first 1000 ticks, and trying again on each tick if refused. With inheritance, ballast control was never late.

### For the owner to decide
Each of these was seen, and follows README.md or NOTES.md, but could hurt a user.
1. **A starved receiver can't be stopped.** A radio (priority 1) waits at a mailbox, while a task of priority 2 works endlessly from tick 1. A message is posted at tick 5. Stopping the radio is refused then, and still at tick 1,000,000. This is the open question in NOTES.md. In the airship it struck at 2 of the 1000 ticks, and lasted 2 ticks at most.
2. **Nor can a hung task that owns a lock.** One that locks and then waits for ever at an empty mailbox is refused, as the ticket asks. So `stop` can't show the chart display dying while it holds the air data.
3. **Finishing wipes out missed jobs.** A task with a period and a deadline of 10 works 100 and finishes. At tick 99 it has 9 jobs overdue. At tick 100 it has 1 closed, 1 late and none overdue, so no figure counts the jobs that it never ran.
4. **Handing a lock straight over can block an urgent task twice.** A (priority 1) takes a lock at tick 0, and B (2) asks for it at tick 1. Each holds it for 10 ticks of work. At tick 2, H (9) locks, unlocks and at once locks again. It waits 18 ticks in all, since its unlock made B the owner. It would wait 8 if a waiter only took the lock when it ran.
5. **A refused `post` drops its message,** so one of a `unique` type can't be tried again.
6. **Another scheduler's id can stop a task.** With one task named "costarring" in one Setup and one named "liquid" in another, the first's id stops the second, since the names' hashes match.

### What's called proved
In a scratch copy, `step` was made to discard a message that a task had just taken, `status` to call a finished task sleeping and a sender a receiver, and a first turn to say `:done`. `stet prove` still passed, though the tests failed. So the rules for locks, messages, work and jobs are proved of each action, but not of a whole `step` or `run`, and README.md has to say so.
