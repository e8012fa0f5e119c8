# Reviews

## 2027-01-06, at 8437a4a
**No bug was found.**

What was tried, from projects that had added the package as a user would:
- 10,000 random systems (4 million turns) against a separate plain scheduler in Python. They mixed runs, steps, posts, stops, misuses and failures of the task's function, with many ties, cycles of up to 7 locks, Text messages and inheritance on and off. About 600 reached the clock's last tick. Every turn, priority, refusal, figure, report and row of the timing table agreed.
- No tasks at all; empty, repeated and non-ASCII names, and one with a newline; and states and messages of a `unique` type.
- A priority, a period, a length of work and an `until` that are out of range. Each panics, as README.md says.
- 100,000 and a million tasks, at one priority and at all 4096: all ready, all waiting for one lock or one mailbox with the same timeout, and in chains of 300 locks. The slowest took 2.4 s for 5 million turns. Stopping a million took 0.6 s at most.
- The demo, whose figures are README.md's, and the benchmarks, where ten million busy turns took under a second.
- Stopping each of the airship's other tasks at each of the first 1000 ticks, and trying again on each tick if refused. With inheritance, ballast control was never late.

### For the owner to decide
Each of these was seen, and follows README.md or NOTES.md, but could hurt a user.
1. **A starved receiver can't be stopped.** A radio (priority 1) waits at a mailbox, while a task of priority 2 works endlessly from tick 1. A message is posted at tick 5. Stopping the radio is refused then, and still at tick 1,000,000. This is the open question in NOTES.md. In the airship it struck at 2 of the 1000 ticks, and lasted 2 ticks at most.
2. **Nor can a hung task that owns a lock.** One that locks and then waits for ever at an empty mailbox is refused, as the ticket asks. So `stop` can't show the chart display dying while it holds the air data.
3. **Finishing wipes out missed jobs.** A task with a period and a deadline of 10 works 100 and finishes. At tick 99 it has 9 jobs overdue. At tick 100 it has 1 closed, 1 late and none overdue, so no figure counts the jobs that it never ran.
4. **Handing a lock straight over can block an urgent task twice.** A (priority 1) takes a lock at tick 0, and B (2) asks for it at tick 1. Each holds it for 10 ticks of work. At tick 2, H (9) locks, unlocks and at once locks again. It waits 18 ticks in all, since its unlock made B the owner. It would wait 8 if a waiter only took the lock when it ran.
5. **A refused `post` drops its message,** so one of a `unique` type can't be tried again.
6. **Another scheduler's id can stop a task.** With one task named "costarring" in one Setup and one named "liquid" in another, the first's id stops the second, since the names' hashes match.

### What's called proved
In a scratch copy, `step` was made to discard a message that a task had just taken, `status` to call a finished task sleeping and a sender a receiver, and a first turn to say `:done`. `stet prove` still passed, though the tests failed. So the rules for locks, messages, work and jobs are proved of each action, but not of a whole `step` or `run`, and README.md has to say so.

## 2027-01-06, a second review, at b98f345
**One small bug was found, in the demo. None was found in the scheduler.**

### The demo's picture shows the wrong task running
- **Input:** `stet build demo/main.stet -o tmp/airship && tmp/airship`. Look at the fifth column, tick 33349, of "The worst delay without inheritance, from tick 33345".
- **The right answer:** the radio is running (`#`), and the chart display is ready (`-`). The scheduler's `times` books that tick to the radio, as a scratch copy with the same output showed. And a drawing is 8 ticks of work, but the flight records this one as running for 9: ticks 33342 to 33349, and 33416.
- **What it did:** it drew the chart display as running, and the radio as idle. That's the very preemption that causes the delay which the picture is there to explain.

  ```text
    radio |     ###############-------
    chart |#####----------------------
  ```
- **How far it goes:** in `fly(36000, 1, …)`, `Flight.ticks` has the wrong running task at 121 ticks without inheritance, and at 115 with it. Only that one is printed. Without inheritance, it has the radio, the chart display and the logbook running for 4506, 8120 and 4165 ticks, where the same flight's timing table says 4627, 8072 and 4144. The totals for ballast control and the engines agree.

### What else was tried
All of this was right.
- Known answers: 2,000 sets of periodic tasks against exact response-time analysis, with loads of up to 100%, deadlines past the period, and times scaled by up to 2^50. Each worst response and its release agreed.
- 2,000 sets that share locks, with each deadline at the textbook bound for inheritance. None had a late job with inheritance, and 812 did without.
- 16 types of state and message, including optionals that are none, an empty record, 4 KB arrays, trees, Maps and `Outcome` itself, at capacities of 0 to 3. States and messages that are Lists of a million items took about as long as Lists of one.
- Copying a scheduler in the middle of a run, a scheduler as another's task state, editing a state between runs, and keeping a copy of a deadlock's cycle past the next one. Using the scheduler inside its own `resume` doesn't compile.
- 400 random systems in the optimized, development, JavaScript and Wasm builds, which all gave the same turns, reports and tables.
- Loads aimed at the timers and queues: one owner of 100,000 wanted locks, 100,000 distant timers, sleeps of 2^47 ticks, a waiter whose priority keeps changing in a queue of 100,000, and a mailbox of 5 million. Each took under 2 s for about ten million turns or more. A cycle of 30,000 locks was reported at once.
- `stet release` of the package and of README.md's example in a new project, `stet prove deps` there, and 300 seeds of the airship, where ballast control was never late with inheritance.

Allocation wasn't measured, since valgrind doesn't see the runtime's allocator. What README.md calls proved wasn't checked again, as the issue asked.

### For the owner to decide
Each of these was seen, and breaks no rule in README.md or NOTES.md, but could hurt a user.
1. **A job that ends by sending its result can be late, though its work was in time.** A task (priority 1, deadline 10) works 5, sends to a mailbox that has room, and closes. Another (2) is released at tick 5, and works 50. The first one's response is 55, where without the send it's 5.
2. **One healthy task hides a deadlock on mailboxes.** Two tasks each wait for ever for the other's message, beside a periodic task. At tick 100,000, `run` says `:ongoing`, so a caller that copies README.md's example, and only reports on `:stuck`, hears nothing. `report()` does list both waits.
3. **The demo's smaller drift depends on its seed.** For 71 of the seeds 0 to 299, the worst drift in height is larger with inheritance than without. The late trims favor inheritance for all 300.
