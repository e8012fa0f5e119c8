# punctual
This package tells you whether the tasks of a control system meet their deadlines, and where their time goes. You describe what each task does, and it runs them on a virtual clock, which counts in ticks. The same tasks always give the same run.

It's a fixed-priority preemptive scheduler, so the most urgent task that's ready always has the processor. Tasks can sleep, pass messages through bounded mailboxes and take locks with timeouts. A lock's owner inherits the priority of its most urgent waiter, through whole chains of locks. You can also stop a task to see how the others cope.

## Do tasks that share a lock meet their deadlines?
Here ballast control shares a lock with a slow chart display, and the radio's priority is between theirs. Each task is periodic, so it has one *job* to do in every period. A job is *released* when its period begins, and its *response* is how long after that it ends.

To try it, make a project and add this package to it:

    stet new flight tool empty
    cd flight
    stet add PATH-TO-THIS-FOLDER local/punctual

Save this program as src/main.stet, and run it with `stet run src/main.stet`. Or run the copy in this folder, with `stet run examples/deadlines.stet`.

```stet
import local/punctual { Action, Schedule, Setup }

// A task's state is the actions that make up each of its jobs, and which of them comes next.
type Routine { actions: List<Action<Int>>, position: Int = 0 }

fn Routine.next_action(edit self) -> Action<Int> {
  action = @actions[@position]
  @position = (@position + 1) % @actions.size
  action
}

fn main() {
  var setup = Setup<Routine, Int>.new()
  air = setup.add_lock("air data")
  trim = Routine { actions: [:lock(air, :forever), :work(2), :unlock(air), :close_job] }
  decode = Routine { actions: [:work(12), :close_job] }
  draw = Routine { actions: [:lock(air, :forever), :work(6), :unlock(air), :close_job] }

  often = Schedule { period: 20, first_release: 1, deadline: 10 }
  sometimes = Schedule { period: 50, first_release: 2, deadline: 25 }
  seldom = Schedule { period: 100, deadline: 100 }

  // A larger priority is more urgent.
  tasks = [
    setup.add_periodic_task("ballast", 3, trim, often),
    setup.add_periodic_task("radio", 2, decode, sometimes),
    setup.add_periodic_task("chart", 1, draw, seldom),
  ]

  for inheritance in [false, true] {
    var scheduler = setup.start(inheritance)
    _ = scheduler.run(1000, (edit routine, take _) => routine.next_action())

    Console.print(if inheritance { "With inheritance:" } else { "Without inheritance:" })
    for task in tasks {
      jobs = scheduler.jobs(task) else panic("every task here is periodic")
      counts = "{jobs.late} of {jobs.closed} jobs late, {jobs.overdue} overdue"
      worst = jobs.responses.map(responses => "{responses.worst} ticks") else "unknown"
      Console.print("  {scheduler.name(task)}: {counts}, worst response {worst}")
    }
  }
}
```
```text
Without inheritance:
  ballast: 10 of 50 jobs late, 0 overdue, worst response 19 ticks
  radio: 0 of 20 jobs late, 0 overdue, worst response 14 ticks
  chart: 0 of 10 jobs late, 0 overdue, worst response 18 ticks
With inheritance:
  ballast: 0 of 50 jobs late, 0 overdue, worst response 7 ticks
  radio: 0 of 20 jobs late, 0 overdue, worst response 18 ticks
  chart: 0 of 10 jobs late, 0 overdue, worst response 6 ticks
```

Without inheritance, the radio preempts the chart display while that holds the lock, so ballast control waits for them both and is late. With inheritance, the chart display runs at ballast control's priority until it unlocks, and every deadline is met.

A task has met its deadlines if none of its jobs is late and none is overdue. Look at both, since a task that never closes a job has no late ones. The answer only covers the ticks that you ran, with the first releases and the work that you gave.

## Writing tasks
A task can also choose each action by how its last one went. In this program (examples/basic.stet), a sensor sends its readings to a display.

```stet
import local/punctual { Setup }

type Role = sensor | display

fn main() {
  // A task's state is a Role here, and a message is an Int.
  var setup = Setup<Role, Int>.new()
  readings = setup.add_mailbox("readings", 4)
  _ = setup.add_task("sensor", 2, :sensor)
  _ = setup.add_task("display", 1, :display)
  var scheduler = setup.start()

  // On each turn, a task hears how its last action went, and returns its next one.
  progress = scheduler.run(35, (edit role, take turn) => match (role, turn.outcome) {
    (:sensor, :done) => :send(readings, 900 + turn.now, :forever)
    (:sensor, _) => :sleep(10)
    (:display, :received(height)) => {
      Console.print("tick {turn.now}: {height} m")
      :work(12)
    }
    (:display, _) => :receive(readings, :forever)
  })

  // A run is only stuck if no task can move. `report()` also shows who waits while others run.
  if progress == :stuck { Console.print(scheduler.report()) }
}
```
```text
tick 10: 910 m
tick 22: 920 m
tick 34: 930 m
```

Add every task, lock and mailbox to a `Setup`, and `start` it. A task is a name, a priority from 0 to 4095 (larger is more urgent) and a value of your own type, which it can change on each turn to remember where it was. A *turn* is one call of the function that you give to `run`, which returns that task's next action. A turn takes no time. Only `:work` does, and it can be preempted at any tick.

| A task returns | On its next turn it's told |
|-|-|
| `:work(ticks)`, `:sleep(ticks)`, `:sleep_until(tick)`, `:give_way` | `:done` |
| `:lock(lock, timeout)` | `:locked`, `:timed_out` or `:deadlock` |
| `:unlock(lock)` | `:done` |
| `:send(mailbox, message, timeout)` | `:sent`, or `:unsent(message)` if there was no room in time |
| `:receive(mailbox, timeout)` | `:received(message)` or `:timed_out` |
| `:close_job` | `:done`, once its next job has been released |
| `:finish` | It has no more turns |

Its first turn says `:started`. A timeout is `:forever` or `:after(ticks)`, and `:after(0)` doesn't wait.

| Call | What it does |
|-|-|
| `run(until, resume)` | It runs to that tick, even if the tasks finish or get stuck earlier, and returns `:ongoing`, `:stuck` or `:finished`. It never returns if tasks take turns endlessly without working or waiting. |
| `step(until, resume)` | It takes at most one turn. |
| `post(mailbox, message)` | It sends from outside, as an interrupt would. If there's no room, it fails and drops the message. To try again you need a copy, so one of a `unique` type is gone. |
| `stop(task)` | It finishes a task from outside, whatever that task is doing. It can be refused. |
| `now`, `running()`, `status(task)`, `priority(task)`, `state(task)`, `owner(lock)`, `message_count(mailbox)` | These say how things stand. |
| `deadlock_count()`, `last_deadlock()`, `report()` | These say what went wrong. |
| `jobs(task)`, `times(task)`, `idle_ticks()`, `timing_table()` | These give the timing figures. |

`run` fails if your function does, or with a `Misuse` if a task unlocks what it doesn't own, finishes or closes a job while it owns a lock, or closes a job though it isn't periodic. You can run it again, and that task is told `:failed`.

## Periodic tasks
Add one with `add_periodic_task` and a `Schedule`, as the first example does. The period and the deadline are at least 1, and the first release is 0 unless you give one. The deadline is counted from each release, and may be longer than the period. Job k, counting from 0, is released at `first_release + k * period`, and none is skipped or shifted. The task sleeps until its first release, and on each turn `turn.release` is when its current job was released. For other tasks, that's none.

`:close_job` closes the current job, and then acts as sleeping until the next release does, so a task that's behind goes straight on. A release ends no other sleep or wait. `:finish` closes the current job too, and no other. So end the last job with `:finish` alone, or one more will be counted.

A job ends when it's closed, unless the task has done nothing but unlock since the job's last work. Then it ended when that work did, however long the task had to wait for its next turn. Its response is its end minus its release, and it's late if that's more than the deadline.

## Timing figures
Ask for these between runs or steps. They count up to the present tick, including whatever is still going on.

| Call | What it gives |
|-|-|
| `jobs(task)` | How many jobs are `closed`, how many of those were `late`, and how many are `overdue`. Once one is closed, `responses` has the `best`, `worst` and `mean`, and the `worst_release`, which is that of the first job to have the worst. It's none if the task isn't periodic. |
| `times(task)` | The ticks that any task has spent `running`, `ready` but not running, `locking` (waiting for a lock), `at_mailbox`, `sleeping` and `finished`, which add up to the clock. It also has its `longest_lock_wait`, however that ended. |
| `idle_ticks()` | The ticks in which no task ran. |
| `timing_table()` | All of those as text, with a row for each task. The airship's is below. |

A job is overdue if it isn't closed and its release plus the deadline is before the present tick, so a starved task doesn't look healthy. **An overdue job may still turn out to have ended in time.** If its task was preempted just as the work was done, the job isn't closed until that task runs again.

Finishing doesn't wipe out missed deadlines. Each later job whose release plus the deadline is before the tick when the task finishes stays overdue for good, and no other ever becomes overdue. That's the tick of the turn in which it returns `:finish`, even if its job ended earlier. So a task with a period and a deadline of 10 that works 100 and finishes has 1 job late and 8 overdue.

## Stopping a task
Does ballast control stay on time if the radio goes silent? Stop the radio between runs or steps, and see. This program (examples/stopping.stet) does so at tick 45.

```stet
import local/punctual { Action, MailboxId, Schedule, Setup, Turn }

type Role = radio | ballast

// In each job the radio passes on an order, and ballast control waits up to 8 ticks for it.
fn resume(role: Role, turn: Turn<Int>, orders: MailboxId) -> Action<Int> {
  match (role, turn.outcome) {
    (:radio, :started | :done) => :send(orders, 900, :forever)
    (:ballast, :started | :done) => :receive(orders, :after(8))
    else => :close_job
  }
}

fn main() {
  var setup = Setup<Role, Int>.new()
  orders = setup.add_mailbox("orders", 1)
  schedule = Schedule { period: 10, deadline: 5 }
  radio = setup.add_periodic_task("radio", 1, :radio, schedule)
  ballast = setup.add_periodic_task("ballast", 2, :ballast, schedule)
  var scheduler = setup.start()

  _ = scheduler.run(45, (edit role, take turn) => resume(role, turn, orders))
  scheduler.stop(radio)
  _ = scheduler.run(99, (edit role, take turn) => resume(role, turn, orders))

  for task in [radio, ballast] {
    jobs = scheduler.jobs(task) else panic("both tasks are periodic")
    counts = "{jobs.late} of {jobs.closed} jobs late, {jobs.overdue} overdue"
    Console.print("{scheduler.name(task)}: {counts}")
  }
}
```
```text
radio: 0 of 5 jobs late, 5 overdue
ballast: 5 of 10 jobs late, 0 overdue
```

A task that's stopped is `:finished` from that tick on, and never has another turn. The rest of its work is dropped, any sleep or wait ends there, and a message that it was still trying to send is dropped. It keeps its state and its times so far. Stopping a task that has finished or been stopped does nothing.

Stopping closes no job, so a periodic task's jobs go on falling overdue, as a hung task's do. They don't keep a run from being `:finished` or `:stuck`.

A stop that's refused changes nothing, and fails with a `StopRefused`. You can run on, and try again.

| It fails with | If the task |
|-|-|
| `:owns_lock(task, lock)` | Owns a lock. It names the one that finishing would. |
| `:holds_message(task)` | Has taken a message, and hasn't yet had the turn that tells it so, however long that takes to come. That message would be lost. |

## Deadlocks
A task whose wait would close a cycle of locks is told `:deadlock` at once, so it can let go of something and try again. The cycle is kept for `last_deadlock()`. Tasks that hang on a mailbox can't be refused, since anyone might yet send to it, but `run` returns `:stuck` once no task can move. `report()` puts both in words:

```text
Deadlock 1 was refused at tick 2:
  b wanted x, held by a
  a wanted y, held by b
a is waiting for y, held by b
```

**One healthy task hides a hang on mailboxes.** If two tasks each wait for ever for the other's message while a periodic task carries on, `run` returns `:ongoing`, and never `:stuck`. The scheduler can't know that no message will come. To find such tasks while others still run:
- Call `report()` after a run that's `:ongoing` too. It names every task that's waiting for a mailbox or a lock, and what it's waiting for. `status(task)` tells your code the same.
- A healthy task that's between messages is listed as well. To tell them apart, have your function note `turn.now` for each task, and look for a waiting one whose last turn was longer ago than it should be.
- Or give each send and receive a timeout, so that the task itself is told `:unsent` or `:timed_out`.

## The airship
Ballast control is periodic, and needs the air data, which the slow chart display holds while it draws. The chart display in turn needs the map store, which the logbook holds. The engines and the radio are more urgent than both. The demo flies the same hour with and without inheritance, draws each flight's worst moment, and prints each one's timing table. The delays are ballast control's responses.

    stet build demo/main.stet -o tmp/airship && tmp/airship

```text
Priority inheritance             off            on
Mean delay                    0.43 s        0.22 s
Worst delay                   6.80 s        1.10 s
Later than 1.30 s         92 of 1440     0 of 1440
Worst drift in height          4.0 m         2.9 m
```

The drift is this one flight's, and can go either way: for 71 of the seeds 0 to 299, the worst drift is larger with inheritance. What inheritance ensures here is that no trim is late.

This is the table without inheritance. A tick is a tenth of a second.

```text
task     running  ready  lock  mailbox  asleep  finished  longest lock wait  closed  late  overdue  best  mean  worst  worst's release
ballast     1440      0  3709        0   30851         0                 67    1440    92        0     1  4.30     68            33350
engines     8333    297     0        0   27370         0                  0
radio       4627   1624     0    29749       0         0                  0
chart       8072   7549  1213        0   19166         0                 62
logbook     4144  18388     0        0   13468         0                  0
Idle for 9384 of 36000 ticks
```

demo/airship.stet is also the place to see tasks that have several stages and take locks.

## Speed
Picking the next task takes constant time, and so does a timer (amortized, since distant ones are moved closer in batches). Joining or leaving the queue for a lock or a mailbox takes logarithmic time (amortized), and on a lock it also follows the chain of owners. A stop costs as much as a timeout, but one that's refused for a lock looks at every lock.

    stet build bench/control/main.stet -o tmp/control && tmp/control
    stet build bench/main.stet -o tmp/bench && tmp/bench

The first is a control system of 300 tasks, 64 locks and 40 mailboxes. Its 100 million turns take 3.7 to 4.4 s on a shared machine, in about 0.4 MB. That counts the tasks' own code, and keeping the timing figures, which takes constant time for each turn.

The second has harsher loads, where ten million turns among 300 tasks take 0.3 to 1 s. The worst case is one chain through all 300 tasks, where a turn that raises and lowers every one of them takes 6 to 9 µs.

`run` is compiled once for each place that calls it, so calling it from one place makes a program smaller, and usually a little faster.

## What's proved, and what's tested
A rule that's proved holds for any number of tasks, locks and mailboxes, whatever the tasks ask for, within the limits under "Where the proofs stop". A rule that's only tested has held in the cases that were tried. To check them all, run `stet prove` and then `stet test --scripts`.

### The main rules that are proved
The first two of these are proved through whole runs, and those on locks and messages for one event at a time.
- A turn only goes to the running task, and that's always a most urgent ready one.
- A task's priority is the highest of its own and those of all the tasks that wait on it, through any chain of locks. With inheritance off, it's always its own.
- No lock has two owners.
- No action, post or stop loses, duplicates or reorders an accepted message, and nor does time passing.
- Once it has started, a scheduler allocates nothing, apart from what your own function does and the text of `report()` and `timing_table()`. That's checked for `run` and `step` with Int and Text messages, and for the other calls with Texts (proved.stet).

Picking the next task is designed to take constant time, but that and the other times under "Speed" aren't proved.

### The other rules that are proved
Most of the rules are stated in scheduler/rules/, which has a file for each subject. scheduler/rules.stet is their index.

**Turns, work and waits**
- On each turn, your function is called once, with that task's state and id, the time and how its last action went. The action that it returns is the one that's taken.
- Each tick that passes comes off the running task's work, and off no other's. The running task has its turn just when that work is done, and the clock can't move on until it has. So unless the task is stopped, `:work` takes exactly as many ticks as it asked for, and no turn is skipped or late.
- A sleep or a wait never lasts longer than the task asked for. It only ends sooner if the lock, the room or the message comes, or the task is stopped.
- Unless it fails, `run` ends at `until` with no turn left to take, and says truly whether the tasks are `:finished`, `:stuck` or `:ongoing`.

**Locks and mailboxes**
- A task is only told `:locked` if it owns the lock that it asked for, and it stays the owner until it unlocks. A free lock is always granted, and one that's unlocked goes to a most urgent waiter.
- Tasks never wait in a cycle of locks. A request is only told `:deadlock` if it would close one, and `last_deadlock()` then shows that cycle until the next one.
- A message is accepted just if a receiver is waiting or the mailbox is below its capacity. A task whose message isn't accepted gets it back, unless it's stopped first.

**Jobs and timing figures**
- A periodic task starts out asleep until its first release, and closing a job puts it to sleep until the next, unless that has come. Each turn tells it when its current job was released, which is on schedule and never in the future.
- Closing or finishing counts just that task's current job, once. No other action counts one, nor does time passing, a post or a stop. A misuse changes no figure.
- A job ends when it's closed, or with its last work if the task has only unlocked since. It never ends before its release.
- `jobs` gives the right numbers of closed, late and overdue jobs, the best, worst and mean response (in floating point), and the release of the first job to have the worst. After `:finish`, the overdue jobs are just those that aren't closed and were due before the tick of that turn.
- An overdue job only stops being counted as overdue by being closed.
- Every tick is counted once for each task, under what it was doing in that tick, and nothing else changes its times or its longest wait for a lock. Each task's six times add up to the clock, and so do all the running times and the idle ticks.

**Stopping a task**
- A stop is refused just if the task hasn't finished, and owns a lock or holds a message that it hasn't been told of. A refused stop changes nothing, and nor does stopping a finished task.
- Any other stop leaves the task finished, with no work or timer left, and with its state, times and jobs as they were. Every other task keeps its work, its wait, its state and what it's about to be told, and no lock changes hands.
- A task that has finished or been stopped stays finished, so it never has another turn.

**Ids and panics**
- A scheduler accepts every id that its Setup returned before `start`.
- Nothing panics, apart from the checks under "What's checked at run time", and `step`, `post` and `stop` always return if your function does (proved.stet).

### Where the proofs stop
- The rules for locks, messages, waits, work and jobs are proved for one event at a time: an action, a move of the clock, a post or a stop. That `run` and `step` change nothing between those events is only tested. So it's only tested that a message which a task has taken is still there on its next turn. Who runs, the priorities, the lack of cycles, the sums of the times and that a job stays overdue until it's closed are proved through whole runs.
- The kernel, which settles who runs, waits and owns, has no type parameters, so its proofs hold for every user. The layer that holds your states and messages is only proved for the types and functions that this project gives it. Its messages are Ints and Texts, among others, and the lack of panics is only proved for Ints.
- `stet add` reports 5 calls of `panic`, about 135 unproved guards and 9 loops that may not terminate, since it doesn't count claims. proved.stet covers them, apart from `run`'s own two loops and the checks listed below. The guards stay in your program as tests at run time. `must only panic explicitly` isn't used, since users' releases then fail on guards that rest on claims.
- The proofs assume that memory doesn't run out. `add_mailbox` sets aside the whole capacity at once, so a huge one stops the program there.

### What's only tested
These have tests, but no proof:
- How ties are settled: among ready tasks, among waiters, and among timers that end at the same tick, including first releases. That goes for after a stop too.
- That `:give_way` goes behind its equals, and that a task that's behind with its jobs doesn't.
- That the figures are the same after one run, many runs or steps. The proofs say how each tick is counted, but don't compare two runs.
- That a task begins with the state that you gave it, and that the scheduler never changes that state itself.
- That a task is told `:started` on its first turn, and `:failed` after your function fails.
- That the ids in a deadlock's record are accepted.
- That `status` tells sleeping, sending, receiving and finished apart, and names the right mailbox.
- What `name`, `report`, `timing_table` and `deadlock_count` say, which misuse or reason for refusing a stop is reported, and which lock it names.
- That none of the airship's trims is late with inheritance.
- That the demo's pictures are drawn from a true record of each tick, which adds up to its timing table.
- The times under Speed, including that picking a task takes constant time.

Besides the tests of single cases, these try whole systems of tasks:
- tests/agreement.tests compares random systems with a plain scheduler, turn by turn and in every figure. tests/control.tests compares the start of the control system's run with it too.
- tests/harm.tests watches random systems of up to 300 tasks for the rules directly, through steps, runs and posts, with and without inheritance, and with waits of up to 2^47 ticks.
- tests/priorities.tests compares pairs of systems, to see that only the order of the priorities matters.
- tests/figures.tests takes one system to the same tick in three ways.

Half of the random systems in agreement.tests and harm.tests have periodic tasks. Those two files and figures.tests are each also run with tasks stopped at random.

### What's checked at run time
The scheduler panics if it meets one of these:
- A priority or a number of ticks that's out of range, or an `until` that has already passed. The numbers of ticks include a period, a first release and a deadline (test/schedules.sh).
- An id from another scheduler (test/strangers.sh). An id carries a 32-bit hash of the names of its kind up to its own, so it does still work in a scheduler that was given the same names in the same order, or names whose hash is the same.
- More than about 4 billion tasks, locks or mailboxes, or more than 2^56 waits, grants, deadlocks or jobs of one task.

NOTES.md has the finer rules, such as how ties are settled.
