// Times a control system of 300 tasks, for 100 million turns or the number that's given. Half are
// taken in long runs, and half in runs of a few ticks with a message posted between some of them.
import punctual { Scheduler, Ticks }
import ./plant { Routine, Plant, Reading, new_plant }

fn run_for(edit plant: Plant, edit scheduler: Scheduler<Routine, Reading>, ticks: Ticks) {
  _ = scheduler.run(
    scheduler.now + ticks,
    (edit routine, take turn) => plant.resume(edit routine, turn),
  )
}

fn main() {
  turn_count = Env.args().first()?.to_int() else 100_000_000
  var (plant, scheduler) = new_plant(1)

  start = Clock.monotonic()
  while plant.tally.turns < turn_count / 2 { run_for(edit plant, edit scheduler, 100_000) }

  middle = Clock.monotonic()
  while plant.tally.turns < turn_count {
    run_for(edit plant, edit scheduler, 1 + plant.rng.below(8))
    if plant.rng.below(32) == 0 { plant.interrupt(edit scheduler) }
  }

  Log.line(
    "long runs: {(middle - start).ms()} ms, short runs: {(Clock.monotonic() - middle).ms()} ms"
  )
  tally = plant.tally
  Console.print("{tally.turns} turns in {scheduler.now} ticks, digest {tally.digest}")
  Console.print("  {tally.readings} readings, {tally.timeouts} timeouts")
}
