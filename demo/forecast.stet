// The gusts and the radio traffic that a flight meets. The seed alone decides them, so two flights
// can be compared.
import punctual { Ticks }
import random

const gust_period = 170
const burst_period = 230

// A message's value is how many ticks it takes to decode.
pub type Telegram = Ticks

type Burst { arrival: Ticks, telegrams: List<Telegram> }

pub type Forecast { updrafts: List<F64>, bursts: List<Burst> }

// There's a gust or a burst for each of its periods that starts within the flight. A burst arrives
// one tick ahead of its period, apart from the first, so they come at ticks 0, 229, 459 and so on.
pub fn Forecast.new(tick_count: Size, seed: Int) -> Forecast {
  var forecast = Forecast { updrafts: [], bursts: [] }, rng = random.new(seed)
  var next_gust = 0, next_burst = 0
  while min(next_gust, next_burst) < tick_count {
    if next_gust <= next_burst {
      forecast.updrafts.push((rng.float() - 0.5) * 0.2)
      next_gust += gust_period
    } else {
      count = rng.between(2, 10)
      telegrams: List<Telegram> = List.filled_by(count, _ => rng.between(3, 7))
      forecast.bursts.push(Burst { arrival: max(next_burst - 1, 0), telegrams })
      next_burst += burst_period
    }
  }

  forecast
}

// Returns the acceleration that the air gives the ship during this tick of the flight.
pub fn Forecast.updraft_at(self, tick: Ticks) -> F64 { @updrafts[tick / gust_period] }

// Returns the telegrams that arrive at this tick, if any do.
pub fn Forecast.burst_at(self, tick: Ticks) -> [Telegram]? {
  burst = try @bursts.get((tick + 1) / burst_period)
  if burst.arrival == tick { burst.telegrams } else { none }
}
