test "each burst after the first arrives a tick before its period, if that's in the flight" {
  (tick_count, expected) = each((1, [0]), (230, [0]), (231, [0, 229]), (700, [0, 229, 459, 689]))
  forecast = Forecast.new(tick_count, 1)
  ticks = List.filled_by(tick_count, tick => tick)
  expect ticks.filter(tick => forecast.burst_at(tick) is not none) == expected
}

test "the updraft changes every 170 ticks" {
  forecast = Forecast.new(600, 1)
  for tick in 1..600 {
    expect (forecast.updraft_at(tick) != forecast.updraft_at(tick - 1)) == (tick % 170 == 0)
  }
}
