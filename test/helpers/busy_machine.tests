import sim

test "a run is tried until it's good" {
  sim.set_max_delay(0ms)
  var runs = 0
  each(Tries.times(3), Tries.for_time(1s, rest: 1s)).insist("it was bad", () => {
    runs += 1
    runs == 3
  })

  expect runs == 3
}

test "tries run out by their number or by the clock" {
  sim.set_max_delay(0ms)
  (counted, timed) = (Tries.times(3), Tries.for_time(1s))
  expect not counted.are_used_up(2) and not timed.are_used_up(1_000)
  _ = tasks.sleep(2s)
  expect counted.are_used_up(3) and timed.are_used_up(1)
}
