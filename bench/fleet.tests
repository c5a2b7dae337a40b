// The checksum was recorded before any tuning, and covers the order of the completions.
test "a small fleet gets the completions that it always has" {
  outcome = serve(1000, 1000, 0)
  expect outcome.counters.accepted == 31_919
  expect outcome.checksum +% u64(outcome.counters.parked) == 17_804_988_617_654_967_028
}

test "one truck runs to the end, though its timers overlap" {
  expect serve(1, 100_000, 0).counters.crossings == 100_000
}

type SmallFleet = Int where 1 <= it <= 4

test "a small fleet runs to the end, whatever it draws" (trucks: SmallFleet, seed: u32) {
  expect serve(trucks, 20_000, seed).counters.crossings == 20_000
}

test "a fleet of any size runs until its first timeouts have passed" {
  expect serve(each(1..=150), 600, 0).counters.crossings == 600
}
