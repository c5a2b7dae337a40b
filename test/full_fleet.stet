// Runs the benchmark's largest load, which is 18 million requests from 100,000 trucks. The checksum
// was recorded before any tuning, and covers the order of the completions.

import ../bench/fleet

fn main() -> u8 {
  outcome = fleet.serve(100_000, 6000, 0)
  checksum = outcome.checksum +% u64(outcome.counters.parked)
  if outcome.counters.accepted == 17_931_150 and checksum == 18_112_985_781_790_221_708 { return 0 }

  Log.line("{outcome.counters.accepted} requests gave the checksum {checksum}")
  1
}
