// Measures what it costs to open pipes, which only a built program shows.
//
//     connections idle COUNT LEAST MOST       prints the peak resident memory, in KB
//
// The idle pipes' capacities are drawn from LEAST to MOST. Only Linux can report their memory.

import io
import random
import ../pipes { Pipes }

fn peak_kilobytes() -> Int {
  status = io.read_text("/proc/self/status")
  line = status.lines().first_where(line => line.starts_with("VmHWM:"))
  line?.words().get(1)?.to_int() else panic("Linux always gives the peak")
}

fn idle_kilobytes(count: Size, least: Size, most: Size) -> Int {
  var pipes = Pipes.new(), rng = random.new(1)
  for _ in 0..count { _ = pipes.open(rng.between(least, most)) }
  peak_kilobytes()
}

fn main() -> u8 {
  arguments = Env.args()
  numbers = arguments.filter_map(argument => argument.to_int())
  if arguments.first() == "idle" and numbers is [count, least, most] {
    Console.print("{idle_kilobytes(count, least, most)}")
  } else {
    Log.line("usage: connections idle COUNT LEAST MOST")
    return 2
  }

  0
}
