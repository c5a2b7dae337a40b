// Measures what it costs to open pipes, which only a built program shows.
//
//     connections idle COUNT LEAST MOST       prints the peak resident memory, in KB
//     connections reconnect COUNT CAPACITY    prints the ms to open and close a million more
//
// The idle pipes' capacities are drawn from LEAST to MOST. Only Linux can report their memory.

import io
import random
import ../pipes { Pipes }

fn peak_kilobytes() -> Int {
  status = io.read_text("/proc/self/status")
  line = status.lines().first_where(line => line.starts_with("VmHWM:"))
  line?.words().get(1)?.to_int() else panic("Linux always gives the peak")
}

fn idle_kilobytes(count: Size, least: Size, most: Size) -> Int {
  var pipes = Pipes.new(), rng = random.new(1)
  for _ in 0..count { _ = pipes.open(rng.between(least, most)) }
  peak_kilobytes()
}

fn reconnect_time(count: Size, capacity: Size) -> Duration {
  var pipes = Pipes.new()
  for _ in 0..count { _ = pipes.open(capacity) }

  start = Clock.monotonic()
  for _ in 0..1_000_000 { _ = pipes.close(pipes.open(capacity)) }
  Clock.monotonic() - start
}

fn main() -> u8 {
  arguments = Env.args()
  numbers = arguments.filter_map(argument => argument.to_int())
  if arguments.first() == "idle" and numbers is [count, least, most] {
    Console.print("{idle_kilobytes(count, least, most)}")
  } else if arguments.first() == "reconnect" and numbers is [count, capacity] {
    Console.print("{reconnect_time(count, capacity).ms()}")
  } else {
    Log.line("usage: connections idle COUNT LEAST MOST | reconnect COUNT CAPACITY")
    return 2
  }

  0
}
