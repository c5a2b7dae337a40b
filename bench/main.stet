// Times the ring on several loads, each with a small pool and with a very large one. A time covers
// submitting a request, running it and collecting its completion, but not packing it.

import random
import sysring { Batch, Io, Limits, Request, Ring, Status }
import ../pipes { Pipes }

const requests_per_load = 1 << 23
const connections = 64
const message_size = 16

table Load | title: Str {
  nops     | "nops"
  ready    | "writes and reads that don't block"
  echo     | "parked reads with timeouts, linked to writes"
  timers   | "timers of random lengths"
  cancels  | "parked reads and their cancels"
}

fn message(descriptor: Int) -> Io {
  Io { descriptor: u32(descriptor), address: u32(descriptor * message_size), size: message_size }
}

fn batch_for(load: Load, size: Size) -> Batch {
  var batch = Batch.new(), rng = random.new(1)
  for i in 0..size {
    (tag, io, is_even) = (u64(i), message(i / 2 % connections), i % 2 == 0)
    batch.add(match load {
      :nops => Request { tag, op: :nop }
      :ready => Request { tag, op: if is_even { :write(io) } else { :read(io) } }
      :echo if is_even => Request { tag, op: :read_exact(io), timeout: 1s, links_next: true }
      :echo => Request { tag, op: :write(Io { ..io, descriptor: io.descriptor + connections }) }
      :timers => Request { tag, op: :timer(rng.between(1, 1_000_000) * 1us) }
      :cancels if i < size / 2 => Request { tag, op: :read(io) }
      :cancels => Request { tag, op: :cancel(u64(size - 1 - i)) }
    })
  }

  batch
}

// The outside world takes the last round's answers, and sends what this round's reads wait for.
fn exchange(edit pipes: Pipes, edit scratch: [u8]) {
  for descriptor in 0..u32(connections) {
    _ = pipes.read(descriptor + connections, edit scratch)
    _ = pipes.write(descriptor, scratch)
  }
}

fn nanoseconds_per_request(load: Load, pool: Size) -> F64 {
  var pipes = Pipes.new(), scratch = List.filled(pool / 2 / connections * message_size, u8(1))
  for _ in 0..2 * connections { _ = pipes.open(scratch.size) }
  var ring = Ring.new(pipes, Limits { pool, completions: pool, memory: connections * message_size })
  batch = batch_for(load, pool)

  var succeeded = 0
  start = Clock.monotonic()
  for _ in 0..requests_per_load / pool {
    ring.submit(batch.packed)
    if load is :echo {
      ring.interrupt((edit devices) => exchange(edit devices, edit scratch))
    }

    ring.advance_to(ring.now() + 1s)
    while ring.next_completion() is some(completion) { succeeded += Int(completion.status is :ok) }
  }

  elapsed = Clock.monotonic() - start
  expected = if load is :cancels { requests_per_load / 2 } else { requests_per_load }
  if succeeded != expected { panic("the load didn't run as intended") }
  elapsed.float_seconds() * 1e9 / F64(requests_per_load)
}

fn main() {
  Console.print("{"ns per request, in batches of".pad_end(46)}     256  1048576")
  for load in Load.all {
    times = [256, 1 << 20].map(pool => nanoseconds_per_request(load, pool).to_fixed(1).pad_start(8))
    Console.print("{load.title.pad_end(46)}{times.join(" ")}")
  }
}
