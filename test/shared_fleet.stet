// Runs 100,000 trucks on 1,000 shared buffers, and then a million requests in the shapes that would
// show up any work with forwards or shared buffers that grows with the pool.

import random
import sysring { Batch, Io, Limits, Op, Request, Ring }
import ../pipes { Pipes }

const truck_count = 100_000
const sender_count = 2000
const shared_buffers = 1000
const shared_size = 4096
const size = 1 << 20

data Failed { rule: Text }

fn check(rule: Str, holds: Bool) {
  if not holds { fail Failed { rule } }
}

// Returns how many of the completions were successes.
fn collect_and_give_back(edit ring: Ring<Pipes>) -> Int {
  var successes = 0
  while ring.next_completion() is some(completion) {
    successes += Int(completion.status is :ok)
    if completion.buffer is some(buffer) { check("a buffer is held", ring.give_back(buffer)) }
  }

  successes
}

fn drain(edit ring: Ring<Pipes>, descriptor: u32, limit: Size) -> List<u8> {
  var bytes = List.filled(limit, u8(0))
  answer = ring.interrupt((edit pipes) => pipes.read(descriptor, edit bytes))
  bytes.truncate(if answer is :moved(count) { count } else { 0 })
  bytes
}

data Truck { uplink: u32, downlink: u32 }

fn journal_reports() {
  var pipes = Pipes.new(), batch = Batch.new(), rng = random.new(1)
  journal = pipes.open(sender_count * shared_size)
  var trucks = List.filled_by(truck_count, _ => Truck {
    uplink: pipes.open(shared_size),
    downlink: pipes.open(2),
  })

  (pool, reply) = (3 * truck_count, shared_buffers * shared_size)
  var ring = Ring.new(pipes, Limits {
    pool,
    completions: pool,
    memory: reply + 2,
    shared_buffers,
    shared_size,
  })

  ring.memory()[reply..].copy_from("OK")
  for number, truck in trucks {
    tag = u64(3 * number)
    batch.add(Request { tag, op: :read_shared(truck.uplink), links_next: true })
    batch.add(Request { tag: tag + 1, op: :forward(journal), links_next: true })
    batch.add(Request {
      tag: tag + 2,
      op: :write(Io { descriptor: truck.downlink, address: u32(reply), size: 2 }),
    })
  }

  ring.submit(batch.packed)
  rng.shuffle(edit trucks)
  lengths = [0, 4094] + List.filled_by(sender_count - 2, _ => rng.below(4095))
  messages = lengths.map(length => concat([u16(length).le_bytes(), rng.bytes(length)]))
  ring.interrupt((edit devices) => {
    for i, message in messages { _ = devices.write(trucks[i].uplink, message) }
  })

  check("the senders' chains succeed", collect_and_give_back(edit ring) == 3 * sender_count)
  check("the others are pending", ring.pending() == 294_000)
  check(
    "the journal is in order",
    drain(edit ring, journal, sender_count * shared_size)
      == messages.flat_map(message => copy message),
  )
  for i, truck in trucks {
    check(
      "only senders are answered",
      drain(edit ring, truck.downlink, 2) == if i < sender_count { "OK" } else { "" },
    )
  }
}

// Ten trucks send for each buffer, and every tick ends with one call.
fn give_back_by_ticks() {
  (senders, buffer_size) = (10_000, 256)
  var pipes = Pipes.new(), batch = Batch.new(), rng = random.new(2)
  journal = pipes.open(senders * buffer_size)
  var uplinks = List.filled_by(truck_count, _ => pipes.open(buffer_size))
  var ring = Ring.new(pipes, Limits {
    pool: 2 * truck_count,
    completions: 2 * truck_count,
    memory: shared_buffers * buffer_size,
    shared_buffers,
    shared_size: buffer_size,
  })

  for number, uplink in uplinks {
    batch.add(Request { tag: u64(2 * number), op: :read_shared(uplink), links_next: true })
    batch.add(Request { tag: u64(2 * number + 1), op: :forward(journal) })
  }

  ring.submit(batch.packed)
  rng.shuffle(edit uplinks)
  lengths = [0, 254] + List.filled_by(senders - 2, _ => rng.below(255))
  messages = lengths.map(length => concat([u16(length).le_bytes(), rng.bytes(length)]))
  ring.interrupt((edit devices) => {
    for i, message in messages { _ = devices.write(uplinks[i], message) }
  })

  for tick in 0..11 {
    while ring.next_completion() is some(done) { check("all succeed", done.status is :ok) }
    check("a tick gives back all", ring.give_back_all() == if tick < 10 { 1000 } else { 0 })
  }

  check(
    "the journal has just those messages",
    drain(edit ring, journal, senders * buffer_size) == messages.flat_map(message => copy message),
  )
  check("a tick is at most one crossing", ring.counters.crossings == 10)
}

// One read is forwarded a million times. Half of the forwards are canceled, from the last back.
fn forward_many_times() {
  var pipes = Pipes.new(), batch = Batch.new()
  (source, sink) = (pipes.open(2), pipes.open(2))
  var ring = Ring.new(pipes, Limits {
    pool: size,
    completions: size,
    memory: 2,
    shared_buffers: 1,
    shared_size: 2,
  })

  for i in 0..size {
    op: Op = if i == 0 { :read_shared(source) } else { :forward(sink) }
    batch.add(Request { tag: u64(i), op, links_next: i < size - 1 })
  }

  ring.submit(batch.packed)
  _ = ring.interrupt((edit devices) => devices.write(source, [0, 0]))
  for i in reverse size / 2..size { _ = ring.cancel(u64(i)) }
  for _ in 1..size / 2 {
    check("each forward sends the message", drain(edit ring, sink, 2) == [0, 0])
  }

  check("half succeed", collect_and_give_back(edit ring) == size / 2 and ring.pending() == 0)
}

// A million reads, on as many pipes or on one, have to take turns with the most buffers that a ring
// can have.
fn crowded_ring(pipe_count: Int) -> Ring<Pipes> {
  var pipes = Pipes.new(), batch = Batch.new()
  messages = List.filled(2 * size / pipe_count, u8(0))
  for _ in 0..pipe_count { _ = pipes.write(pipes.open(messages.size), messages) }
  var ring = Ring.new(pipes, Limits {
    pool: size,
    completions: size,
    memory: 2 * 65_535,
    shared_buffers: 65_535,
    shared_size: 2,
  })

  for i in 0..size {
    batch.add(Request { tag: u64(i), op: :read_shared(u32(i % pipe_count)) })
  }

  ring.submit(batch.packed)
  check("every buffer is taken", ring.pending() == size - 65_535)
  ring
}

fn wait_in_turn(pipe_count: Int) {
  var ring = crowded_ring(pipe_count)
  check("every read gets one", collect_and_give_back(edit ring) == size)
}

// Collects this many completions before each call. The rest of the buffers stay lent meanwhile.
fn give_back_all_every(count: Int) {
  var ring = crowded_ring(size)
  for collected in 0..size by count {
    held = min(count, size - collected)
    for _ in 0..held {
      check("every read gets one", ring.next_completion()?.status == :ok)
    }

    check("just those are given back", ring.give_back_all() == held)
  }

  check("a call is one crossing", ring.counters.crossings == 1 + (size - 65_535).ceil_div(count))
}

fn main() {
  journal_reports()
  give_back_by_ticks()
  forward_many_times()
  wait_in_turn(size)
  wait_in_turn(1)
  give_back_all_every(1)
  give_back_all_every(65_535)
}
