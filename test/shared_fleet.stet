// Runs 100,000 trucks on 1,000 shared buffers, and then a million requests in the shapes that would
// show up any work with forwards or shared buffers that grows with the pool.

import random
import sysring { Batch, Io, Limits, Op, Request, Ring }
import ../pipes { Pipes }

const truck_count = 100_000
const shared_buffers = 1000
const reply = "OK"
const size = 1 << 20

data Failed { rule: Text }

fn check(rule: Str, holds: Bool) {
  if not holds { fail Failed { rule } }
}

// Returns how many of the completions were successes.
fn collect_and_give_back(edit ring: Ring<Pipes>) -> Int {
  var successes = 0
  while ring.next_completion() is some(completion) {
    successes += Int(completion.status is :ok)
    if completion.buffer is some(buffer) { check("a buffer is held", ring.give_back(buffer)) }
  }

  successes
}

fn drain(edit ring: Ring<Pipes>, descriptor: u32, limit: Size) -> List<u8> {
  var bytes = List.filled(limit, u8(0))
  answer = ring.interrupt((edit pipes) => pipes.read(descriptor, edit bytes))
  bytes.truncate(if answer is :moved(count) { count } else { 0 })
  bytes
}

data Truck { uplink: u32, downlink: u32? }

// The trucks that have sent come first, in the order that they sent.
data Fleet { ring: Ring<Pipes>, trucks: List<Truck>, journal: u32, sent: List<u8> = [] }

// Parks a chain for each truck, which journals a report and may then reply to it.
fn Fleet.new(shared_size: Size, journal_size: Size, has_replies: Bool) -> Fleet {
  var pipes = Pipes.new(), batch = Batch.new()
  journal = pipes.open(journal_size)
  trucks = List.filled_by(truck_count, _ => Truck {
    uplink: pipes.open(shared_size),
    downlink: if has_replies { pipes.open(reply.size) } else { none },
  })

  reply_address = shared_buffers * shared_size
  for truck in trucks {
    tag = u64(batch.size())
    batch.add(Request { tag, op: :read_shared(truck.uplink), links_next: true })
    batch.add(Request { tag: tag + 1, op: :forward(journal), links_next: has_replies })
    if truck.downlink is some(descriptor) {
      io = Io { descriptor, address: u32(reply_address), size: u32(reply.size) }
      batch.add(Request { tag: tag + 2, op: :write(io) })
    }
  }

  (pool, memory) = (batch.size(), reply_address + if has_replies { reply.size } else { 0 })
  limits = Limits { pool, completions: pool, memory, shared_buffers, shared_size }
  var ring = Ring.new(pipes, limits)
  if has_replies { ring.memory()[reply_address..].copy_from(reply) }
  ring.submit(batch.packed)
  Fleet { ring, trucks, journal }
}

// Random trucks send a report each, in one event. The shortest and the longest are among them.
fn Fleet.send_reports(edit self, senders: Size, longest: Size, seed: Int) {
  var rng = random.new(seed)
  rng.shuffle(edit @trucks)
  lengths = [0, longest] + List.filled_by(senders - 2, _ => rng.below(longest + 1))
  messages = lengths.map(length => concat([u16(length).le_bytes(), rng.bytes(length)]))
  for message in messages { @sent.extend(message) }
  @ring.interrupt((edit devices) => {
    for i, message in messages { _ = devices.write(@trucks[i].uplink, message) }
  })
}

fn Fleet.check_journal(edit self) {
  journaled = drain(edit @ring, @journal, @sent.size + 1)
  check("the journal has just those reports, in order", journaled == @sent)
}

// Two trucks send for each buffer, and each buffer is given back as soon as it's collected.
fn journal_reports() {
  senders = 2 * shared_buffers
  var fleet = Fleet.new(shared_size: 4096, journal_size: senders * 4096, has_replies: true)
  fleet.send_reports(senders, longest: 4094, seed: 1)

  check("the senders' chains succeed", collect_and_give_back(edit fleet.ring) == 3 * senders)
  check("the others are pending", fleet.ring.pending() == 294_000)
  fleet.check_journal()
  for i, truck in fleet.trucks {
    answer = drain(edit fleet.ring, truck.downlink else panic("this fleet has replies"), reply.size)
    check("only senders are answered", answer == if i < senders { reply } else { "" })
  }
}

// Ten trucks send for each buffer, and every tick ends with one call.
fn give_back_by_ticks() {
  senders = 10 * shared_buffers
  var fleet = Fleet.new(shared_size: 256, journal_size: senders * 256, has_replies: false)
  fleet.send_reports(senders, longest: 254, seed: 2)

  for tick in 0..11 {
    while fleet.ring.next_completion() is some(done) { check("all succeed", done.status is :ok) }
    check("a tick gives back all", fleet.ring.give_back_all() == if tick < 10 { 1000 } else { 0 })
  }

  fleet.check_journal()
  check("a tick is at most one crossing", fleet.ring.counters.crossings == 10)
}

// One read is forwarded a million times. Half of the forwards are canceled, from the last back.
fn forward_many_times() {
  var pipes = Pipes.new(), batch = Batch.new()
  (source, sink) = (pipes.open(2), pipes.open(2))
  var ring = Ring.new(pipes, Limits {
    pool: size,
    completions: size,
    memory: 2,
    shared_buffers: 1,
    shared_size: 2,
  })

  for i in 0..size {
    op: Op = if i == 0 { :read_shared(source) } else { :forward(sink) }
    batch.add(Request { tag: u64(i), op, links_next: i < size - 1 })
  }

  ring.submit(batch.packed)
  _ = ring.interrupt((edit devices) => devices.write(source, [0, 0]))
  for i in reverse size / 2..size { _ = ring.cancel(u64(i)) }
  for _ in 1..size / 2 {
    check("each forward sends the message", drain(edit ring, sink, 2) == [0, 0])
  }

  check("half succeed", collect_and_give_back(edit ring) == size / 2 and ring.pending() == 0)
}

// A million reads, on as many pipes or on one, have to take turns with the most buffers that a ring
// can have.
fn crowded_ring(pipe_count: Int) -> Ring<Pipes> {
  var pipes = Pipes.new(), batch = Batch.new()
  messages = List.filled(2 * size / pipe_count, u8(0))
  for _ in 0..pipe_count { _ = pipes.write(pipes.open(messages.size), messages) }
  var ring = Ring.new(pipes, Limits {
    pool: size,
    completions: size,
    memory: 2 * 65_535,
    shared_buffers: 65_535,
    shared_size: 2,
  })

  for i in 0..size {
    batch.add(Request { tag: u64(i), op: :read_shared(u32(i % pipe_count)) })
  }

  ring.submit(batch.packed)
  check("every buffer is taken", ring.pending() == size - 65_535)
  ring
}

fn wait_in_turn(pipe_count: Int) {
  var ring = crowded_ring(pipe_count)
  check("every read gets one", collect_and_give_back(edit ring) == size)
}

// Collects this many completions before each call. The rest of the buffers stay lent meanwhile.
fn give_back_all_every(count: Int) {
  var ring = crowded_ring(size)
  for collected in 0..size by count {
    held = min(count, size - collected)
    for _ in 0..held {
      check("every read gets one", ring.next_completion()?.status == :ok)
    }

    check("just those are given back", ring.give_back_all() == held)
  }

  check("a call is one crossing", ring.counters.crossings == 1 + (size - 65_535).ceil_div(count))
}

fn main() {
  journal_reports()
  give_back_by_ticks()
  forward_many_times()
  wait_in_turn(size)
  wait_in_turn(1)
  give_back_all_every(1)
  give_back_all_every(65_535)
}
