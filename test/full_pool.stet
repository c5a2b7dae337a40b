// Fills a pool of a million requests in the shapes that would show up any work that grows with the
// pool, and checks that each request completes once. A quadratic step would take hours here.

import sysring { Batch, Io, Limits, Request, Ring, Status }
import ../pipes { Pipes }

const size = 1 << 20
const end = (1 << 60) * 1us

type Shape = one_descriptor | one_chain | all_barriers | one_deadline

data Failed { shape: Shape }
data WrongWait { now: Duration }
data WrongStatus { tag: Int }

fn request_for(shape: Shape, i: Int) -> Request {
  Request {
    tag: u64(i) << 32,
    op: :read(Io { descriptor: 0, address: 0, size: 1 }),
    timeout: if shape is :one_deadline { 1h } else { none },
    links_next: shape is :one_chain and i < size - 1,
    is_barrier: shape is :all_barriers,
  }
}

// The first half of the requests get their bytes, and the rest time out or are canceled.
fn run(shape: Shape) {
  var pipes = Pipes.new(), batch = Batch.new()
  pipe = pipes.open(size)
  var ring = Ring.new(pipes, Limits { pool: size, completions: size, memory: 1 })
  for i in 0..size { batch.add(request_for(shape, i)) }

  ring.submit(batch.packed)
  if ring.counters.parked != size or ring.room() != 0 { fail Failed { shape } }

  _ = ring.interrupt((edit devices) => devices.write(pipe, List.filled(size / 2, u8(1))))
  ring.advance_to(1h)
  for i in reverse 0..size { _ = ring.cancel(u64(i) << 32) }

  ending: Status = if shape is :one_deadline { :timed_out } else { :canceled }
  var counts = List.filled(size, 0)
  while ring.next_completion() is some(completion) {
    i = Int(completion.tag >> 32)
    counts[i] += 1
    if completion.status != if i < size / 2 { :ok } else { ending } { fail Failed { shape } }
  }

  if counts.any(count => count != 1) or ring.room() != size { fail Failed { shape } }
}

// Half of the timers fire, one to a wait. The rest are beyond the end of the clock, and each wait
// after that has to give up without searching them.
fn wait_with_no_limit() {
  var ring = Ring.new(Pipes.new(), Limits { pool: size, completions: size, memory: 0 })
  var batch = Batch.new()
  for i in 0..size {
    batch.add(Request { tag: u64(i), op: :timer(if i < size / 2 { i * 1ms } else { end }) })
  }

  ring.advance_to(1ms)
  ring.submit(batch.packed)
  for count in 1..=size {
    if ring.wait(count, end) != (count <= size / 2) or ring.now() != min(count, size / 2) * 1ms {
      fail WrongWait { now: ring.now() }
    }
  }
}

fn expect_next(edit ring: Ring<Pipes>, tag: Int, status: Status) {
  completion = ring.next_completion() else fail WrongStatus { tag }
  if completion.tag != u64(tag) or completion.status != status { fail WrongStatus { tag } }
}

// Each pipe's first read times out partway, and the others are waiting behind those.
fn fail_partway(pipe_count: Int) {
  var pipes = Pipes.new(), batch = Batch.new()
  for _ in 0..pipe_count { _ = pipes.write(pipes.open(1), "a") }
  var ring = Ring.new(pipes, Limits { pool: size, completions: size, memory: 2 })
  for i in 0..size {
    io = Io { descriptor: u32(i / (size / pipe_count)), address: 0, size: 2 }
    batch.add(Request { tag: u64(i), op: :read_exact(io), timeout: 1ms })
  }

  _ = ring.submit_and_wait(batch.packed, size, end)
  for i in 0..size {
    expect_next(edit ring, i, if i % (size / pipe_count) == 0 { :timed_out } else { :out_of_step })
  }

  // Now that they've been collected, the same reads wait as usual.
  _ = ring.submit_and_wait(batch.packed, size, end)
  for i in 0..size { expect_next(edit ring, i, :timed_out) }
}

fn main() {
  for shape in Shape.all { run(shape) }
  wait_with_no_limit()
  for pipe_count in [1, size / 2, size] { fail_partway(pipe_count) }
}
