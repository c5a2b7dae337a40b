// Short ways to make a ring and its requests, and to act as the task or the outside world.

import sysring { Batch, Completion, Delay, Io, Limits, Request, Ring, Status }
import ../pipes { Pipes }

// The longest Duration, which is where the clock ends. As a wait's limit, it means no limit.
pub const end = (1 << 60) * 1us

// Returns empty pipes with these capacities, whose descriptors count up from 0.
pub fn pipes_of(capacities: [Int]) -> Pipes {
  var pipes = Pipes.new()
  for descriptor, capacity in capacities { expect pipes.open(capacity) == descriptor }
  pipes
}

// The pipes of `new_ring`. The last stands for a journal.
pub const a: u32 = 0
pub const b: u32 = 1
pub const c: u32 = 2
pub const d: u32 = 3
pub const j: u32 = 4

// Returns a ring with 64 bytes of memory, and those five pipes.
pub fn new_ring(
  pool: Int = 16,
  completions: Int = 32,
  shared_buffers: Int = 0,
  shared_size: Int = 8,
  pipe_size: Int = 64,
  journal_size: Int = 64,
) -> Ring<Pipes> {
  pipes = pipes_of([pipe_size, pipe_size, pipe_size, pipe_size, journal_size])
  Ring.new(pipes, Limits { pool, completions, memory: 64, shared_buffers, shared_size })
}

// A length, and then some bytes, which needn't be that many.
pub fn framed(length: u16, bytes: [u8] = "") -> List<u8> { concat([length.le_bytes(), bytes]) }

pub fn nop(tag: u64) -> Request { Request { tag, op: :nop } }

pub fn read_some(tag: u64, descriptor: u32, address: u32, size: u32) -> Request {
  Request { tag, op: :read(Io { descriptor, address, size }) }
}

pub fn read_exact(tag: u64, descriptor: u32, address: u32, size: u32) -> Request {
  Request { tag, op: :read_exact(Io { descriptor, address, size }) }
}

pub fn read_message(tag: u64, descriptor: u32, address: u32, size: u32) -> Request {
  Request { tag, op: :read_message(Io { descriptor, address, size }) }
}

pub fn write(tag: u64, descriptor: u32, address: u32, size: u32) -> Request {
  Request { tag, op: :write(Io { descriptor, address, size }) }
}

pub fn forward(tag: u64, descriptor: u32) -> Request { Request { tag, op: :forward(descriptor) } }

pub fn read_shared(tag: u64, descriptor: u32) -> Request {
  Request { tag, op: :read_shared(descriptor) }
}

pub fn timer(tag: u64, delay: Delay) -> Request { Request { tag, op: :timer(delay) } }

pub fn cancel(tag: u64, target: u64) -> Request { Request { tag, op: :cancel(target) } }

pub fn with_timeout(request: Request, timeout: Delay) -> Request { Request { ..request, timeout } }

pub fn linked(request: Request) -> Request { Request { ..request, links_next: true } }

pub fn barrier(request: Request) -> Request { Request { ..request, is_barrier: true } }

pub fn done(tag: u64, status: Status, moved: u32 = 0, buffer: u16? = none) -> Completion {
  Completion { tag, status, moved, buffer }
}

pub fn submit(edit ring: Ring<Pipes>, requests: [Request]) {
  ring.submit(Batch.of(requests).packed)
}

pub fn collect(edit ring: Ring<Pipes>) -> List<Completion> {
  var completions = List<Completion>()
  while ring.next_completion() is some(completion) { completions.push(completion) }
  completions
}

// The outside world writes to a pipe.
pub fn deliver(edit ring: Ring<Pipes>, descriptor: u32, bytes: [u8]) {
  expect ring.interrupt((edit pipes) => pipes.write(descriptor, bytes)) == :moved(bytes.size)
}

// The outside world takes up to this many bytes from a pipe.
pub fn drain(edit ring: Ring<Pipes>, descriptor: u32, limit: Size = 64) -> List<u8> {
  var buffer = List.filled(limit, u8(0))
  answer = ring.interrupt((edit pipes) => pipes.read(descriptor, edit buffer))
  if answer is :moved(count) { copy buffer[..count] } else { [] }
}
