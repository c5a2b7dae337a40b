// Simulated pipes, for a ring to read and write. A pipe is a bounded stream of bytes with one
// descriptor, which both the task and the outside world can use. A connection is two pipes.

pub module

import ./sysring { Devices, Transfer }

pub type PipeCapacity = Int where 1 <= it <= 1 << 32

// The pipes that are ready are linked in a queue, so that reading and writing never allocate.
pub type Pipes { pipes: List<Pipe>, first_ready: u32? = none, last_ready: u32? = none }

// A pipe is watched once a call has blocked on it, and then ready from its next change until that
// has been reported.
type Readiness = quiet | watched | ready

type Pipe {
  buffer: List<u8>,  // Circular, with the oldest byte at front.
  front: Size = 0,
  size: Size = 0,
  is_closed: Bool = false,
  readiness: Readiness = :quiet,
  next_ready: u32? = none,
}

pub fn Pipes.new() -> Pipes { Pipes { pipes: [] } }

// Returns the descriptor of a new, empty pipe. Descriptors count up from 0 and are never reused,
// so a request that's left over from a closed connection can't reach a newer one.
pub fn Pipes.open(edit self, capacity: PipeCapacity) -> u32 {
  descriptor = u32.of(@pipes.size) else panic("all 2^32 descriptors have been used")
  @pipes.push(Pipe { buffer: List.filled(capacity, u8(0)) })
  descriptor
}

// Ends the stream. Writes fail from now on, and reads do once they've taken what's left. Returns
// false if no such pipe is open.
pub fn Pipes.close(edit self, descriptor: u32) -> Bool {
  edit pipe = @pipes.get(descriptor) else return false
  if pipe.is_closed { return false }

  pipe.is_closed = true
  pipe.free_if_finished()
  @wake(descriptor)
  true
}

pub Pipes is Devices {
  fn read(edit self, descriptor: u32, edit buffer: [u8]) -> Transfer {
    edit pipe = @pipes.get(descriptor) else return :bad_descriptor
    if pipe.size == 0 {
      return if pipe.is_closed { :closed } else { pipe.block() }
    }

    count = min(buffer.size, pipe.size)
    pipe.pop_into(edit buffer[..count])
    pipe.free_if_finished()
    @wake(descriptor)
    :moved(count)
  }

  fn write(edit self, descriptor: u32, buffer: [u8]) -> Transfer {
    edit pipe = @pipes.get(descriptor) else return :bad_descriptor
    if pipe.is_closed { return :closed }
    if pipe.size == pipe.buffer.size { return pipe.block() }

    count = min(buffer.size, pipe.buffer.size - pipe.size)
    pipe.push(buffer[..count])
    @wake(descriptor)
    :moved(count)
  }

  fn next_ready(edit self) -> u32? {
    descriptor = try @first_ready
    @pipes[descriptor].readiness = :quiet
    @first_ready = @pipes[descriptor].next_ready.take()
    if @first_ready is none { @last_ready = none }
    descriptor
  }
}

fn Pipes.wake(edit self, descriptor: u32) {
  if @pipes[descriptor].readiness is not :watched { return }

  @pipes[descriptor].readiness = :ready
  if @last_ready is some(last) {
    @pipes[last].next_ready = descriptor
  } else {
    @first_ready = descriptor
  }

  @last_ready = descriptor
}

fn Pipe.block(edit self) -> Transfer {
  if @readiness is :quiet { @readiness = :watched }
  :would_block
}

fn Pipe.push(edit self, bytes: [u8]) {
  back = @wrapped(@front + @size)
  head = min(bytes.size, @buffer.size - back)
  @buffer[back..back + head].copy_from(bytes[..head])
  if head < bytes.size { @buffer[..bytes.size - head].copy_from(bytes[head..]) }
  @size += bytes.size
}

fn Pipe.pop_into(edit self, edit bytes: [u8]) {
  head = min(bytes.size, @buffer.size - @front)
  bytes[..head].copy_from(@buffer[@front..@front + head])
  if head < bytes.size { bytes[head..].copy_from(@buffer[..bytes.size - head]) }
  @front = @wrapped(@front + bytes.size)
  @size -= bytes.size
}

fn Pipe.wrapped(self, at: Size) -> Size {
  if at < @buffer.size { at } else { at - @buffer.size }
}

fn Pipe.free_if_finished(edit self) {
  if @is_closed and @size == 0 { @buffer = [] }
}
