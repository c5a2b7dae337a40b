// Simulated pipes, for a ring to read and write. A pipe is a bounded stream of bytes with one
// descriptor, which both the task and the outside world can use. A connection is two pipes.

pub module

import ./engine/shelf { Buffer, Shelf, max_buffers }
import ./sysring { Devices, Transfer }

pub type PipeCapacity = Int where 1 <= it <= 1 << 32

// Opening a pipe sets aside all that it needs, so that reading and writing never allocate.
pub type Pipes {
  pipes: List<Pipe> = [],
  shelves: List<Shelf> = [],
  newest_shelves: Map<Int, u32> = Map(),  // By capacity.

  // A circular queue with room for every pipe. Its size is a power of two.
  ready: List<u32> = [0],
  ready_front: u32 = 0,
  ready_count: Int = 0,
}

// A pipe is watched once a call has blocked on it, and then ready from its next change until that
// has been reported.
type Readiness = quiet | watched | ready

// An open pipe is empty or holding. A closed one is draining until it's empty, and then finished.
type Stage = empty | holding | draining | finished

// The buffer only means something while the pipe holds bytes.
type Pipe { shelf: u32, buffer: Buffer = 0, stage: Stage = :empty, readiness: Readiness = :quiet }

// Each shelf for a capacity is twice as large as the last, up to this many bytes. A pipe that's
// larger has a shelf to itself.
const shelf_size = 1 << 19

pub fn Pipes.new() -> Pipes { Pipes {} }

// Returns the descriptor of a new, empty pipe. Descriptors count up from 0 and are never reused,
// so a request that's left over from a closed connection can't reach a newer one.
pub fn Pipes.open(edit self, capacity: PipeCapacity) -> u32 {
  descriptor = u32.of(@pipes.size) else panic("all 2^32 descriptors have been used")
  if @pipes.size == @ready.size { @grow_ready() }
  @pipes.push(Pipe { shelf: @join_shelf(capacity) })
  descriptor
}

fn Pipes.grow_ready(edit self) {
  var larger = List.filled(2 * @ready.size, u32(0))
  for i in 0..@ready_count { larger[i] = @ready[@ready_position(i)] }
  (@ready, @ready_front) = (larger, 0)
}

fn Pipes.join_shelf(edit self, capacity: PipeCapacity) -> u32 {
  var shelf = u32(@shelves.size), buffer_count = 1
  if @newest_shelves.get(capacity) is some(newest) {
    if @shelves[newest].join() { return newest }

    most = min(shelf_size.ceil_div(capacity), max_buffers)
    buffer_count = (2 * @shelves[newest].buffer_count()).clamp(1, most)

    // If all of its pipes have finished, the new shelf takes its place.
    if @shelves[newest].buffer_count() == 0 { shelf = newest }
  }

  fresh = Shelf.new(capacity, buffer_count)
  if shelf < @shelves.size { @shelves[shelf] = fresh } else { @shelves.push(fresh) }
  @newest_shelves[capacity] = shelf
  _ = @shelves[shelf].join()
  shelf
}

// Ends the stream. Writes fail from now on, and reads do once they've taken what's left. Returns
// false if no such pipe is open.
pub fn Pipes.close(edit self, descriptor: u32) -> Bool {
  edit pipe = @pipes.get(descriptor) else return false
  match pipe.stage {
    :empty => pipe.finish(edit @shelves[pipe.shelf])
    :holding => pipe.stage = :draining
    :draining | :finished => return false
  }

  @wake(descriptor)
  true
}

pub Pipes is Devices {
  inline fn read(edit self, descriptor: u32, edit buffer: [u8]) -> Transfer {
    edit pipe = @pipes.get(descriptor) else return :bad_descriptor
    if pipe.stage is :empty { return pipe.block() }
    if pipe.stage is :finished { return :closed }

    edit shelf = @shelves[pipe.shelf]
    held = shelf.size_of(pipe.buffer)
    count = min(buffer.size, held)
    shelf.pop_into(pipe.buffer, edit buffer[..count])
    if count == held {
      shelf.take_back(pipe.buffer)
      if pipe.stage is :draining { pipe.finish(edit shelf) } else { pipe.stage = :empty }
    }

    @wake(descriptor)
    :moved(count)
  }

  inline fn write(edit self, descriptor: u32, buffer: [u8]) -> Transfer {
    edit pipe = @pipes.get(descriptor) else return :bad_descriptor
    edit shelf = @shelves[pipe.shelf]
    var count: Size = 0
    if pipe.stage is :empty {
      count = min(buffer.size, shelf.capacity)
      if count > 0 {
        (pipe.buffer, pipe.stage) = (shelf.lend(buffer[..count]), :holding)
      }
    } else if pipe.stage is :holding {
      room = shelf.capacity - shelf.size_of(pipe.buffer)
      if room == 0 { return pipe.block() }
      count = min(buffer.size, room)
      shelf.push(pipe.buffer, buffer[..count])
    } else {
      return :closed
    }

    @wake(descriptor)
    :moved(count)
  }

  inline fn next_ready(edit self) -> u32? {
    if @ready_count == 0 { return none }

    descriptor = @ready[@ready_front]
    @pipes[descriptor].readiness = :quiet
    @ready_count -= 1

    // An empty queue starts again from the top, so that the rest of it stays untouched.
    @ready_front = if @ready_count == 0 { 0 } else { @ready_position(1) }
    descriptor
  }

  inline fn prefetch_descriptor(self, descriptor: u32) { @pipes.prefetch(descriptor) }

  inline fn upcoming_ready(self, ahead: Size) -> u32? {
    if ahead < @ready_count { @ready[@ready_position(ahead)] } else { none }
  }
}

fn Pipes.ready_position(self, ahead: Int) -> u32 {
  (@ready_front +% u32.wrap(ahead)) & u32.wrap(@ready.size - 1)
}

inline fn Pipes.wake(edit self, descriptor: u32) {
  if @pipes[descriptor].readiness is not :watched { return }

  @pipes[descriptor].readiness = :ready
  @ready[@ready_position(@ready_count)] = descriptor
  @ready_count += 1
}

fn Pipe.block(edit self) -> Transfer {
  if @readiness is :quiet { @readiness = :watched }
  :would_block
}

fn Pipe.finish(edit self, edit shelf: Shelf) {
  @stage = :finished
  shelf.leave()
}
