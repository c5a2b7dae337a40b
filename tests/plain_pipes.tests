// Slow, plain pipes, which share no code with the real ones.

import random { Rng }
import sysring { Devices, Transfer }
import ../pipes { Pipes }

pub data PlainPipe { capacity: Int, contents: List<u8> = [], is_closed: Bool = false }

pub data PlainPipes {
  pipes: List<PlainPipe> = [],
  watched: List<u32> = [],  // A call has blocked on each, and it hasn't changed since.
  ready: List<u32> = [],
}

pub fn PlainPipes.open(edit self, capacity: Int) -> u32 {
  @pipes.push(PlainPipe { capacity })
  u32(@pipes.size - 1)
}

pub fn PlainPipes.close(edit self, descriptor: u32) -> Bool {
  if descriptor >= @pipes.size or @pipes[descriptor].is_closed { return false }
  @pipes[descriptor].is_closed = true
  @note_change(descriptor)
  true
}

fn PlainPipes.block(edit self, descriptor: u32) -> Transfer {
  if not @ready.has(descriptor) { @watched.push_unique(descriptor) }
  :would_block
}

fn PlainPipes.note_change(edit self, descriptor: u32) {
  if @watched.find(descriptor) is some(at) { @ready.push(@watched.remove(at)) }
}

pub PlainPipes is Devices {
  fn read(edit self, descriptor: u32, edit buffer: [u8]) -> Transfer {
    edit pipe = @pipes.get(descriptor) else return :bad_descriptor
    if pipe.contents.is_empty() and pipe.is_closed { return :closed }
    if buffer.is_empty() { return :moved(0) }
    if pipe.contents.is_empty() { return @block(descriptor) }

    count = min(buffer.size, pipe.contents.size)
    buffer[..count].copy_from(pipe.contents[..count])
    pipe.contents.remove_range(0, count)
    @note_change(descriptor)
    :moved(count)
  }

  fn write(edit self, descriptor: u32, buffer: [u8]) -> Transfer {
    edit pipe = @pipes.get(descriptor) else return :bad_descriptor
    if pipe.is_closed { return :closed }
    if buffer.is_empty() { return :moved(0) }
    if pipe.contents.size == pipe.capacity { return @block(descriptor) }

    count = min(buffer.size, pipe.capacity - pipe.contents.size)
    pipe.contents.extend(buffer[..count])
    @note_change(descriptor)
    :moved(count)
  }

  fn next_ready(edit self) -> u32? {
    if @ready.is_empty() { none } else { @ready.remove(0) }
  }
}

test "pipes do just what plain ones do" (seed: u32) {
  var rng = random.new(seed), pipes = Pipes.new(), plain = PlainPipes {}
  capacities = List.filled_by(3, _ => [1, 5, 64, 100, 4096, 70_000][rng.below(6)])

  // After enough other capacities, these have buffers that are larger than they may use.
  for capacity in 9..9 + rng.below(12) { expect pipes.open(capacity) == plain.open(capacity) }

  for _ in 0..500 {
    descriptor = u32(rng.below(plain.pipes.size + 1))
    size = rng.below([4, 40, 150, 5000][rng.below(4)])
    match rng.below(100) {
      0..=5 => {
        capacity = capacities[rng.below(capacities.size)]
        expect pipes.open(capacity) == plain.open(capacity)
      }
      6..=8 => expect pipes.close(descriptor) == plain.close(descriptor)
      9..=16 => expect pipes.next_ready() == plain.next_ready()
      17..=55 => {
        bytes = rng.bytes(size)
        expect pipes.write(descriptor, bytes) == plain.write(descriptor, bytes)
      }
      else => {
        var found = List.filled(size, u8(0)), expected = List.filled(size, u8(0))
        expect pipes.read(descriptor, edit found) == plain.read(descriptor, edit expected)
        expect found == expected
      }
    }
  }

  for _ in 0..=plain.ready.size { expect pipes.next_ready() == plain.next_ready() }
}
