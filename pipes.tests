import random

type Few = Int where 1 <= it <= 7
type Step = write(Few) | read(Few)

test "bytes come out of a pipe as they went in" (capacity: Few, steps: List<Step>) {
  var pipes = Pipes.new(), contents = List<u8>(), written = 0
  pipe = pipes.open(capacity)
  for step in steps {
    match step {
      :write(size) => {
        bytes = List.filled_by(size, i => u8.wrap(written + i))
        fits = min(size, capacity - contents.size)
        expect pipes.write(pipe, bytes) == if fits == 0 { :would_block } else { :moved(fits) }
        contents.extend(bytes[..fits])
        written += fits
      }
      :read(size) => {
        var buffer = List.filled(size, u8(0))
        found = min(size, contents.size)
        expect pipes.read(pipe, edit buffer)
          == if found == 0 { :would_block } else { :moved(found) }
        expect buffer[..found] == contents[..found]
        contents.remove_range(0, found)
      }
    }
  }
}

test "a closed pipe gives up what it holds, and then its place" {
  var pipes = Pipes.new(), buffer = [u8(0); 4]
  pipe = pipes.open(4)
  expect pipes.write(pipe, "ab") == :moved(2)
  expect pipes.close(pipe) and not pipes.close(pipe)
  expect pipes.write(pipe, "c") == :closed
  expect pipes.read(pipe, edit buffer) == :moved(2) and buffer[..2] == "ab"
  expect pipes.read(pipe, edit buffer) == :closed
  expect pipes.shelves.all[pipes.pipes[pipe].shelf].users == 0
  expect pipes.open(4) != pipe and pipes.places() == 1
}

test "a descriptor that was never opened is refused" {
  var pipes = Pipes.new(), buffer = [u8(0); 4]
  expect pipes.read(0, edit buffer) == :bad_descriptor
  expect pipes.write(0, "a") == :bad_descriptor
  expect not pipes.close(0)
}

test "a read or a write of no bytes moves none, unless the stream has ended or never began" {
  var pipes = Pipes.new(), buffer = [u8(0); 1]
  pipe = pipes.open(1)
  expect pipes.read(pipe, edit buffer[..0]) == :moved(0) and pipes.write(pipe, "") == :moved(0)
  expect pipes.write(pipe, [1]) == :moved(1)
  expect pipes.read(pipe, edit buffer[..0]) == :moved(0) and pipes.write(pipe, "") == :moved(0)

  expect pipes.close(pipe)
  expect pipes.write(pipe, "") == :closed and pipes.read(pipe, edit buffer[..0]) == :moved(0)
  expect pipes.read(pipe, edit buffer) == :moved(1) and buffer == [1]
  expect pipes.read(pipe, edit buffer[..0]) == :closed

  expect pipes.read(pipe + 1, edit buffer[..0]) == :bad_descriptor
  expect pipes.write(pipe + 1, "") == :bad_descriptor
}

test "a pipe is reported once, and only after a call has blocked on it" {
  var pipes = Pipes.new(), buffer = [u8(0); 4]
  quiet = pipes.open(4)
  watched = pipes.open(4)
  expect pipes.read(watched, edit buffer) == :would_block
  expect pipes.next_ready() is none

  for pipe in [quiet, watched, watched] { _ = pipes.write(pipe, "a") }
  expect pipes.next_ready() == watched
  expect pipes.next_ready() is none
}

test "pipes are reported in the order that they became ready, even if one blocks again" {
  var pipes = Pipes.new(), buffer = [u8(0); 4]
  for pipe in 0..u32(3) {
    expect pipes.open(4) == pipe
    expect pipes.read(pipe, edit buffer) == :would_block
  }

  for pipe in [u32(2), 0, 2, 1] {
    expect pipes.write(pipe, "a") == :moved(1) and pipes.read(pipe, edit buffer) == :moved(1)
    expect pipes.read(pipe, edit buffer) == :would_block
  }

  expect List.filled_by(4, _ => pipes.next_ready()) == [some(2), some(0), some(1), none]
}

test "connections that come and go reuse the memory of those before them" {
  var pipes = Pipes.new()
  if each(true, false) { _ = pipes.open(64) }
  for _ in 0..1000 { expect pipes.close(pipes.open(64)) }
  expect pipes.shelves.all.size <= 2 and pipes.places() <= 3
}

test "so do connections of two pipes" {
  var pipes = Pipes.new()
  for _ in 0..1000 {
    (uplink, downlink) = (pipes.open(64), pipes.open(64))
    expect pipes.close(uplink) and pipes.close(downlink)
  }

  expect pipes.shelves.all.size == 2
}

test "a pipe that stays open doesn't stop the rest of its shelf from being reused" {
  var pipes = Pipes.new()
  for _ in 0..50 {
    opened = List.filled_by(200, _ => pipes.open(4096))
    for i, pipe in opened {
      if i % 100 != 0 { expect pipes.close(pipe) }
    }
  }

  // No more than 300 were ever open at once.
  expect pipes.places() < 2 * 300
}

// Whether a capacity's memory suits the most of its pipes that have been in use at once.
fn Pipes.is_frugal(self, capacity: Int, peak: Int) -> Bool {
  shelves = @shelves.all.filter_map(shelf => if shelf.capacity == capacity {
    shelf.buffer_count
  } else {
    none
  })

  most_shelves = u64(peak).bit_width() + peak * capacity / 500_000
  shelves.sum() < max(2 * peak, 1) and shelves.size <= most_shelves
}

test "pipes take memory for how many were in use at once, however they come and go" (seed: u32) {
  var rng = random.new(seed), pipes = Pipes.new(), buffer = [u8(0); 1]
  capacities = [1, 64, 1 << 15]
  var in_use = List.filled(capacities.size, List<u32>()), peaks = List.filled(capacities.size, 0)
  for _ in 0..100 {
    kind = rng.below(capacities.size)
    edit open = in_use[kind]
    for _ in 0..rng.below(1 << rng.below(7)) { open.push(pipes.open(capacities[kind])) }
    peaks[kind] = max(peaks[kind], open.size)

    // A pipe that's closed with bytes in it is in use until they've been read.
    for _ in 0..rng.below(open.size + 1) {
      pipe = open.swap_remove(rng.below(open.size))
      if rng.chance(0.5) { expect pipes.write(pipe, "a") == :moved(1) }
      expect pipes.close(pipe)
      _ = pipes.read(pipe, edit buffer)
    }

    expect pipes.is_frugal(capacities[kind], peaks[kind])
  }
}

fn Pipes.places(self) -> Int { @shelves.all.sum(shelf => shelf.buffer_count) }

// Opens these pipes and closes them again. Returns whether that made or freed any shelf.
fn Pipes.reconnect(edit self, capacities: [Int]) -> Bool {
  before = @places()
  opened = capacities.map(capacity => @open(capacity))
  during = @places()
  for pipe in opened { expect @close(pipe) }
  during != before or @places() != before
}

test "a pipe that comes back needs no new shelf, however many are open" {
  (capacity, most) = each((64, 16_000), (4096, 1000), (65_536, 600), (1 << 20, 70))
  var pipes = Pipes.new()
  for _ in 0..most {
    _ = pipes.reconnect([capacity])
    expect not pipes.reconnect([capacity])
    _ = pipes.open(capacity)
  }
}

test "nor does a connection of several, whichever others have come and gone" (seed: u32) {
  var rng = random.new(seed), pipes = Pipes.new(), open = List<u32>()
  capacities = [64, 30_000, 65_536]
  for _ in 0..60 {
    for _ in 0..rng.below(8) { open.push(pipes.open(capacities[rng.below(3)])) }
    for _ in 0..min(rng.below(5), open.size) {
      expect pipes.close(open.swap_remove(rng.below(open.size)))
    }

    connection = List.filled_by(rng.between(1, 4), _ => capacities[rng.below(3)])
    _ = pipes.reconnect(connection)
    expect not pipes.reconnect(connection)
  }
}

test "every pipe can hold bytes and be ready at once" {
  count: u32 = 140_000  // Enough to fill a shelf of the largest size.
  var pipes = Pipes.new(), buffer = [u8(0); 4]
  for pipe in 0..count {
    expect pipes.open(4) == pipe and pipes.read(pipe, edit buffer) == :would_block
    expect pipes.write(pipe, pipe.le_bytes()) == :moved(4)
  }

  for pipe in 0..count {
    expect pipes.next_ready() == pipe
    expect pipes.read(pipe, edit buffer) == :moved(4) and buffer == pipe.le_bytes()
  }
}

test "pipes of many capacities each keep their own, on near shelves and far" {
  var pipes = Pipes.new(), buffer = [u8(0); 700]

  // It takes this many to fill the near shelves, with exact capacities and then rounded ones.
  capacities = List.filled_by(8 << 13, i => 17 + i % 8)
    + List.filled_by(11 << 13, i => min(1 << (i % 11), 600))
    + List.filled_by(1200, i => if i % 2 == 0 { 1 + i / 2 } else { 1 + i % 7 })
  for capacity in capacities {
    pipe = pipes.open(capacity)
    expect pipes.write(pipe, [u8.wrap(pipe); 700]) == :moved(capacity)
  }

  for pipe, capacity in capacities {
    expect pipes.close(u32(pipe)) and pipes.read(u32(pipe), edit buffer) == :moved(capacity)
    expect buffer[..capacity].all(byte => byte == u8.wrap(pipe))
  }

  expect pipes.shelves.all.size > far and pipes.shelves.all.all(shelf => shelf.users == 0)
}

test "pipes whose capacities differ only in their high bits each keep their own" {
  var pipes = Pipes.new()
  bytes = List.filled(1 << 17, u8(1))
  for capacity in [4, 4, 4 + (1 << 8), 4 + (1 << 16), 4] {
    expect pipes.write(pipes.open(capacity), bytes) == :moved(capacity)
  }
}

test "while shelves are few, they stop at about 512 KB, so that one open pipe can't keep much" {
  var pipes = Pipes.new()
  for _ in 0..3000 { _ = pipes.open(1024) }
  largest = pipes.shelves.all.map(shelf => shelf.buffer_count * 1024).max() else 0
  expect 500 << 10 <= largest <= 520 << 10
}

test "once a crowd has gone, about 1 MB is kept, and the pipes that follow use the small shelves" {
  var pipes = Pipes.new()
  var crowd = List.filled_by(each(3000, 40_000), _ => pipes.open(1024)), rng = random.new(1)
  if each(true, false) { crowd.reverse() }
  if each(true, false) { rng.shuffle(edit crowd) }
  for pipe in crowd { expect pipes.close(pipe) }
  expect pipes.places() * 1024 <= 1 << 20

  for _ in 0..3 { _ = pipes.open(1024) }
  expect pipes.shelves.all.sum(shelf => if shelf.users > 0 { shelf.buffer_count } else { 0 }) == 3
}
