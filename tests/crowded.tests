// Compares a ring of real pipes with the plain kernel on plain ones, where many requests are parked
// in long chains, and their tags and descriptors collide in any table that's indexed by low bits.

import random { Rng }
import sysring { Batch, Io, Limits, Op, Request, Ring }
import ../pipes { Pipes }
import ./helpers { collect }
import ./model { Model, drop_stray_forwards, random_bytes }
import ./plain_pipes { PlainPipes }

const memory_size = 64
const pipe_count = 130
const descriptors: List<u32> = [0, 1, 32, 64, 65, 128]

// What one history's requests look like.
data Style {
  tag_count: Int,
  tag_stride: Int,
  link_chance: F64,
  barrier_chance: F64,
  time_step: Duration,
}

fn random_style(edit rng: Rng) -> Style {
  Style {
    tag_count: [1, 3, 8, 100][rng.below(4)],
    tag_stride: [1, 1, 3, 1 << 32, 1 << 50][rng.below(5)],
    link_chance: [0.2, 0.65, 0.9][rng.below(3)],
    barrier_chance: [0.0, 0.0, 0.04][rng.below(3)],
    time_step: [1us, 200us, 100ms, 10m][rng.below(4)],
  }
}

fn Style.tag(self, edit rng: Rng) -> u64 { u64(rng.below(@tag_count) * @tag_stride) }

fn random_descriptor(edit rng: Rng) -> u32 { descriptors[rng.below(descriptors.size)] }

fn Style.request(self, edit rng: Rng, is_last: Bool) -> Request {
  (address, size) = (u32(rng.below(45)), u32(rng.below(21)))
  io = Io { descriptor: random_descriptor(edit rng), address, size }
  ops: List<Op> = [
    :nop,
    :read(io),
    :read_exact(io),
    :read_exact(io),
    :write(io),
    :write(io),
    :timer(rng.below(8) * @time_step),
    :cancel(@tag(edit rng)),
    :read_message(io),
    :read_shared(io.descriptor),
    :read_shared(io.descriptor),
    :forward(io.descriptor),
    :forward(io.descriptor),
  ]

  Request {
    tag: @tag(edit rng),
    op: ops[rng.below(ops.size)],
    timeout: if rng.chance(0.3) { rng.below(8) * @time_step } else { none },
    links_next: not is_last and rng.chance(@link_chance),
    is_barrier: rng.chance(@barrier_chance),
  }
}

data Pair { ring: Ring<Pipes>, model: Model<PlainPipes> }

fn Pair.new(pool: Int, shared_buffers: Int, memory: List<u8>) -> Pair {
  var pipes = Pipes.new(), plain = PlainPipes {}
  for _ in 0..pipe_count { expect pipes.open(16) == plain.open(16) }

  limits = Limits { pool, completions: pool, memory: memory.size, shared_buffers, shared_size: 12 }
  var ring = Ring.new(pipes, limits)
  ring.memory().copy_from(memory)
  Pair { ring, model: Model { limits, memory, devices: plain } }
}

// The outside world uses several pipes in one event, so that several are ready at once.
fn Pair.interrupt(edit self, edit rng: Rng) {
  @ring.interrupt(
    (edit pipes) => for _ in 0..rng.below(6) {
      descriptor = random_descriptor(edit rng)
      bytes = random_bytes(edit rng, 1 + rng.below(20))
      if rng.chance(0.6) {
        expect pipes.write(descriptor, bytes) == @model.devices.write(descriptor, bytes)
      } else {
        var found = copy bytes, expected = copy bytes
        expect pipes.read(descriptor, edit found) == @model.devices.read(descriptor, edit expected)
        expect found == expected
      }
    }
  )

  @model.settle()
}

fn Pair.take_step(edit self, style: Style, edit rng: Rng) {
  match rng.below(10) {
    0..=2 => {
      count = min(rng.below(24), @ring.room())
      var requests = List.filled_by(count, i => style.request(edit rng, i == count - 1))
      drop_stray_forwards(edit requests)
      @ring.submit(Batch.of(requests).packed)
      expect @model.submit(requests) is none
    }
    3..=5 => @interrupt(edit rng)
    6..=8 => {
      tag = style.tag(edit rng)
      expect @ring.cancel(tag) == @model.cancel(tag)
    }
    else => {
      for _ in 0..rng.below(4) { @model.tick(style.time_step) }
      @ring.advance_to(@model.now)
    }
  }
}

test "a crowded ring does just what the plain kernel does" (seed: u32) {
  var rng = random.new(seed)
  var pair = Pair.new(rng.between(20, 64), rng.between(1, 5), random_bytes(edit rng, memory_size))
  style = random_style(edit rng)
  for _ in 0..60 {
    pair.take_step(style, edit rng)
    if rng.choice(pair.model.held) is some(buffer) {
      expect pair.ring.give_back(buffer) and pair.model.give_back(buffer)
    }

    if rng.chance(0.3) {
      expect pair.ring.give_back_all() == pair.model.give_back_all()
    }

    for completion in collect(edit pair.ring) { expect pair.model.next_completion() == completion }
    expect pair.model.completions == []
    expect pair.ring.counters == pair.model.counters and pair.ring.memory() == pair.model.memory
    expect pair.ring.room() == pair.model.limits.pool - pair.model.pending().size
  }
}
