// Compares a ring of real pipes with the plain kernel on plain ones, where many requests are parked
// in long chains, and their tags and descriptors collide in any table that's indexed by low bits.

import random { Rng }
import sysring { Batch, Io, Limits, Ring }
import ../pipes { Pipes }
import ./draws { FewTags, Mix, random_bytes }
import ./helpers { collect }
import ./model { Model }
import ./plain_pipes { PlainPipes }

const memory_size = 64
const pipe_count = 130
const descriptors: List<u32> = [0, 1, 32, 64, 65, 128]

fn random_descriptor(edit rng: Rng) -> u32 { descriptors[rng.below(descriptors.size)] }

fn draw_io(edit rng: Rng, _position: Int) -> Io {
  (address, size) = (u32(rng.below(45)), u32(rng.below(21)))
  Io { descriptor: random_descriptor(edit rng), address, size }
}

// Each history has a mix of its own.
fn random_mix(edit rng: Rng) -> Mix {
  Mix {
    ops: [
      :nop,
      :read,
      :read_exact,
      :read_exact,
      :write,
      :write,
      :timer,
      :cancel,
      :read_message,
      :read_shared,
      :read_shared,
      :forward,
      :forward,
    ],
    draw_io,
    tags: FewTags {
      count: [1, 3, 8, 100][rng.below(4)],
      stride: [1, 1, 3, 1 << 32, 1 << 50][rng.below(5)],
    },
    timeout_chance: 0.3,
    link_chance: [0.2, 0.65, 0.9][rng.below(3)],
    barrier_chance: [0.0, 0.0, 0.04][rng.below(3)],
    time_step: [1us, 200us, 100ms, 10m][rng.below(4)],
    delay_steps: 8,
    timeout_steps: 8,
  }
}

data Pair { ring: Ring<Pipes>, model: Model<PlainPipes> }

fn Pair.new(pool: Int, shared_buffers: Int, memory: List<u8>) -> Pair {
  var pipes = Pipes.new(), plain = PlainPipes {}
  for _ in 0..pipe_count { expect pipes.open(16) == plain.open(16) }

  limits = Limits { pool, completions: pool, memory: memory.size, shared_buffers, shared_size: 12 }
  var ring = Ring.new(pipes, limits)
  ring.memory().copy_from(memory)
  Pair { ring, model: Model { limits, memory, devices: plain } }
}

// The outside world uses several pipes in one event, so that several are ready at once.
fn Pair.interrupt(edit self, edit rng: Rng) {
  @ring.interrupt(
    (edit pipes) => for _ in 0..rng.below(6) {
      descriptor = random_descriptor(edit rng)
      bytes = random_bytes(edit rng, 1 + rng.below(20))
      if rng.chance(0.6) {
        expect pipes.write(descriptor, bytes) == @model.devices.write(descriptor, bytes)
      } else {
        var found = copy bytes, expected = copy bytes
        expect pipes.read(descriptor, edit found) == @model.devices.read(descriptor, edit expected)
        expect found == expected
      }
    }
  )

  @model.settle()
}

fn Pair.take_step(edit self, mix: Mix, edit rng: Rng) {
  match rng.below(10) {
    0..=2 => {
      count = min(rng.below(24), @ring.room())
      requests = mix.batch(edit rng, count)
      @ring.submit(Batch.of(requests).packed)
      expect @model.submit(requests) is none
    }
    3..=5 => @interrupt(edit rng)
    6..=8 => {
      tag = mix.target(edit rng)
      expect @ring.cancel(tag) == @model.cancel(tag)
    }
    else => {
      for _ in 0..rng.below(4) { @model.tick(mix.time_step) }
      @ring.advance_to(@model.now)
    }
  }
}

test "a crowded ring does just what the plain kernel does" (seed: u32) {
  var rng = random.new(seed)
  var pair = Pair.new(rng.between(20, 64), rng.between(1, 5), random_bytes(edit rng, memory_size))
  mix = random_mix(edit rng)
  for _ in 0..60 {
    pair.take_step(mix, edit rng)
    if rng.choice(pair.model.held) is some(buffer) {
      expect pair.ring.give_back(buffer) and pair.model.give_back(buffer)
    }

    if rng.chance(0.3) {
      expect pair.ring.give_back_all() == pair.model.give_back_all()
    }

    for completion in collect(edit pair.ring) { expect pair.model.next_completion() == completion }
    expect pair.model.completions == []
    expect pair.ring.counters == pair.model.counters and pair.ring.memory() == pair.model.memory
    expect pair.ring.room() == pair.model.limits.pool - pair.model.pending().size
  }
}
