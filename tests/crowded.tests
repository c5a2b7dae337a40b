// Compares a ring of real pipes with the plain kernel on plain ones, where many requests are parked
// in long chains, and their tags and descriptors collide in any table that's indexed by low bits.

import random { Rng }
import sysring { Io, Limits }
import ../pipes { Pipes }
import ./draws { FewTags, Mix, random_bytes }
import ./pairs { Pair }
import ./plain_pipes { PlainPipes }

const memory_size = 64
const pipe_count = 130
const descriptors: List<u32> = [0, 1, 32, 64, 65, 128]

fn random_descriptor(edit rng: Rng) -> u32 { descriptors[rng.below(descriptors.size)] }

fn draw_io(edit rng: Rng, _position: Int) -> Io {
  (address, size) = (u32(rng.below(45)), u32(rng.below(21)))
  Io { descriptor: random_descriptor(edit rng), address, size }
}

// Each history has a mix of its own.
fn random_mix(edit rng: Rng) -> Mix {
  Mix {
    ops: [
      :nop,
      :read,
      :read_exact,
      :read_exact,
      :write,
      :write,
      :timer,
      :cancel,
      :read_message,
      :read_shared,
      :read_shared,
      :forward,
      :forward,
    ],
    draw_io,
    tags: FewTags {
      count: [1, 3, 8, 100][rng.below(4)],
      stride: [1, 1, 3, 1 << 32, 1 << 50][rng.below(5)],
    },
    timeout_chance: 0.3,
    link_chance: [0.2, 0.65, 0.9][rng.below(3)],
    barrier_chance: [0.0, 0.0, 0.04][rng.below(3)],
    time_step: [1us, 200us, 100ms, 10m][rng.below(4)],
    delay_steps: 8,
    timeout_steps: 8,
  }
}

fn random_pair(edit rng: Rng) -> Pair<Pipes, PlainPipes> {
  var pipes = Pipes.new(), plain = PlainPipes {}
  for _ in 0..pipe_count { expect pipes.open(16) == plain.open(16) }

  (pool, shared_buffers) = (rng.between(20, 64), rng.between(1, 5))
  limits = Limits { pool, completions: pool, memory: memory_size, shared_buffers, shared_size: 12 }
  Pair.new(pipes, plain, limits, random_bytes(edit rng, memory_size))
}

// The outside world uses several pipes in one event, so that several are ready at once.
fn use_pipes(edit pipes: Pipes, edit plain: PlainPipes, edit rng: Rng) {
  for _ in 0..rng.below(6) {
    descriptor = random_descriptor(edit rng)
    bytes = random_bytes(edit rng, 1 + rng.below(20))
    if rng.chance(0.6) {
      expect pipes.write(descriptor, bytes) == plain.write(descriptor, bytes)
    } else {
      var found = copy bytes, expected = copy bytes
      expect pipes.read(descriptor, edit found) == plain.read(descriptor, edit expected)
      expect found == expected
    }
  }
}

fn take_step(edit pair: Pair<Pipes, PlainPipes>, mix: Mix, edit rng: Rng) {
  match rng.below(10) {
    0..=2 => {
      count = min(rng.below(24), pair.ring.room())
      expect pair.submit(mix.batch(edit rng, count)) is none
    }
    3..=5 => {
      pair.ring.interrupt((edit pipes) => use_pipes(edit pipes, edit pair.model.devices, edit rng))
      pair.model.settle()
    }
    6..=8 => pair.cancel(mix.target(edit rng))
    else => pair.pass_time(rng.below(4), mix.time_step)
  }
}

test "a crowded ring does just what the plain kernel does" (seed: u32) {
  var rng = random.new(seed)
  var pair = random_pair(edit rng)
  mix = random_mix(edit rng)
  for _ in 0..60 {
    take_step(edit pair, mix, edit rng)
    if rng.choice(pair.model.held) is some(buffer) { expect pair.give_back(buffer) }
    if rng.chance(0.3) { pair.give_back_all() }
    while pair.next_completion() is not none {}

    pair.expect_same_state()
    expect pair.ring.room() == pair.model.limits.pool - pair.model.pending().size
  }
}
