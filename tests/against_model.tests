// Compares a small ring with the plain kernel, on awkward devices, with every kind of call.

import random { Rng }
import sysring { Io, Limits, Request }
import ./draws { FewTags, Mix, drop_stray_forwards, random_bytes }
import ./helpers { end }
import ./pairs { Pair, interrupt }
import ./streams { Streams }

const memory_size = 32

fn draw_io(edit rng: Rng, _position: Int) -> Io {
  Io {
    descriptor: u32(rng.below(if rng.chance(0.1) { 5 } else { 3 })),
    address: u32(rng.below(27)),
    size: u32(rng.below(8)),
  }
}

// Few tags, descriptors and times are used, so that requests often meet and tie.
const mix = Mix {
  ops: [
    :nop,
    :read,
    :read_exact,
    :write,
    :write,
    :timer,
    :cancel,
    :read_message,
    :read_shared,
    :read_shared,
    :forward,
    :forward,
  ],
  draw_io,
  tags: FewTags { count: 6 },
  delay_steps: 4,
  timeout_steps: 5,
  timeout_chance: 0.4,
  link_chance: 0.4,
  barrier_chance: 0.07,
}

// Some of these are malformed.
fn random_batch(edit rng: Rng) -> List<Request> {
  var requests = List.filled_by(rng.below(7), _ => mix.request(edit rng))
  if not requests.is_empty() and rng.chance(0.9) { requests[requests.size - 1].links_next = false }
  if rng.chance(0.9) { drop_stray_forwards(edit requests) }
  requests
}

fn take_step(edit pair: Pair<Streams, Streams>, edit rng: Rng) {
  descriptor = u32(rng.below(3))
  match rng.below(126) {
    0..=34 => _ = pair.submit(random_batch(edit rng))
    35..=46 => pair.cancel(mix.target(edit rng))
    47..=56 => pair.pass_time(rng.below(6))
    57..=61 => pair.wait(rng.below(5), pair.model.now + rng.below(6) * 1us)
    62..=70 => {
      bytes = random_bytes(edit rng, 1 + rng.below(3))
      interrupt(edit pair, (edit streams) => { _ = streams.write(descriptor, bytes) })
    }
    71..=78 => interrupt(edit pair, (edit streams) => {
      var buffer = [u8(0); 3]
      _ = streams.read(descriptor, edit buffer)
    })
    79 => interrupt(edit pair, (edit streams) => streams.close(descriptor))
    80..=84 => pair.wait(pair.model.completions.size + rng.below(5), end)
    85..=99 => _ = pair.give_back(rng.below(pair.model.limits.shared_buffers + 1))
    100..=105 => pair.give_back_all()
    else => for _ in 0..rng.below(20) { _ = pair.next_completion() }
  }
}

fn compare_histories(seed: u32, start: Duration) {
  var rng = random.new(seed)
  limits = Limits {
    pool: rng.between(1, 24),
    completions: rng.between(1, 40),
    memory: memory_size,
    shared_buffers: rng.below(4),
    shared_size: rng.below(9),
  }

  var pair = Pair.new(Streams {}, Streams {}, limits, random_bytes(edit rng, memory_size))
  pair.pass_time(1, step: start)

  for _ in 0..150 {
    take_step(edit pair, edit rng)
    pair.expect_same_state()
    expect pair.ring.devices == pair.model.devices
  }

  while pair.next_completion() is not none {}
}

test "the ring does just what the plain kernel does" (seed: u32) { compare_histories(seed, 0s) }

test "it does so near the end of the clock too, where some deadlines can't fire" (seed: u32) {
  compare_histories(seed, end - seed % 40 * 1us)
}
