import random { Rng }
import sysring { Batch, Io, Limits, Refusal, Request, Ring }
import ./draws { FewTags, Mix, drop_stray_forwards, random_bytes }
import ./helpers { end }
import ./model { Model }
import ./streams { Streams }

const memory_size = 32

fn draw_io(edit rng: Rng, _position: Int) -> Io {
  Io {
    descriptor: u32(rng.below(if rng.chance(0.1) { 5 } else { 3 })),
    address: u32(rng.below(27)),
    size: u32(rng.below(8)),
  }
}

// Few tags, descriptors and times are used, so that requests often meet and tie.
const mix = Mix {
  ops: [
    :nop,
    :read,
    :read_exact,
    :write,
    :write,
    :timer,
    :cancel,
    :read_message,
    :read_shared,
    :read_shared,
    :forward,
    :forward,
  ],
  draw_io,
  tags: FewTags { count: 6 },
  delay_steps: 4,
  timeout_steps: 5,
  timeout_chance: 0.4,
  link_chance: 0.4,
  barrier_chance: 0.07,
}

// Some of these are malformed.
fn random_batch(edit rng: Rng) -> List<Request> {
  var requests = List.filled_by(rng.below(7), _ => mix.request(edit rng))
  if not requests.is_empty() and rng.chance(0.9) { requests[requests.size - 1].links_next = false }
  if rng.chance(0.9) { drop_stray_forwards(edit requests) }
  requests
}

fn try_submit(edit ring: Ring<Streams>, requests: [Request]) -> Refusal? {
  ring.submit(Batch.of(requests).packed) catch refusal { return refusal }
  none
}

// Does the same thing to both, as the outside world.
fn interrupt(edit ring: Ring<Streams>, edit model: Model<Streams>, event: fn(edit Streams)) {
  ring.interrupt((edit streams) => event(edit streams))
  event(edit model.devices)
  model.settle()
}

fn take_step(edit ring: Ring<Streams>, edit model: Model<Streams>, edit rng: Rng) {
  descriptor = u32(rng.below(3))
  match rng.below(126) {
    0..=34 => {
      requests = random_batch(edit rng)
      expect try_submit(edit ring, requests) == model.submit(requests)
    }
    35..=46 => {
      tag = mix.target(edit rng)
      expect ring.cancel(tag) == model.cancel(tag)
    }
    47..=56 => {
      for _ in 0..rng.below(6) { model.tick() }
      ring.advance_to(model.now)
    }
    57..=61 => {
      (count, until) = (rng.below(5), model.now + rng.below(6) * 1us)
      expect ring.wait(count, until) == model.wait(count, until)
    }
    62..=70 => {
      bytes = random_bytes(edit rng, 1 + rng.below(3))
      interrupt(edit ring, edit model, (edit streams) => { _ = streams.write(descriptor, bytes) })
    }
    71..=78 => interrupt(edit ring, edit model, (edit streams) => {
      var buffer = [u8(0); 3]
      _ = streams.read(descriptor, edit buffer)
    })
    79 => interrupt(edit ring, edit model, (edit streams) => streams.close(descriptor))
    80..=84 => {
      count = model.completions.size + rng.below(5)
      expect ring.wait(count, end) == model.wait(count, end)
    }
    85..=99 => {
      number = rng.below(model.limits.shared_buffers + 1)
      expect ring.give_back(number) == model.give_back(number)
    }
    100..=105 => expect ring.give_back_all() == model.give_back_all()
    else => for _ in 0..rng.below(20) { expect ring.next_completion() == model.next_completion() }
  }
}

fn compare_histories(seed: u32, start: Duration) {
  var rng = random.new(seed)
  limits = Limits {
    pool: rng.between(1, 24),
    completions: rng.between(1, 40),
    memory: memory_size,
    shared_buffers: rng.below(4),
    shared_size: rng.below(9),
  }

  var ring = Ring.new(Streams {}, limits)
  var model = Model {
    limits,
    memory: random_bytes(edit rng, memory_size),
    devices: Streams {},
    now: start,
  }

  ring.memory().copy_from(model.memory)
  ring.advance_to(start)

  for _ in 0..150 {
    take_step(edit ring, edit model, edit rng)
    expect ring.counters == model.counters and ring.now() == model.now
    expect ring.pending() == model.pending().size
    expect ring.memory() == model.memory and ring.devices == model.devices
  }

  for completion in model.completions { expect ring.next_completion() == completion }
  expect ring.next_completion() is none
}

test "the ring does just what the plain kernel does" (seed: u32) { compare_histories(seed, 0s) }

test "it does so near the end of the clock too, where some deadlines can't fire" (seed: u32) {
  compare_histories(seed, end - seed % 40 * 1us)
}
