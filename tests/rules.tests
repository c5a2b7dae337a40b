// Checks the rules in NOTES.md about completions, links, barriers and bytes, on what a task and the
// outside world can see. Unlike the plain kernel, these checks know nothing of the order in which
// things are scheduled.

import random { Rng }
import sysring { Batch, Completion, Io, Limits, Request, Ring }
import ../pipes { Pipes }
import ./draws { Mix }
import ./helpers { collect, drain, pipes_of }

const rounds = 60
const max_batch = 5
const buffer_size = 12
const inbox: u32 = 0
const outbox: u32 = 1

// A request's tag is its position among those accepted, and it has a buffer to itself.
data History {
  accepted: List<Request> = [],
  completions: List<Completion> = [],
  delivered: List<u8> = [],  // What the world put in the inbox.
  read: List<u8> = [],       // What the completions say was read from it.
  written: List<u8> = [],    // What the completions say was written to the outbox.
  received: List<u8> = [],   // What the world took from it.
}

fn draw_io(edit rng: Rng, position: Int) -> Io {
  Io { descriptor: inbox, address: u32(position * buffer_size), size: u32(rng.below(buffer_size)) }
}

const mix = Mix {
  ops: [:read, :read_exact, :write, :timer, :cancel],
  draw_io,
  writes_to: outbox,
  time_step: 1ms,
  delay_steps: 4,
  timeout_steps: 4,
  timeout_chance: 0.3,
  link_chance: 0.5,
  barrier_chance: 0.1,
}

fn History.submit(edit self, edit ring: Ring<Pipes>, edit rng: Rng) {
  (first, count) = (@accepted.size, 1 + rng.below(max_batch))
  requests = mix.batch(edit rng, count, first)
  edit buffers = ring.memory()[first * buffer_size..(first + count) * buffer_size]
  for edit byte in buffers { byte = u8('a' + rng.below(26)) }

  fits = count <= ring.room()
  ring.submit(Batch.of(requests).packed) catch _ {
    expect not fits
    return
  }

  expect fits
  @accepted.extend(requests)
}

// Takes each completed request's bytes, and then zeroes its buffer, as a task that reuses it would.
fn History.collect(edit self, edit ring: Ring<Pipes>) {
  for completion in collect(edit ring) {
    tag = Int(completion.tag)
    edit buffer = ring.memory()[tag * buffer_size..(tag + 1) * buffer_size]
    if @accepted[tag].op is :write(_) {
      @written.extend(buffer[..completion.moved])
    } else {
      @read.extend(buffer[..completion.moved])
    }

    buffer.fill(0)
    @completions.push(completion)
  }
}

fn random_history(seed: u32) -> History {
  var rng = random.new(seed), history = History {}
  limits = Limits { pool: 12, completions: 16, memory: rounds * max_batch * buffer_size }
  var ring = Ring.new(pipes_of([8, 8]), limits)

  for _ in 0..rounds {
    history.submit(edit ring, edit rng)
    bytes = List.filled_by(1 + rng.below(6), _ => u8('A' + rng.below(26)))
    if ring.interrupt((edit devices) => devices.write(inbox, bytes)) is :moved(count) {
      history.delivered.extend(bytes[..count])
    }

    if rng.chance(0.5) { history.received.extend(drain(edit ring, outbox)) }
    if rng.chance(0.5) { _ = ring.cancel(mix.target(edit rng, history.accepted.size)) }

    if rng.chance(0.5) { ring.advance_to(ring.now() + 1ms) }
    if rng.chance(0.5) { history.collect(edit ring) }
  }

  for request in history.accepted { _ = ring.cancel(request.tag) }
  history.collect(edit ring)
  history.read.extend(drain(edit ring, inbox))
  history.received.extend(drain(edit ring, outbox))
  expect ring.room() == limits.pool
  expect ring.memory()[..history.accepted.size * buffer_size].all(byte => byte == 0)
  history
}

// Returns the position of each request's completion.
fn History.turns(self) -> List<Int> {
  @accepted.map(request => {
    @completions.find_where(completion => completion.tag == request.tag) else panic("it was lost")
  })
}

fn shows_it_started(completion: Completion) -> Bool {
  completion.status is not :canceled or completion.moved > 0
}

test "each accepted request completes exactly once" (seed: u32) {
  history = random_history(seed)
  expect history.completions.map(completion => completion.tag).sorted()
    == history.accepted.map(request => request.tag)
}

test "no byte is lost, repeated or reordered" (seed: u32) {
  history = random_history(seed)
  expect history.read == history.delivered and history.written == history.received
}

test "a linked request does nothing unless the one before it has succeeded" (seed: u32) {
  history = random_history(seed)
  turns = history.turns()
  for tag, request in history.accepted {
    if request.links_next and shows_it_started(history.completions[turns[tag + 1]]) {
      expect history.completions[turns[tag]].status is :ok and turns[tag] < turns[tag + 1]
    }
  }
}

test "nothing crosses a barrier" (seed: u32) {
  history = random_history(seed)
  turns = history.turns()
  for tag, request in history.accepted {
    if not request.is_barrier { continue }
    if shows_it_started(history.completions[turns[tag]]) {
      expect turns[..tag].all(turn => turn < turns[tag])
    }

    expect turns[tag + 1..].all(turn => {
      turn > turns[tag] or not shows_it_started(history.completions[turn])
    })
  }
}

test "a batch of damaged bytes is refused, or else completes in full" (
  requests: List<Request>,
  damage: List<(u8, u8)>,
) {
  var ring = Ring.new(pipes_of([8, 8, 8]), Limits { pool: 8, completions: 16, memory: 64 })
  var packed = Batch.of(requests.first_items(8)).packed
  for (at, byte) in damage {
    if not packed.is_empty() { packed[Int(at) % packed.size] = byte }
  }

  ring.submit(packed) catch refusal {
    expect refusal is :malformed(_) and ring.room() == 8 and collect(edit ring) == []
    return
  }

  ring.advance_to(1h)
  tags = packed.chunks(32).map(request => request.load_le64(8))
  for tag in tags { _ = ring.cancel(tag) }
  expect collect(edit ring).map(completion => completion.tag).sorted() == tags.sorted()
}
