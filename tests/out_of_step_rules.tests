// Draws histories in which every kind of read and write fails partway, in every way, and in which
// the task is slow to collect.

import random { Rng }
import sysring { Completion, Devices, Io, Limits, Op, Request, Transfer }
import ./draws { Mix, random_bytes }
import ./pairs { Pair, interrupt }

const descriptors: List<u32> = [0, 1 << 31, u32.max_value()]

data Stream { descriptor: u32, is_write: Bool }

// Gives a random answer to each call, and counts the bytes that it has moved.
data Flaky { rng: Rng, ready: List<u32> = [], moved: Map<Stream, Int> = Map() }

fn Flaky.answer(edit self, stream: Stream, size: Size) -> Transfer {
  match @rng.below(24) {
    0 => :io_error
    1 => :bad_descriptor
    2 => :closed
    3..=10 => :would_block
    else => {
      count = 1 + @rng.below(min(size, 3))
      @moved.get_or_insert(stream, 0) += count
      :moved(count)
    }
  }
}

Flaky is Devices {
  fn read(edit self, descriptor: u32, edit buffer: [u8]) -> Transfer {
    answer = @answer(Stream { descriptor, is_write: false }, buffer.size)
    if answer is :moved(count) { buffer[..count].copy_from(random_bytes(edit @rng, count)) }
    answer
  }

  fn write(edit self, descriptor: u32, buffer: [u8]) -> Transfer {
    @answer(Stream { descriptor, is_write: true }, buffer.size)
  }

  fn next_ready(edit self) -> u32? { @ready.pop() }
}

fn random_descriptor(edit rng: Rng) -> u32 { descriptors[rng.below(descriptors.size)] }

fn draw_io(edit rng: Rng, _position: Int) -> Io {
  Io { descriptor: random_descriptor(edit rng), address: 16, size: u32(rng.below(8)) }
}

const mix = Mix {
  ops: [:read, :read_exact, :read_message, :read_shared, :write, :forward, :cancel],
  draw_io,
  timeout_steps: 3,
  timeout_chance: 0.5,
  link_chance: 0.4,
  barrier_chance: 0.02,
}

fn stream_of(op: Op) -> Stream? {
  descriptor = match op {
    :read(io) | :read_exact(io) | :read_message(io) | :write(io) => io.descriptor
    :read_shared(named) | :forward(named) => named
    else => return none
  }

  Stream { descriptor, is_write: op is :write(_) | :forward(_) }
}

// A completion that has been collected, and how many bytes its stream had moved by then.
data Seen { completion: Completion, stream: Stream?, stream_total: Int }

fn Seen.failed_partway(self) -> Bool {
  @completion.moved > 0 and @completion.status is not :ok | :closed
}

// A request's tag is its position among those accepted.
data History {
  pair: Pair<Flaky, Flaky>,
  accepted: List<Request> = [],
  seen: List<Seen> = [],
  collected_before: List<Int> = [],  // By completion, how many had been when it was posted.
}

fn History.collect_one(edit self) {
  completion = @pair.next_completion() else return
  stream = stream_of(@accepted[Int(completion.tag)].op)
  stream_total = if stream is some(used) { @pair.ring.devices.moved.get(used) else 0 } else { 0 }
  @seen.push(Seen { completion, stream, stream_total })
}

fn History.take_step(edit self, edit rng: Rng) {
  match rng.below(10) {
    0..=2 => {
      count = min(rng.below(7), @pair.ring.room())
      requests = mix.batch(edit rng, count, @accepted.size)
      expect @pair.submit(requests) is none
      @accepted.extend(requests)
    }
    3..=5 => {
      descriptor = random_descriptor(edit rng)
      interrupt(edit @pair, (edit flaky) => flaky.ready.push(descriptor))
    }
    6 => @pair.pass_time(1)
    7 => @pair.give_back_all()
    else => for _ in 0..rng.below(10) { @collect_one() }
  }

  @collected_before.grow_to(@pair.ring.counters.completed, @seen.size)
}

fn random_history(seed: u32) -> History {
  var rng = random.new(seed)
  limits = Limits {
    pool: 24,
    completions: rng.between(2, 40),
    memory: 24,
    shared_buffers: rng.between(1, 2),
    shared_size: 6,
  }

  devices = Flaky { rng: random.new(rng.below(1 << 32)) }
  pair = Pair.new(devices, devices, limits, List.filled(limits.memory, u8(0)))
  var history = History { pair }
  for _ in 0..120 { history.take_step(edit rng) }
  for _ in 0..limits.completions { history.collect_one() }
  history
}

test "after a request fails partway, its stream moves no byte until it's collected" (seed: u32) {
  seen = random_history(seed).seen
  for turn, failure in seen {
    if not failure.failed_partway() { continue }

    up_to_it = seen[..turn + 1].filter(other => other.stream == failure.stream)
    expect failure.stream_total == up_to_it.sum(other => Int(other.completion.moved))
  }
}

test "a request is out of step only for that reason, and then takes nothing" (seed: u32) {
  History { seen, collected_before, .. } = random_history(seed)
  for turn, refused in seen {
    if refused.completion.status is not :out_of_step { continue }

    uncollected = seen[collected_before[turn]..turn]
    expect uncollected.any(other => other.stream == refused.stream and other.failed_partway())
    expect refused.completion.moved == 0 and refused.completion.buffer is none
  }
}

test "the ring does just what the plain kernel does, on devices that fail partway" (seed: u32) {
  // The pair compares each completion as the history collects it.
  random_history(seed).pair.expect_same_state()
}
