// A tracking server under load. Each truck has a chain parked that reads its report, journals it
// and acknowledges it. In each tick, one truck in a hundred sends, and one batch renews the chains
// that ended. What it prints depends on every completion, so two builds can be compared.
//
//     fleet TRUCKS TICKS [RUNS]

import random { Rng }
import sysring { Batch, Counters, Io, Limits, Request, Ring }
import ../pipes { Pipes }

const tick = 10ms
const report_size = 32
const acknowledgement = "OKAY"
const pipe_capacity = 64
const longest_timer = 1s

// These are averages for 100,000 trucks.
const cancels_per_tick = 10
const timers_per_tick = 50

// A tag says which truck a request is for, and which step.
type Step = receive | record | acknowledge | other

fn tag_of(truck: Int, step: Step) -> u64 { u64(truck * Step.all.size + Int(step)) }

data Connection { uplink: u32, downlink: u32 }

data Server {
  ring: Ring<Pipes>,
  trucks: List<Connection>,
  journal: u32,
  journal_copy: List<u8>,
  rng: Rng,
  batch: Batch = Batch.new(),
  senders: List<Int> = [],
  checksum: u64 = 0,
}

// Each truck has a chain of three requests, and a spare slot for the cancels and timers. A small
// fleet can need more spares than that, since even one truck may draw a timer in every tick.
fn pool_size(truck_count: Size) -> Int {
  most_cancels = (cancels_per_tick * truck_count).ceil_div(100_000)
  most_timers = (timers_per_tick * truck_count).ceil_div(100_000) * (longest_timer / tick)
  3 * truck_count + max(truck_count, most_cancels + most_timers)
}

fn Server.new(truck_count: Size, seed: Int) -> Server {
  journal_size = truck_count.ceil_div(50) * report_size
  var pipes = Pipes.new()
  journal = pipes.open(journal_size)
  trucks = List.filled_by(truck_count, _ => {
    Connection { uplink: pipes.open(pipe_capacity), downlink: pipes.open(pipe_capacity) }
  })

  // The task's memory has a buffer for each truck's report, and then the acknowledgement.
  memory = truck_count * report_size + acknowledgement.size
  pool = pool_size(truck_count)
  var ring = Ring.new(pipes, Limits { pool, completions: pool, memory })
  ring.memory()[truck_count * report_size..].copy_from(acknowledgement)
  journal_copy = List.filled(journal_size, u8(0))
  Server { ring, trucks, journal, journal_copy, rng: random.new(seed) }
}

fn Server.expect_report(edit self, truck: Int) {
  Connection { uplink, downlink } = @trucks[truck]
  report = Io { descriptor: uplink, address: u32(truck * report_size), size: report_size }
  reply = Io {
    descriptor: downlink,
    address: u32(@trucks.size * report_size),
    size: u32(acknowledgement.size),
  }

  @batch.add(Request {
    tag: tag_of(truck, :receive),
    op: :read_exact(report),
    timeout: 5s,
    links_next: true,
  })

  @batch.add(Request {
    tag: tag_of(truck, :record),
    op: :write(Io { ..report, descriptor: @journal }),
    links_next: true,
  })

  @batch.add(Request { tag: tag_of(truck, :acknowledge), op: :write(reply), timeout: 1s })
}

// How many times something happens in this tick, given its average for 100,000 trucks.
fn Server.draw_count(edit self, average: Int) -> Int {
  (average * @trucks.size + @rng.below(100_000)) / 100_000
}

// The outside world: some trucks send, and one in ten of those sends only half a report.
fn Server.send_reports(edit self) {
  @senders.clear()
  for _ in 0..@draw_count(1000) { @senders.push(@rng.below(@trucks.size)) }

  @ring.interrupt((edit pipes) => {
    var report = [u8(0); report_size]
    for truck in @senders {
      report.store_le64(0, u64(truck))
      size = if @rng.below(10) == 0 { report_size / 2 } else { report_size }
      _ = pipes.write(@trucks[truck].uplink, report[..size])
    }
  })
}

// The outside world: it empties the journal, and takes the senders' acknowledgements.
fn Server.take_output(edit self) {
  @ring.interrupt((edit pipes) => {
    if pipes.read(@journal, edit @journal_copy) is :moved(count) {
      @checksum = @checksum *% 31 +% u64(count) +% @journal_copy.load_le64(0)
    }

    var reply = [u8(0); pipe_capacity]
    for truck in @senders {
      if pipes.read(@trucks[truck].downlink, edit reply) is :moved(count) {
        @checksum +%= u64(count) + reply[0]
      }
    }
  })
}

// A chain has ended once its last request has completed, in any way.
fn Server.renew_chains(edit self) {
  while @ring.next_completion() is some(completion) {
    outcome = (u64(completion.moved) << 8) | u64(Int(completion.status))
    @checksum = @checksum.rotate_left(5) +% (completion.tag ^ outcome)
    if completion.tag % u64(Step.all.size) == u64(Int(Step.acknowledge)) {
      @expect_report(Int(completion.tag) / Step.all.size)
    }
  }
}

fn Server.add_cancels_and_timers(edit self) {
  for _ in 0..@draw_count(cancels_per_tick) {
    truck = @rng.below(@trucks.size)
    @batch.add(Request { tag: tag_of(truck, :other), op: :cancel(tag_of(truck, :receive)) })
  }

  for _ in 0..@draw_count(timers_per_tick) {
    tag = tag_of(@rng.below(@trucks.size), :other)
    @batch.add(Request { tag, op: :timer(@rng.between(1000, longest_timer.micros()) * 1us) })
  }
}

pub data Outcome { counters: Counters, checksum: u64 }

pub fn serve(truck_count: Size, ticks: Size, seed: Int) -> Outcome {
  var server = Server.new(truck_count, seed)
  for truck in 0..truck_count { server.expect_report(truck) }

  for _ in 0..ticks {
    server.ring.submit(server.batch.packed)
    server.batch.clear()
    server.ring.advance_to(server.ring.now() + tick)
    server.send_reports()
    server.take_output()
    server.renew_chains()
    server.add_cancels_and_timers()
  }

  Outcome { counters: server.ring.counters, checksum: server.checksum }
}

fn main() -> u8 {
  numbers = Env.args().map(argument => argument.to_int() else 0)
  if not 2 <= numbers.size <= 3 or numbers.any(number => number < 1) {
    Log.line("usage: fleet TRUCKS TICKS [RUNS]")
    return 2
  }

  var requests = 0, checksum: u64 = 0
  for seed in 0..(numbers.get(2) else 1) {
    outcome = serve(numbers[0], numbers[1], seed)
    requests += outcome.counters.accepted
    checksum +%= outcome.checksum +% u64(outcome.counters.parked)
  }

  Console.print("{requests} requests, checksum {checksum}")
  0
}
