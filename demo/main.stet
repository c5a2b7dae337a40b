// A tracking server. Each truck sends its position every 10 ms. For each report, one chain reads
// it, appends it to a journal, and only then acknowledges it. One crossing serves the whole fleet.

import sysring { Batch, Io, Limits, Request, Ring }
import ../pipes { Pipes }

const truck_count = 100
const ticks = 50
const tick = 10ms
const report_size = 16

// The task's memory has a buffer for each truck's report, and then these words.
const words = "OK" + "END"
const words_address = truck_count * report_size

// A tag says which truck a request is for, and which step.
type Step = receive | record | acknowledge | shut_down

fn tag_of(truck: Int, step: Step) -> u64 { u64(truck * Step.all.size + Int(step)) }

data Connection { uplink: u32, downlink: u32 }
data Server { ring: Ring<Pipes>, trucks: List<Connection>, journal: u32, batch: Batch }

fn Server.new() -> Server {
  var pipes = Pipes.new()
  journal = pipes.open(truck_count * ticks * report_size + words.size)
  trucks = List.filled_by(truck_count, _ => {
    Connection { uplink: pipes.open(64), downlink: pipes.open(64) }
  })

  var ring = Ring.new(pipes, Limits { pool: 512, completions: 512, memory: 4096 })
  ring.memory()[words_address..words_address + words.size].copy_from(words)
  Server { ring, trucks, journal, batch: Batch.new() }
}

fn Server.expect_report(edit self, truck: Int) {
  report = Io {
    descriptor: @trucks[truck].uplink,
    address: u32(truck * report_size),
    size: report_size,
  }

  @batch.add(Request {
    tag: tag_of(truck, :receive),
    op: :read_exact(report),
    timeout: 35ms,
    links_next: true,
  })

  @batch.add(Request {
    tag: tag_of(truck, :record),
    op: :write(Io { ..report, descriptor: @journal }),
    links_next: true,
  })

  ok = Io { descriptor: @trucks[truck].downlink, address: words_address, size: 2 }
  @batch.add(Request { tag: tag_of(truck, :acknowledge), op: :write(ok) })
}

// Cancels the reads, and ends the journal once everything else has completed.
fn Server.shut_down(edit self) {
  for truck in 0..truck_count {
    @batch.add(Request { tag: tag_of(truck, :shut_down), op: :cancel(tag_of(truck, :receive)) })
  }

  end = Io { descriptor: @journal, address: words_address + 2, size: 3 }
  @batch.add(Request { tag: tag_of(0, :shut_down), op: :write(end), is_barrier: true })
}

// Handles the completions, and returns how many reports were acknowledged.
fn Server.collect(edit self) -> Int {
  var acknowledged = 0
  while @ring.next_completion() is some(completion) {
    truck = Int(completion.tag) / Step.all.size
    match (Step.all[Int(completion.tag) % Step.all.size], completion.status) {
      (:receive, :timed_out) => Console.print("by {@ring.now()}, truck {truck} had gone silent")
      (:receive, :closed) => Console.print("by {@ring.now()}, truck {truck} had hung up")
      (:acknowledge, :ok) => {
        acknowledged += 1
        @expect_report(truck)
      }
      (_, :ok | :canceled | :not_found) => {}
      (step, status) => Console.print("truck {truck}: {step} ended with {status}")
    }
  }

  acknowledged
}

// The outside world. Truck 7 drives into a tunnel, and truck 42 ends its shift.
fn drive(edit pipes: Pipes, trucks: [Connection], time: Int) {
  var reply = [u8(0); 2]
  for truck, connection in trucks {
    _ = pipes.read(connection.downlink, edit reply)
    if truck == 7 and time >= 10 { continue }
    if truck == 42 and time == 30 { _ = pipes.close(connection.uplink) }
    _ = pipes.write(connection.uplink, "{truck} at km {time}".pad_end(report_size))
  }
}

fn main() {
  var server = Server.new(), reports = 0
  for truck in 0..truck_count { server.expect_report(truck) }

  for time in 0..ticks {
    server.ring.submit(server.batch.packed)
    server.batch.clear()
    server.ring.advance_to(server.ring.now() + tick)
    server.ring.interrupt((edit pipes) => drive(edit pipes, server.trucks, time))
    reports += server.collect()
  }

  server.shut_down()
  server.ring.submit(server.batch.packed)
  reports += server.collect()

  counters = server.ring.counters
  Console.print("{reports} reports were journaled and acknowledged")
  Console.print(
    "{counters.accepted} requests, {counters.parked} parked, {counters.completed} completed"
  )
  Console.print("{counters.crossings} crossings, which saved {counters.crossings_saved()}")
}
