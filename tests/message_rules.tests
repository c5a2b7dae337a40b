// Checks the rules in NOTES.md about messages, forwards and shared buffers, on what a task and the
// outside world can see. Like rules.tests, it knows nothing of the order of scheduling.

import random { Rng }
import sysring { Completion, Limits, Request, Ring }
import ../pipes { Pipes }
import ./helpers {
  collect, drain, forward, framed, linked, nop, read_message, read_shared, submit, timer,
}

const truck_count = 5
const shared_buffers = 2
const buffer_size = 8
const chain_size = 5

// A truck has one chain at a time, which reads a message and forwards it twice. Its tags are
// chain_size * its number and the four after that.
data Truck {
  uplink: u32,
  journal: u32,
  pending: Int = 0,
  unsent: List<u8> = [],
  // All that it has sent or is sending, less what completions have reported.
  unread: List<u8> = [],
  message: List<u8> = [],  // What its latest read moved.
  forwarded: List<u8> = [],
  journaled: List<u8> = [],
  is_dropped: Bool = false,  // A read failed in the middle of a message, so it has no more chains.
}

data Server {
  ring: Ring<Pipes>,
  trucks: List<Truck>,
  // What each buffer had when it was lent.
  held: List<List<u8>?> = List.filled(shared_buffers, none),
}

fn Server.new() -> Server {
  var pipes = Pipes.new()
  trucks =
    List.filled_by(truck_count, _ => Truck { uplink: pipes.open(16), journal: pipes.open(3) })
  (pool, memory) = (truck_count * chain_size, (shared_buffers + truck_count) * buffer_size)
  limits = Limits { pool, completions: pool, memory, shared_buffers, shared_size: buffer_size }
  Server { ring: Ring.new(pipes, limits), trucks }
}

fn own_address(number: Int) -> u32 { u32((shared_buffers + number) * buffer_size) }

fn Server.add_chain(edit self, number: Int, edit rng: Rng) {
  Truck { uplink, journal, .. } = @trucks[number]
  tag = u64(number * chain_size)
  first = if rng.chance(0.8) {
    read_shared(tag, uplink)
  } else {
    read_message(tag, uplink, own_address(number), buffer_size)
  }

  submit(edit @ring, [
    linked(Request { ..first, timeout: if rng.chance(0.05) { 9ms } else { none } }),
    linked(timer(tag + 1, rng.below(3) * 1ms)),
    linked(forward(tag + 2, journal)),
    linked(nop(tag + 3)),
    Request { ..forward(tag + 4, journal), timeout: if rng.chance(0.5) { 2ms } else { none } },
  ])
  @trucks[number].pending = chain_size
}

fn Truck.send(edit self, edit ring: Ring<Pipes>, edit rng: Rng) {
  if @unsent.is_empty() {
    length = if rng.chance(0.02) { 7 } else { rng.below(7) }
    @unsent = framed(u16(length), rng.bytes(length))
    @unread.extend(@unsent)
  }

  piece = @unsent.first_items(1 + rng.below(8))
  if ring.interrupt((edit pipes) => pipes.write(@uplink, piece)) is :moved(count) {
    @unsent.remove_range(0, count)
  }
}

fn Server.buffer(self, number: Int) -> [u8] {
  @ring.memory()[number * buffer_size..(number + 1) * buffer_size]
}

fn Server.note_read(edit self, number: Int, completion: Completion) {
  edit truck = @trucks[number]
  size = 2 + Int(truck.unread.le16(0) else 0)
  expect completion.moved <= size and (completion.status is :ok) == (completion.moved == size)
  truck.message = copy truck.unread[..completion.moved]
  truck.unread.remove_range(0, completion.moved)
  truck.is_dropped = 0 < completion.moved < size

  bytes = copy @buffer(completion.buffer.map(buffer => Int(buffer)) else (shared_buffers + number))
  expect bytes.starts_with(@trucks[number].message)
  if completion.buffer is some(buffer) {
    expect @held[buffer] is none
    @held[buffer] = bytes
  }
}

fn Server.collect(edit self) {
  for completion in collect(edit @ring) {
    (number, step) = (Int(completion.tag) / chain_size, completion.tag % chain_size)
    @trucks[number].pending -= 1
    if step == 0 {
      @note_read(number, completion)
    } else if step is 2 | 4 {
      edit truck = @trucks[number]
      expect completion.status is not :ok or completion.moved == truck.message.size
      truck.forwarded.extend(truck.message[..completion.moved])
    }
  }
}

fn Server.give_back(edit self, buffer: Int) {
  if @held[buffer] is some(bytes) { expect @buffer(buffer) == bytes }
  expect @ring.give_back(buffer) == (@held[buffer].take() is not none)
}

fn Server.give_back_all(edit self) {
  for buffer, held in @held {
    if held is some(bytes) { expect @buffer(buffer) == bytes }
  }

  crossings = @ring.counters.crossings
  expect @ring.give_back_all() == @held.count(bytes => bytes is not none)
  expect @ring.counters.crossings <= crossings + 1
  @held = List.filled(shared_buffers, none)
}

fn Server.take_step(edit self, edit rng: Rng) {
  number = rng.below(truck_count)
  if @trucks[number].pending == 0 and not @trucks[number].is_dropped {
    @add_chain(number, edit rng)
  }

  edit truck = @trucks[number]
  match rng.below(21) {
    0..=3 => truck.send(edit @ring, edit rng)
    4..=9 => truck.journaled.extend(drain(edit @ring, truck.journal))
    10 => _ = @ring.cancel(u64(rng.below(truck_count * chain_size)))
    11..=12 => @ring.advance_to(@ring.now() + 1ms)
    13..=15 => @collect()
    16 => @give_back_all()
    else => @give_back(rng.below(shared_buffers))
  }
}

test "whole messages are forwarded unchanged, and no buffer is lost or lent twice" (seed: u32) {
  var rng = random.new(seed), server = Server.new()
  for _ in 0..600 { server.take_step(edit rng) }

  for tag in 0..truck_count * chain_size { _ = server.ring.cancel(u64(tag)) }
  server.collect()
  for buffer in 0..shared_buffers { server.give_back(buffer) }
  for truck in server.trucks {
    expect truck.journaled + drain(edit server.ring, truck.journal) == truck.forwarded
    expect drain(edit server.ring, truck.uplink) + truck.unsent == truck.unread
  }

  // Every buffer can be taken again.
  uplink = server.trucks[0].uplink
  submit(edit server.ring, List.filled(shared_buffers, read_shared(0, uplink)))
  helpers.deliver(edit server.ring, uplink, List.filled(2 * shared_buffers, u8(0)))
  expect collect(edit server.ring).filter_map(completion => completion.buffer).sorted() == [0, 1]
}
