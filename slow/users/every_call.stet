// A release only proves the generic code that its program calls, so this makes every call of a
// ring. Add any new one here.

import sysring { Batch, Devices, Io, Request, Ring }

const no_limit = (1 << 60) * 1us

// Descriptor 0 has to be empty, and to give back what's written to it. The ring needs a shared
// buffer of four bytes.
pub fn make_every_call<D: Devices + Owned>(edit ring: Ring<D>) {
  buffer = Io { descriptor: 0, address: 0, size: 4 }
  var batch = Batch.new()
  batch.add(Request { tag: 1, op: :read_exact(buffer), timeout: 50ms })
  batch.add(Request { tag: 2, op: :timer(1s) })
  ring.submit(batch.packed)
  ring.advance_to(10ms)
  _ = ring.interrupt((edit devices) => devices.write(0, "ping"))
  _ = ring.cancel(2)
  _ = ring.wait(3, no_limit)

  batch.clear()
  batch.add(Request { tag: 3, op: :timer(5ms) })
  _ = ring.submit_and_wait(batch.packed, 2 + batch.size(), no_limit)

  while ring.next_completion() is some(done) { Console.print("{done.tag}: {done.status}") }
  Console.print("read {ring.memory().utf8_lossy()} by {ring.now()}")

  batch.clear()
  batch.add(Request { tag: 4, op: :read_shared(0), links_next: true })
  batch.add(Request { tag: 5, op: :forward(0), links_next: true })
  batch.add(Request { tag: 6, op: :read_message(buffer) })
  ring.submit(batch.packed)
  _ = ring.interrupt((edit devices) => devices.write(0, [1, 0, 'a']))
  while ring.next_completion() is some(done) { Console.print("{done.tag}: {done.moved} bytes") }
  Console.print("gave back: {ring.give_back(0)}")

  ring.submit(Batch.of([Request { tag: 7, op: :read_shared(0) }]).packed)
  _ = ring.interrupt((edit devices) => devices.write(0, [0, 0]))
  _ = ring.next_completion()
  Console.print("gave back all: {ring.give_back_all()}")
  Console.print("{ring.pending()} pending, room for {ring.room()}")
  Console.print("crossings saved: {ring.counters.crossings_saved()}")
}
