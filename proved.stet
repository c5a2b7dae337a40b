// This file is only here for its proofs, and the package's users can't import it.

// This covers every module that's imported. It can't go in sysring.stet, where a user's release
// would have to prove the guards of its own Ring again, and fails to without the claims' help.
must only panic explicitly

import ./pipes { Pipes }
import ./sysring { Devices, Limits, Ring, Transfer }

// Makes each call that does a ring's work. The claim isn't on the methods themselves, because there
// it would also forbid a user's own devices to allocate.
pub fn use_ring(edit ring: Ring<Pipes>, packed: [u8], tag: u64, time: Duration) {
  require time >= ring.now()

  claim never allocates

  ring.submit(packed)
  ring.advance_to(time)
  _ = ring.submit_and_wait(packed, 1, time)
  _ = ring.wait(1, time)
  _ = ring.cancel(tag)
  _ = ring.interrupt((edit pipes) => pipes.write(0, packed))
  _ = ring.next_completion()
  _ = ring.give_back(0)
  _ = ring.give_back_all()
}

// Gives whatever answers and bytes it's filled with, even ones that the Devices trait forbids. Any
// devices act like one of these, so what's proved of its ring holds for a user's own.
pub data AnyDevices { answers: List<(Transfer, List<u8>)>, ready: List<u32?>, guesses: List<u32?> }

pub AnyDevices is Devices {
  fn read(edit self, _descriptor: u32, edit buffer: [u8]) -> Transfer {
    (answer, bytes) = @answers.pop() else return :would_block
    if bytes.size == buffer.size { buffer.copy_from(bytes) }
    answer
  }

  fn write(edit self, _descriptor: u32, _buffer: [u8]) -> Transfer {
    (answer, _) = @answers.pop() else return :would_block
    answer
  }

  fn next_ready(edit self) -> u32? { try @ready.pop() }

  fn upcoming_ready(self, ahead: Size) -> u32? { try @guesses.get(ahead) }
}

pub fn make_any_ring(take devices: AnyDevices, limits: Limits) -> Ring<AnyDevices> {
  Ring.new(devices, limits)
}

// A generic function is only proved for the types that it's given, so this makes every call.
pub fn use_any_ring(
  edit ring: Ring<AnyDevices>,
  packed: [u8],
  tag: u64,
  count: Size,
  time: Duration,
  changed: AnyDevices,
) {
  require time >= ring.now()

  ring.submit(packed)
  ring.advance_to(time)
  _ = ring.submit_and_wait(packed, count, time)
  _ = ring.wait(count, time)
  _ = ring.cancel(tag)
  ring.interrupt((edit devices) => devices = copy changed)
  _ = ring.next_completion()
  _ = ring.give_back(count)
  _ = ring.give_back_all()
}

pub fn overwrite_memory(edit ring: Ring<AnyDevices>, bytes: [u8]) {
  if ring.memory().size == bytes.size { ring.memory().copy_from(bytes) }
}
