// A user's program that has devices of its own, and doesn't import Pipes.

import sysring { Devices, Limits, Ring, Transfer }
import ./every_call { make_every_call }

// Descriptor 0 gives back what's written to it. Unlike Pipes, it allocates, and gives no hints.
type Loopback { contents: List<u8> = [], is_ready: Bool = false }

pub Loopback is Devices {
  fn read(edit self, descriptor: u32, edit buffer: [u8]) -> Transfer {
    if descriptor != 0 { return :bad_descriptor }
    if @contents.is_empty() { return :would_block }

    count = min(buffer.size, @contents.size)
    buffer[..count].copy_from(@contents[..count])
    @contents.remove_range(0, count)
    :moved(count)
  }

  fn write(edit self, descriptor: u32, buffer: [u8]) -> Transfer {
    if descriptor != 0 { return :bad_descriptor }

    @contents.extend(buffer)
    @is_ready = true
    :moved(buffer.size)
  }

  fn next_ready(edit self) -> u32? {
    if replace(edit @is_ready, false) { 0 } else { none }
  }
}

fn main() {
  var ring = Ring.new(
    Loopback {},
    Limits { pool: 8, completions: 16, memory: 4, shared_buffers: 1, shared_size: 4 },
  )
  make_every_call(edit ring)
}
