// Streams that are as awkward as the Devices trait allows: they move at most three bytes in a call,
// and raise false alarms. Stream 3 is broken. The log has every call that a kernel makes.

import sysring { Devices, Transfer }

pub data Streams {
  contents: List<List<u8>> = [[], [], []],
  closed: List<u32> = [],
  ready: List<u32> = [],
  log: List<(Text, u32, Int)> = [],
}

const stream_capacity = 5

fn Streams.fault(self, descriptor: u32) -> Transfer? {
  if descriptor == 3 { :io_error } else if descriptor > 3 { :bad_descriptor } else { none }
}

pub fn Streams.close(edit self, descriptor: u32) {
  @closed.push(descriptor)
  @ready.push(descriptor)
}

pub Streams is Devices {
  fn read(edit self, descriptor: u32, edit buffer: [u8]) -> Transfer {
    @log.push(("read", descriptor, buffer.size))
    if @fault(descriptor) is some(fault) { return fault }

    count = min(min(buffer.size, 3), @contents[descriptor].size)
    if count == 0 {
      return if @closed.has(descriptor) { :closed } else { :would_block }
    }

    for i in 0..count { buffer[i] = @contents[descriptor].remove(0) }
    @ready.push(descriptor)
    :moved(count)
  }

  fn write(edit self, descriptor: u32, buffer: [u8]) -> Transfer {
    @log.push(("write", descriptor, buffer.size))
    if @fault(descriptor) is some(fault) { return fault }
    if @closed.has(descriptor) { return :closed }

    count = min(min(buffer.size, 3), stream_capacity - @contents[descriptor].size)
    if count == 0 { return :would_block }
    @contents[descriptor].extend(buffer[..count])
    @ready.push(descriptor)
    :moved(count)
  }

  fn next_ready(edit self) -> u32? {
    if @ready.is_empty() { none } else { @ready.remove(0) }
  }
}
