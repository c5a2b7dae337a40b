// The reads that are first in their lines, but that no ready descriptor is going to wake.

import ./pool { Slot }
import ./queues { Queues }

pub type Stall =
  | needs_a_buffer
  | is_untried  // The read ahead of it was stalled, and has ended.

pub type Stalls {
  queues: Queues,
  pub readonly count: Int = 0,  // While there are none, no other request needs to look.
}

pub fn Stalls.new(capacity: Size) -> Stalls {
  require 1 <= capacity <= 1 << 32

  Stalls { queues: Queues.new(capacity) }
}

pub inline fn Stalls.has(self, slot: Slot) -> Bool { @count > 0 and @queues.has(slot) }

// The read that has had this stall for longest.
pub inline fn Stalls.first(self, stall: Stall) -> Slot? {
  if @count == 0 { none } else { @queues.first(u64(Int(stall))) }
}

pub fn Stalls.push(edit self, stall: Stall, slot: Slot) {
  @queues.push(u64(Int(stall)), slot)
  @count += 1
}

pub fn Stalls.remove(edit self, slot: Slot) {
  @queues.remove(slot)
  @count -= 1
}
