// The fixed pool of requests that have been accepted and haven't completed. They're linked in the
// order that they were submitted.

import ./lines { Standing }
import ./tags { Place }
import ./wire { Request }

// A position in the pool. The queues and the deadlines keep their own tables by it.
pub type Slot = u32

pub data Pending {
  request: Request,
  sequence: Size,  // How many requests were accepted before this one.
  moved: u32 = 0,  // The bytes that have been read or written so far.
  standing: Standing = :absent,
  place: Place = 0,
}

// In a free entry, newer is the next free slot.
type Entry { pending: Pending, older: Slot? = none, newer: Slot? }

pub type Pool {
  entries: List<Entry>,
  free: Slot?,
  pub readonly oldest: Slot? = none,
  pub readonly newest: Slot? = none,
  pub readonly size: Size = 0,
}

pub fn Pool.new(capacity: Size) -> Pool {
  require 1 <= capacity <= 1 << 32

  unused = Pending { request: Request { tag: 0, op: :nop }, sequence: 0 }
  entries = List.filled_by(capacity, i => {
    Entry { pending: unused, newer: if i + 1 < capacity { u32(i + 1) } else { none } }
  })

  Pool { entries, free: 0 }
}

pub fn Pool.room(self) -> Size { @entries.size - @size }

pub fn Pool.at(self, slot: Slot) -> edit Pending { @entries[slot].pending }

pub fn Pool.older(self, slot: Slot) -> Slot? { @entries[slot].older }

pub fn Pool.newer(self, slot: Slot) -> Slot? { @entries[slot].newer }

pub fn Pool.add(edit self, pending: Pending) -> Slot {
  slot = @free else panic("a batch is accepted only if the pool has room for all of it")
  @free = @entries[slot].newer
  @entries[slot] = Entry { pending, older: @newest, newer: none }
  if @newest is some(newest) { @entries[newest].newer = slot } else { @oldest = slot }
  @newest = slot
  @size += 1
  slot
}

pub fn Pool.remove(edit self, slot: Slot) {
  older = @older(slot)
  newer = @newer(slot)
  if older is some(before) { @entries[before].newer = newer } else { @oldest = newer }
  if newer is some(after) { @entries[after].older = older } else { @newest = older }
  @entries[slot].newer = @free
  @free = slot
  @size -= 1
}
