// The requests that are first in their lines, but that no ready descriptor is going to wake.

import ./pool { Slot }
import ./queues { Queues }

pub type Stall =
  | needs_a_buffer
  | is_untried  // The request ahead of it has failed partway, or was stalled and has ended.

pub type Stalls {
  queues: Queues,
  pub readonly count: Int = 0,  // While there are none, no other request needs to look.
  pub readonly by_slot: ProofOnly<List<Stall?>>,
}
  claim @by_slot.size == @queues.capacity() and @count == @by_slot.count(stall => stall is not none)
  claim every slot, entry in @by_slot {
    if entry is some(stall) {
      @queues.key_of(slot) == stall.key()
    } else {
      @queues.key_of(slot) is none
    }
  }

fn Stall.key(self) -> u64 { u64(Int(self)) }

pub fn Stalls.new(capacity: Size) -> Stalls {
  require 1 <= capacity <= 1 << 32

  claim result.by_slot.size == capacity and every stall in result.by_slot { stall is none }

  Stalls {
    queues: Queues.new(capacity, max_hash_bits: 1),
    by_slot: proof_only(List<Stall?>.filled(capacity, none)),
  }
}

pub inline fn Stalls.has(self, slot: Slot) -> Bool {
  proved require slot < @by_slot.size

  claim result == (@by_slot[slot] is not none)

  @count > 0 and @queues.has(slot)
}

// The request that has had this stall for longest.
pub inline fn Stalls.first(self, stall: Stall) -> Slot? {
  claim if result is some(slot) { @by_slot.get(slot) == some(some(stall)) }

  if @count == 0 { none } else { @queues.first(stall.key()) }
}

pub fn Stalls.push(edit self, stall: Stall, slot: Slot) {
  proved require slot < @by_slot.size and @by_slot[slot] is none

  claim @by_slot == (old @by_slot).with_item_at(slot, stall)

  @queues.push(stall.key(), slot)
  @count += 1
  @by_slot = proof_only(@by_slot.with_item_at(slot, stall))
}

pub fn Stalls.remove(edit self, slot: Slot) {
  proved require slot < @by_slot.size and @by_slot[slot] is not none

  claim @by_slot == (old @by_slot).with_item_at(slot, none) and 0 <= @count == old @count - 1

  @queues.remove(slot)
  @count -= 1
  @by_slot = proof_only(@by_slot.with_item_at(slot, none))
}
