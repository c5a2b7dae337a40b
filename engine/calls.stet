// Requests in the form that the scheduler works on.

import ./wire { barrier_flag, link_flag, request_size, timeout_flag }

// The first six are in the order of their opcodes.
pub type Kind =
  | nop
  | read
  | read_exact
  | write
  | timer
  | cancel
  | short_timer  // A timer whose timeout comes first.
  | absent       // No request at all.

// An optional would make a call larger.
pub const no_expiry = -1

pub data Call {
  tag: u64 = 0,
  operand: u64 = 0,  // As it's packed.
  descriptor: u32 = 0,
  moved: u32 = 0,  // The bytes that have been read or written so far.

  // For how many microseconds it can stay parked, by its timeout or its delay. Once it's parked,
  // the time at which that runs out.
  expiry: Int = 0,
}

pub fn Call.address(self) -> u32 { u32.wrap(@operand) }

pub fn Call.size(self) -> u32 { u32(@operand >> 32) }

pub data Decoded { kind: Kind, call: Call, links_next: Bool, is_barrier: Bool }

// Reads a request that has passed the format check.
pub inline fn decode(packed: [u8]) -> Decoded {
  require packed.size == request_size

  flags = packed.load_le16(2)
  var kind = Kind.all[packed.load_le16(0)]
  var call = Call {
    tag: packed.load_le64(8),
    operand: packed.load_le64(16),
    descriptor: packed.load_le32(4),
    expiry: if (flags & timeout_flag) != 0 { Int(packed.load_le64(24)) } else { no_expiry },
  }

  if kind is :timer {
    delay = Int(call.operand)
    if delay == 0 {
      kind = :nop
    } else if call.expiry == no_expiry or delay <= call.expiry {
      call.expiry = delay
    } else {
      kind = :short_timer
    }
  }

  Decoded {
    kind,
    call,
    links_next: (flags & link_flag) != 0,
    is_barrier: (flags & barrier_flag) != 0,
  }
}
