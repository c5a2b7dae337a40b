// Requests in the form that the scheduler works on.

import ./wire { barrier_flag, link_flag, timeout_flag }

// The first six are in the order of their opcodes.
pub type Kind =
  | nop
  | read
  | read_exact
  | write
  | timer
  | cancel
  | short_timer  // A parked timer whose timeout comes first.
  | absent       // No request at all.

// This is arithmetic so that the kinds aren't told apart by a table of jumps, which is slower.
pub inline fn Kind.is_read(self) -> Bool { u8(Int(self)) -% 1 < 2 }

// An optional would make a call larger.
pub const no_expiry = -1

pub data Call {
  tag: u64 = 0,
  operand: u64 = 0,  // As it's packed.
  descriptor: u32 = 0,
  moved: u32 = 0,  // The bytes that have been read or written so far.

  // Its timeout in microseconds. Once it's parked, the time at which it ends if it's still there.
  expiry: Int = 0,
}

pub fn Call.address(self) -> u32 { u32.wrap(@operand) }

pub fn Call.size(self) -> u32 { u32(@operand >> 32) }

// The rest of these read one packed request that has passed the format check.

pub inline fn kind_of(request: [u8]) -> Kind { Kind.all[request.load_le16(0)] }

pub inline fn tag_of(request: [u8]) -> u64 { request.load_le64(8) }

pub inline fn call_of(request: [u8]) -> Call {
  has_timeout = (request.load_le16(2) & timeout_flag) != 0
  Call {
    tag: tag_of(request),
    operand: request.load_le64(16),
    descriptor: request.load_le32(4),
    expiry: if has_timeout { Int(request.load_le64(24)) } else { no_expiry },
  }
}

pub inline fn links_next(request: [u8]) -> Bool { (request.load_le16(2) & link_flag) != 0 }

pub inline fn is_barrier(request: [u8]) -> Bool { (request.load_le16(2) & barrier_flag) != 0 }
