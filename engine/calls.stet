// Requests in the form that the scheduler works on.

import ./wire { Io, Request, barrier_flag, link_flag, request_size, timeout_flag }

// The first nine are in the order of their opcodes.
pub type Kind =
  | nop
  | read
  | read_exact
  | write
  | timer
  | cancel
  | read_message
  | forward
  | read_shared
  | short_timer  // A parked timer whose timeout comes first.
  | absent       // No request at all.

// These are arithmetic so that the kinds aren't told apart by a table of jumps, which is slower.
pub inline fn Kind.is_read(self) -> Bool {
  claim result == (self is :read | :read_exact | :read_message | :read_shared)

  ((0b1_0100_0110 >> Int(self)) & 1) == 1
}

pub inline fn Kind.is_plain_read(self) -> Bool {
  claim result == (self is :read | :read_exact)

  u8(Int(self)) -% 1 < 2
}

pub inline fn Kind.is_write(self) -> Bool {
  claim result == (self is :write | :forward)

  (Int(self) & 3) == 3
}

pub inline fn Kind.has_a_line(self) -> Bool { @is_read() or @is_write() }

pub inline fn Kind.reads_a_message(self) -> Bool { self is :read_message | :read_shared }

// Whether a request has state that's kept by slot. Then it has to be the first in a slot, even if
// it can finish at once.
pub inline fn Kind.needs_a_slot(self) -> Bool {
  claim result == (self is :read_message | :forward | :read_shared)

  u8(Int(self)) -% 6 < 3
}

// An optional would make a call larger.
pub const no_expiry = -1

pub data Call {
  tag: u64 = 0,
  operand: u64 = 0,  // As it's packed, unless the kernel chooses the buffer.
  descriptor: u32 = 0,
  moved: u32 = 0,  // The bytes that have been read or written so far.

  // Its timeout in microseconds. Once it's parked, the time at which it ends if it's still there.
  expiry: Int = 0,
}

pub fn Call.address(self) -> u32 { u32.wrap(@operand) }

pub fn Call.size(self) -> u32 { u32(@operand >> 32) }

// The operand for the start of its buffer, up to this size.
pub fn Call.first_bytes(self, size: u32) -> u64 { operand_of(@address(), size) }

pub fn operand_of(address: u32, size: u32) -> u64 {
  claim u32.wrap(result) == address and (result >> 32) == size

  u64(address) | (u64(size) << 32)
}

// Whether a kind and a call ask for just what the request does, and haven't done any of it.
pub spec fn is_call_for(request: Request, kind: Kind, call: Call) -> Bool {
  has_op_of(request, kind, call)
    and call.moved == 0
    and call.expiry == (request.timeout?.micros() else no_expiry)
}

pub spec fn has_op_of(request: Request, kind: Kind, call: Call) -> Bool {
  call.tag == request.tag and match request.op {
    :nop => kind is :nop
    :read(io) => kind is :read and has_io(call, io)
    :read_exact(io) => kind is :read_exact and has_io(call, io)
    :write(io) => kind is :write and has_io(call, io)
    :timer(delay) => kind is :timer and call.operand == delay.micros()
    :cancel(tag) => kind is :cancel and call.operand == tag
    :read_message(io) => kind is :read_message and has_io(call, io)
    :forward(descriptor) => kind is :forward and call.descriptor == descriptor
    :read_shared(descriptor) => kind is :read_shared and call.descriptor == descriptor
  }
}

pub spec fn has_io(call: Call, io: Io) -> Bool {
  call.descriptor == io.descriptor and call.address() == io.address and call.size() == io.size
}

// The rest of these read one packed request that has passed the format check.

pub inline fn kind_of(request: [u8]) -> Kind {
  require request.size == request_size
  proved require wire.is_valid(request)

  claim Int(result) == request.load_le16(0)

  Kind.all[request.load_le16(0)]
}

pub inline fn tag_of(request: [u8]) -> u64 {
  require request.size == request_size

  request.load_le64(8)
}

pub inline fn call_of(request: [u8]) -> Call {
  require request.size == request_size
  proved require wire.is_valid(request)

  has_timeout = (request.load_le16(2) & timeout_flag) != 0
  Call {
    tag: tag_of(request),
    operand: request.load_le64(16),
    descriptor: request.load_le32(4),
    expiry: if has_timeout { Int(request.load_le64(24)) } else { no_expiry },
  }
}

pub inline fn links_next(request: [u8]) -> Bool {
  require request.size == request_size

  (request.load_le16(2) & link_flag) != 0
}

pub inline fn is_barrier(request: [u8]) -> Bool {
  require request.size == request_size

  (request.load_le16(2) & barrier_flag) != 0
}

pub proof fn reads_as_unpacked(packed: [u8], request: Request) {
  require packed.size == request_size and wire.unpack(packed) == request

  claim is_call_for(request, kind_of(packed), call_of(packed)) and tag_of(packed) == request.tag
  claim links_next(packed) == request.links_next and is_barrier(packed) == request.is_barrier
}
