// Draws random requests. Each test describes its own with a Mix.

import random { Rng }
import sysring { Io, Op, Request }
import ./model { nearest_read }

pub type OpName =
  | nop
  | read
  | read_exact
  | read_message
  | read_shared
  | write
  | forward
  | timer
  | cancel

// The first few multiples of a stride.
pub data FewTags { count: Int, stride: Int = 1 }

pub fn FewTags.draw(self, edit rng: Rng) -> u64 { u64(rng.below(@count) * @stride) }

pub data Mix {
  ops: List<OpName>,  // One that's listed twice is twice as likely.

  // Draws the descriptor and the buffer of the request at a position among those accepted.
  draw_io: fn(edit Rng, Int) -> Io,
  writes_to: u32? = none,  // If this is given, every write uses it in place of that descriptor.

  // Without these, a request's tag is its position, and a cancel aims at one of the last eight.
  tags: FewTags? = none,

  // A delay or a timeout is less than this many steps.
  time_step: Duration = 1us,
  delay_steps: Int = 1,
  timeout_steps: Int,

  timeout_chance: F64,
  link_chance: F64,
  barrier_chance: F64,
}

// Draws a tag for the request at this position to cancel.
pub fn Mix.target(self, edit rng: Rng, position: Int = 0) -> u64 {
  if @tags is some(tags) { tags.draw(edit rng) } else { u64(max(position - rng.below(8), 0)) }
}

pub fn Mix.request(self, edit rng: Rng, position: Int = 0, may_link: Bool = true) -> Request {
  io = @draw_io(edit rng, position)
  delay = if @ops.has(:timer) { rng.below(@delay_steps) * @time_step } else { 0s }
  target = @target(edit rng, position)
  tag = if @tags is some(tags) { tags.draw(edit rng) } else { u64(position) }
  op: Op = match @ops[rng.below(@ops.size)] {
    :nop => :nop
    :read => :read(io)
    :read_exact => :read_exact(io)
    :read_message => :read_message(io)
    :read_shared => :read_shared(io.descriptor)
    :write => :write(Io { ..io, descriptor: @writes_to else io.descriptor })
    :forward => :forward(io.descriptor)
    :timer => :timer(delay)
    :cancel => :cancel(target)
  }

  has_timeout = rng.chance(@timeout_chance)
  Request {
    tag,
    op,
    timeout: if has_timeout { rng.below(@timeout_steps) * @time_step } else { none },
    links_next: may_link and rng.chance(@link_chance),
    is_barrier: rng.chance(@barrier_chance),
  }
}

// Draws a batch that's well formed, and begins at this position.
pub fn Mix.batch(self, edit rng: Rng, count: Size, first: Int = 0) -> List<Request> {
  var requests = List.filled_by(count, i => @request(edit rng, first + i, may_link: i < count - 1))
  drop_stray_forwards(edit requests)
  requests
}

// Makes each forward that has no read before it into a nop.
pub fn drop_stray_forwards(edit requests: [Request]) {
  for i in 0..requests.size {
    if requests[i].op is :forward(_) and nearest_read(requests[..i]) is none {
      requests[i].op = :nop
    }
  }
}

// Half are zeros and many are small, so that two of them often make a length that fits a buffer.
pub fn random_bytes(edit rng: Rng, count: Size) -> List<u8> {
  List.filled_by(count, _ => u8(rng.below([1, 1, 1, 4, 6, 256][rng.below(6)])))
}
