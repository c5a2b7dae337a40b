// The fixed pool of requests that have been accepted and haven't completed.
//
// A slot holds a segment of a chain: one request, and up to two that follow it. So a short chain is
// parked, resumed and freed as one thing, in two cache lines. What only longer chains and barriers
// need is kept apart, in a slot's joint.

import ./calls { Call, Kind }
import ./deadlines { Chunk }
import ./tags { Place }

// A position in the pool. The indexes and the deadlines refer to segments by it.
pub type Slot = u32

// A follower's place if its tag is in the same family as the one before it, whose place it
// inherits.
pub const inherited = Place.max_value()

// A request that hasn't started, with narrower fields. One that doesn't fit begins a new segment.
pub data Follower {
  tag: u64 = 0,
  descriptor: u32 = 0,
  operand_low: u32 = 0,
  expiry: i32 = 0,
  operand_high: u16 = 0,
  kind: Kind = :nop,
  place: Place = 0,
}

pub inline fn Follower.can_hold(call: Call) -> Bool {
  call.operand < 1 << 48 and call.expiry <= i32.max_value()
}

pub inline fn Follower.hold(edit self, kind: Kind, call: Call) {
  claim if call.moved == 0 { @call() == call }
  claim @kind == kind and @place == old @place

  (@kind, @tag, @descriptor, @expiry) = (kind, call.tag, call.descriptor, i32(call.expiry))
  (@operand_low, @operand_high) = (call.address(), u16(call.size()))
}

pub inline fn Follower.call(self) -> Call {
  operand = u64(@operand_low) | (u64(@operand_high) << 32)
  Call { tag: @tag, operand, descriptor: @descriptor, expiry: @expiry }
}

pub const max_followers = 2

// This takes 96 bytes, with none to spare. Every default is zero, so that the system doesn't have
// to provide the pool's pages until they're used.
pub data Segment {
  call: Call = Call {},  // The oldest request.
  kind: Kind = :nop,
  place: Place = 0,
  has_joint: Bool = false,
  sequence: Int = 0,  // How many segments entered the pool before it.

  // Where its deadline is kept. Positions count from 1, and 0 means that it has none.
  chunk: Chunk = 0,
  position_in_chunk: u8 = 0,

  // A follower's kind is :absent if there's none, or it has left.
  followers: [Follower; max_followers] = [Follower {}; max_followers],
}

pub inline fn Segment.find_follower(self, tag: u64) -> Size? {
  @followers.find_where(follower => follower.tag == tag and follower.kind is not :absent)
}

pub data Joint {
  // The segments of its chain that it waits for, and that waits for it.
  predecessor: Slot? = none,
  successor: Slot? = none,

  is_barrier: Bool = false,  // A barrier has a segment to itself.
  is_held: Bool = false,
  older_held: Slot? = none,
  newer_held: Slot? = none,
}

pub type Pool {
  pub segments: List<Segment>,
  joints: List<Joint>,
  pub readonly used: Int = 0,

  // A stack of the slots that have been freed. While it's empty, those from `used` on are new.
  free: List<Slot>,
  free_count: Int = 0,

  // The segments that are held back, because each is a barrier or is behind one.
  pub readonly oldest_held: Slot? = none,
  newest_held: Slot? = none,
  held: Int = 0,
  is_barrier_running: Bool = false,
}

pub fn Pool.new(capacity: Size) -> Pool {
  require 1 <= capacity <= 1 << 32

  Pool {
    segments: List.filled(capacity, Segment {}),
    joints: List.filled(capacity, Joint {}),
    free: List.filled(capacity, Slot(0)),
  }
}

// Adds a segment with no followers, for the caller to fill in. The slot that was freed last is
// likely to be in the cache.
pub inline fn Pool.add(edit self, sequence: Int) -> Slot {
  slot = if @free_count == 0 {
    Slot(@used)
  } else {
    @free_count -= 1
    @free[@free_count]
  }

  @used += 1
  edit segment = @segments[slot]
  (segment.sequence, segment.has_joint) = (sequence, false)
  for edit follower in segment.followers { follower.kind = :absent }
  slot
}

// Asks the cache for the slot that will be used after this many others.
pub inline fn Pool.prefetch_free(self, ahead: Size) {
  if @free.get(@free_count - 1 - ahead) is some(slot) { @segments.prefetch(slot) }
}

// Frees a slot, and returns the next segment of its chain. Any before it carry on without it.
pub inline fn Pool.remove(edit self, slot: Slot) -> Slot? {
  @free[@free_count] = slot
  @free_count += 1
  @used -= 1
  if @segments[slot].has_joint { @detach(slot) } else { none }
}

fn Pool.detach(edit self, slot: Slot) -> Slot? {
  joint = @joints[slot]
  if joint.is_held { @unhold(slot) } else if joint.is_barrier { @is_barrier_running = false }
  if joint.predecessor is some(predecessor) { @joints[predecessor].successor = none }
  if joint.successor is some(successor) { @joints[successor].predecessor = none }
  joint.successor
}

pub fn Pool.joint(self, slot: Slot) -> Joint {
  if @segments[slot].has_joint { @joints[slot] } else { Joint {} }
}

fn Pool.add_joint(edit self, slot: Slot) {
  if not replace(edit @segments[slot].has_joint, true) { @joints[slot] = Joint {} }
}

pub fn Pool.link(edit self, predecessor: Slot, successor: Slot) {
  @add_joint(predecessor)
  @add_joint(successor)
  @joints[predecessor].successor = successor
  @joints[successor].predecessor = predecessor
}

// Whether a barrier stands in the way of a new request.
pub fn Pool.is_holding(self) -> Bool { @held > 0 or @is_barrier_running }

// Holds back the newest segment.
pub fn Pool.hold(edit self, slot: Slot, is_barrier: Bool) {
  @add_joint(slot)
  @joints[slot] = Joint { ..@joints[slot], is_barrier, is_held: true, older_held: @newest_held }
  if @newest_held is some(newest) { @joints[newest].newer_held = slot } else { @oldest_held = slot }
  @newest_held = slot
  @held += 1
}

// Releases the oldest segment that's held, if barriers no longer stand in its way.
pub fn Pool.release(edit self) -> Slot? {
  slot = try @oldest_held
  is_barrier = @joints[slot].is_barrier
  if @is_barrier_running or (is_barrier and @held < @used) { return none }

  @unhold(slot)
  @is_barrier_running = is_barrier
  slot
}

fn Pool.unhold(edit self, slot: Slot) {
  Joint { older_held, newer_held, .. } = @joints[slot]
  if older_held is some(older) {
    @joints[older].newer_held = newer_held
  } else {
    @oldest_held = newer_held
  }

  if newer_held is some(newer) {
    @joints[newer].older_held = older_held
  } else {
    @newest_held = older_held
  }

  @joints[slot].is_held = false
  @held -= 1
}
