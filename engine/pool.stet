// The fixed pool of requests that have been accepted and haven't completed.
//
// A slot holds a segment of a chain: one request, and up to two that follow it. So a short chain is
// parked, resumed and freed as one thing, in two cache lines. What only longer chains and barriers
// need is kept apart, in a slot's joint.

import ./calls { Call, Kind }
import ./deadlines { Chunk }
import ./tags { Place }

// A position in the pool. The indexes and the deadlines refer to segments by it.
pub type Slot = u32

// A follower's place if its tag is in the same family as the one before it, whose place it
// inherits.
pub const inherited = Place.max_value()

// A request that hasn't started, with narrower fields. One that doesn't fit begins a new segment.
pub data Follower {
  tag: u64 = 0,
  descriptor: u32 = 0,
  operand_low: u32 = 0,
  expiry: i32 = 0,
  operand_high: u16 = 0,
  kind: Kind = :nop,
  place: Place = 0,
}

pub inline fn Follower.can_store(call: Call) -> Bool {
  call.operand < 1 << 48 and call.expiry <= i32.max_value()
}

pub inline fn Follower.store(edit self, kind: Kind, call: Call, place: Place) {
  require Follower.can_store(call) and call.expiry >= calls.no_expiry

  claim if call.moved == 0 { @call() == call }
  claim @kind == kind and @tag == call.tag and @place == place

  (@kind, @tag, @descriptor, @expiry) = (kind, call.tag, call.descriptor, i32(call.expiry))
  (@operand_low, @operand_high, @place) = (call.address(), u16(call.size()), place)
}

pub inline fn Follower.call(self) -> Call {
  operand = u64(@operand_low) | (u64(@operand_high) << 32)
  Call { tag: @tag, operand, descriptor: @descriptor, expiry: @expiry }
}

pub const max_followers = 2

// This takes 96 bytes, with none to spare. Every default is zero, so that the system doesn't have
// to provide the pool's pages until they're used.
pub data Segment {
  call: Call = Call {},  // The oldest request.
  kind: Kind = :nop,
  place: Place = 0,
  has_joint: Bool = false,
  sequence: Int = 0,  // How many segments entered the pool before it.

  // Where its deadline is kept. Positions count from 1, and 0 means that it has none.
  chunk: Chunk = 0,
  position_in_chunk: u8 = 0,

  // A follower's kind is :absent if there's none, or it has left.
  followers: [Follower; max_followers] = [Follower {}; max_followers],
}

pub inline fn Segment.find_follower(self, tag: u64) -> Size? {
  @followers.find_where(follower => follower.tag == tag and follower.kind is not :absent)
}

pub fn Segment.is_followed_by_a_read(self) -> Bool {
  @followers.any(follower => follower.kind.is_read())
}

pub data Joint {
  // The segments of its chain that it waits for, and that waits for it.
  predecessor: Slot? = none,
  successor: Slot? = none,

  is_barrier: Bool = false,  // A barrier has a segment to itself.
  is_deferred: Bool = false,
  older_deferred: Slot? = none,
  newer_deferred: Slot? = none,
}

// What the scheduler's proofs need to know about a slot.
pub spec data View {
  is_used: Bool = false,
  has_joint: Bool = false,
  predecessor: Slot? = none,
  successor: Slot? = none,
  is_deferred: Bool = false,
}

pub type Pool {
  pub segments: List<Segment>,
  joints: List<Joint>,
  pub readonly used: Int = 0,

  // A stack of the slots that have been freed. While it's empty, those from `used` on are new.
  free: List<Slot>,
  free_count: Int = 0,

  // The segments that may not start yet, usually because each is a barrier or is behind one.
  pub readonly oldest_deferred: Slot? = none,
  newest_deferred: Slot? = none,
  pub readonly deferred: Int = 0,
  is_barrier_running: Bool = false,

  pub readonly views: ProofOnly<List<View>>,
}
  claim @views.size == @joints.size == @free.size and @free.size <= 1 << 32
  claim @used == @views.count(view => view.is_used)
  claim @deferred == @views.count(view => view.is_deferred)

  // A slot that's in use is never handed out again.
  claim 0 <= @free_count <= @free.size - @used
  claim every i in 0..@free_count {
    @free[i] < @used + @free_count and not @views[@free[i]].is_used
  }
  claim every j in 0..@free_count, i in 0..j { @free[i] != @free[j] }
  claim every slot in @used + @free_count..@views.size { not @views[slot].is_used }

  // Chains and the list of deferred segments are linked both ways, and only among slots in use.
  claim every slot, view in @views { has_view(@joints[slot], view) }
  claim every slot in 0..@views.size { is_chained(@views, slot) }
  claim (@oldest_deferred is none) == (@newest_deferred is none)
  claim if @oldest_deferred is some(slot) {
    is_deferred(@views, slot) and @joints[slot].older_deferred is none
  }
  claim if @newest_deferred is some(slot) {
    is_deferred(@views, slot) and @joints[slot].newer_deferred is none
  }
  claim every slot, view in @views {
    if view.is_deferred {
      match @joints[slot].older_deferred {
        some(older) => is_deferred(@views, older) and @joints[older].newer_deferred == slot
        none => @oldest_deferred == slot
      }
        and match @joints[slot].newer_deferred {
          some(newer) => is_deferred(@views, newer) and @joints[newer].older_deferred == slot
          none => @newest_deferred == slot
        }
    }
  }

spec fn has_view(joint: Joint, view: View) -> Bool {
  if not view.has_joint { return view == View { is_used: view.is_used } }

  view.is_used
    and view.predecessor == joint.predecessor
    and view.successor == joint.successor
    and view.is_deferred == joint.is_deferred
}

spec fn is_deferred(views: [View], slot: Int) -> Bool { views.get(slot)?.is_deferred == true }

spec fn is_chained(views: [View], slot: Int) -> Bool {
  view = views.get(slot) else return false
  (if view.predecessor is some(other) { other != slot and views.get(other)?.successor == slot })
    and if view.successor is some(other) { other != slot and views.get(other)?.predecessor == slot }
}

// Other modules write to a segment, so they have to show that its has_joint is still right.
pub spec fn Pool.is_in_use(self, slot: Int) -> Bool {
  @segments.size == @views.size
    and 0 <= slot < @views.size
    and @views[slot].is_used
    and @segments[slot].has_joint == @views[slot].has_joint
}

pub spec fn with_joint(segments: [Segment], slot: Int) -> [Segment] {
  segment = segments.get(slot) else return segments
  segments.with_item_at(slot, Segment { ..segment, has_joint: true })
}

// Whether the views are as they were, with this slot freed and its neighbors unlinked from it.
pub spec fn is_without(views: [View], before: [View], slot: Int) -> Bool {
  views.size == before.size and every other, view in before {
    views[other]
      == if other == slot {
        View {}
      } else {
        View {
          ..view,
          predecessor: if view.predecessor == slot { none } else { view.predecessor },
          successor: if view.successor == slot { none } else { view.successor },
        }
      }
  }
}

pub fn Pool.new(capacity: Size) -> Pool {
  require 1 <= capacity <= 1 << 32

  claim result.segments.size == result.views.size == capacity and result.used == 0
  claim every slot in 0..capacity {
    result.views[slot] == View {} and result.segments[slot] == Segment {}
  }

  Pool {
    views: proof_only(range_list(0, capacity).map(_ => View {})),
    segments: List.filled(capacity, Segment {}),
    joints: List.filled(capacity, Joint {}),
    free: List.filled(capacity, Slot(0)),
  }
}

// Adds a segment with no followers, for the caller to fill in. The slot that was freed last is
// likely to be in the cache.
pub inline fn Pool.add(edit self, sequence: Int) -> Slot {
  proved require @segments.size == @views.size and @used < @views.size

  claim result < @views.size and (old @views)[result] == View {} and @used == old @used + 1
  claim @views == (old @views).with_item_at(result, View { is_used: true })
  claim @segments == (old @segments).with_item_at(result, @segments[result])
  claim @segments[result] == Segment {
    ..(old @segments)[result],
    sequence,
    has_joint: false,
    followers: @segments[result].followers,
  }

  claim every follower in @segments[result].followers { follower.kind is :absent }

  slot = if @free_count == 0 {
    Slot(@used)
  } else {
    @free_count -= 1
    @free[@free_count]
  }

  @used += 1
  edit segment = @segments[slot]
  (segment.sequence, segment.has_joint) = (sequence, false)
  for edit follower in segment.followers { follower.kind = :absent }
  @views = proof_only(@views.with_item_at(slot, View { is_used: true }))
  slot
}

// Asks the cache for the slot that will be used after this many others.
pub inline fn Pool.prefetch_free(self, ahead: Size) {
  if @free.get(@free_count - 1 - ahead) is some(slot) { @segments.prefetch(slot) }
}

// Frees a slot, and returns the next segment of its chain. Any before it carry on without it.
pub inline fn Pool.remove(edit self, slot: Slot) -> Slot? {
  proved require @is_in_use(slot)

  claim result == (old @views)[slot].successor and is_without(@views, old @views, slot)
  claim @used == old @used - 1 and @deferred <= old @deferred

  successor = if @segments[slot].has_joint { @detach(slot) } else { none }
  @free[@free_count] = slot
  @free_count += 1
  @used -= 1
  @views = proof_only(@views.with_item_at(slot, View {}))
  successor
}

fn Pool.detach(edit self, slot: Slot) -> Slot? {
  proved require slot < @views.size and @views[slot].has_joint

  claim result == (old @views)[slot].successor and @views.size == old @views.size
  claim @views[slot] == View { is_used: true } and @deferred <= old @deferred
  claim is_without(@views.with_item_at(slot, View {}), old @views, slot)

  joint = @joints[slot]
  if joint.is_deferred {
    @stop_deferring(slot)
  } else if joint.is_barrier {
    @is_barrier_running = false
  }

  if joint.predecessor is some(predecessor) {
    @joints[predecessor].successor = none
    @views =
      proof_only(@views.with_item_at(predecessor, View { ..@views[predecessor], successor: none }))
  }

  if joint.successor is some(successor) {
    @joints[successor].predecessor = none
    @views =
      proof_only(@views.with_item_at(successor, View { ..@views[successor], predecessor: none }))
  }

  @views = proof_only(@views.with_item_at(slot, View { is_used: true }))
  joint.successor
}

pub fn Pool.joint(self, slot: Slot) -> Joint {
  proved require @is_in_use(slot)

  claim result.predecessor == @views[slot].predecessor
    and result.is_deferred == @views[slot].is_deferred
  claim result.successor == @views[slot].successor

  if @segments[slot].has_joint { @joints[slot] } else { Joint {} }
}

fn Pool.add_joint(edit self, slot: Slot) {
  proved require @is_in_use(slot)

  claim @segments == with_joint(old @segments, slot)
  claim @views == (old @views).with_item_at(slot, View { ..(old @views)[slot], has_joint: true })

  if not replace(edit @segments[slot].has_joint, true) { @joints[slot] = Joint {} }
  @views = proof_only(@views.with_item_at(slot, View { ..@views[slot], has_joint: true }))
}

pub fn Pool.link(edit self, predecessor: Slot, successor: Slot) {
  proved require @is_in_use(predecessor) and @is_in_use(successor) and predecessor != successor
  proved require @views[predecessor].successor is none and @views[successor].predecessor is none

  claim @segments == with_joint(with_joint(old @segments, predecessor), successor)
  claim @views
    == (old @views)
      .with_item_at(predecessor, View { ..(old @views)[predecessor], has_joint: true, successor })
      .with_item_at(successor, View { ..(old @views)[successor], has_joint: true, predecessor })

  @add_joint(predecessor)
  @add_joint(successor)
  @joints[predecessor].successor = successor
  @joints[successor].predecessor = predecessor
  @views = proof_only(@views.with_item_at(predecessor, View { ..@views[predecessor], successor }))
  @views = proof_only(@views.with_item_at(successor, View { ..@views[successor], predecessor }))
}

// Whether a barrier stands in the way of a new request.
pub fn Pool.is_deferring(self) -> Bool { @deferred > 0 or @is_barrier_running }

// Defers the newest segment.
pub fn Pool.defer(edit self, slot: Slot, is_barrier: Bool) {
  proved require @is_in_use(slot) and not @views[slot].is_deferred

  claim @deferred == old @deferred + 1
  claim @segments == with_joint(old @segments, slot)
  claim @views == (old @views).with_item_at(slot, View {
    ..(old @views)[slot],
    has_joint: true,
    is_deferred: true,
  })

  @add_joint(slot)
  @joints[slot] = Joint {
    ..@joints[slot],
    is_barrier,
    is_deferred: true,
    older_deferred: @newest_deferred,
    newer_deferred: none,
  }

  if @newest_deferred is some(newest) {
    @joints[newest].newer_deferred = slot
  } else {
    @oldest_deferred = slot
  }

  @newest_deferred = slot
  @deferred += 1
  @views = proof_only(@views.with_item_at(slot, View { ..@views[slot], is_deferred: true }))
}

// Releases the oldest segment that's deferred, if barriers no longer stand in its way.
pub fn Pool.release(edit self) -> Slot? {
  claim @deferred == old @deferred - Int(result is not none)
  claim match result {
    some(slot) => is_released(@views, old @views, slot)
    none => @views == old @views
  }

  slot = try @oldest_deferred
  is_barrier = @joints[slot].is_barrier
  if @is_barrier_running or (is_barrier and @deferred < @used) { return none }

  @stop_deferring(slot)
  @is_barrier_running = is_barrier
  slot
}

pub spec fn is_released(views: [View], before: [View], slot: Int) -> Bool {
  is_deferred(before, slot)
    and views == before.with_item_at(slot, View { ..before[slot], is_deferred: false })
}

fn Pool.stop_deferring(edit self, slot: Slot) {
  proved require is_deferred(@views, slot)

  claim is_released(@views, old @views, slot) and @deferred == old @deferred - 1

  Joint { older_deferred, newer_deferred, .. } = @joints[slot]
  if older_deferred is some(older) {
    @joints[older].newer_deferred = newer_deferred
  } else {
    @oldest_deferred = newer_deferred
  }

  if newer_deferred is some(newer) {
    @joints[newer].older_deferred = older_deferred
  } else {
    @newest_deferred = older_deferred
  }

  @joints[slot].is_deferred = false
  @deferred -= 1
  @views = proof_only(@views.with_item_at(slot, View { ..@views[slot], is_deferred: false }))
}
