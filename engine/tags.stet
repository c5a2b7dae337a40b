// Finds the slots that may hold a request with some tag. Every parked request is added and removed
// but few are ever looked for, so the work is left to the search.
//
// A tag's hash picks a row of 16 places. Adding a slot takes any free place, removing it clears one
// bit, and a search visits the whole row. If the row is full, as when many requests share a tag,
// the slot is spilled to a hashed queue.

import ./pool { Slot }
import ./queues { Queues }

const row_size = 16

// Where in its row a slot is kept.
pub type Place = u8

pub const spilled: Place = row_size

pub type Tags {
  taken: List<u16>,  // For each row, a bit for each place.

  // Every row's first place, then every row's second, and so on. Low places are taken first, so
  // the end of this stays untouched until the pool is nearly full.
  slots: List<Slot>,
  queues: Queues,
  queued: Int = 0,
}

// In a full pool, rows are half full on average.
pub fn Tags.new(capacity: Size) -> Tags {
  require 1 <= capacity <= 1 << 32

  rows = capacity.ceil_div(row_size / 2)
  Tags {
    queues: Queues.new(capacity),
    taken: List.filled(rows, u16(0)),
    slots: List.filled(rows * row_size, Slot(0)),
  }
}

// The tags of a chain often differ only in their last bits. Those of one family have the same row,
// so a slot that holds several of them needs only one place.
pub fn family_of(tag: u64) -> u64 { tag >> 2 }

// No tag is in this family.
pub const no_family = u64.max_value()

inline fn Tags.row_of(self, tag: u64) -> Size {
  Size((family_of(tag) *% 0x9e37_79b9_7f4a_7c15).mul_high(u64(@taken.size)))
}

// Returns none if the tag's row is full.
pub inline fn Tags.try_add(edit self, tag: u64, slot: Slot) -> Place? {
  row = @row_of(tag)
  taken = @taken[row]
  place = Int((~u64(taken)).trailing_zeros())
  if place >= row_size { return none }

  @taken[row] = taken | (taken +% 1)
  @slots[place * @taken.size + row] = slot
  Place(place)
}

// A slot can be spilled for one tag at a time, and the slots of a tag have to come oldest first.
pub inline fn Tags.add(edit self, tag: u64, slot: Slot) -> Place {
  if @try_add(tag, slot) is some(place) { return place }

  @queues.push(tag, slot)
  @queued += 1
  spilled
}

pub inline fn Tags.remove(edit self, tag: u64, slot: Slot, place: Place) {
  if place < spilled {
    @taken[@row_of(tag)] ^= u16(1) << place
  } else {
    @queues.remove(slot)
    @queued -= 1
  }
}

pub inline fn Tags.prefetch(self, tag: u64) { @taken.prefetch(@row_of(tag)) }

pub inline fn Tags.prefetch_free_place(self, tag: u64) {
  row = @row_of(tag)
  @slots.prefetch(Int((~u64(@taken[row])).trailing_zeros()) * @taken.size + row)
}

// Visits the oldest slot that was added with this tag, and perhaps some others.
pub inline fn Tags.visit_candidates(self, tag: u64, visit: fn(Slot)) {
  row = @row_of(tag)
  var taken = @taken[row]
  while taken != 0 {
    visit(@slots[Int(taken.trailing_zeros()) * @taken.size + row])
    taken &= taken - 1
  }

  if @queued > 0 and @queues.first(tag) is some(slot) { visit(slot) }
}
