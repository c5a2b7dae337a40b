// Finds the slots that may hold a request with some tag. Every parked request is added and removed
// but few are ever looked for, so the work is left to the search.
//
// A tag's hash picks a row of 16 places. Adding a slot takes any free place, removing it clears one
// bit, and a search visits the whole row. If the row is full, as when many requests share a tag,
// the slot is spilled to a hashed queue.

import ./bits { has_bit }
import ./pool { Slot }
import ./queues { Queues }

const row_size = 16

// Where in its row a slot is kept.
pub type Place = u8

pub const spilled: Place = row_size

pub type Tags {
  taken: List<u16>,  // For each row, a bit for each place.

  // Every row's first place, then every row's second, and so on. Low places are taken first, so
  // the end of this stays untouched until the pool is nearly full.
  slots: List<Slot>,
  queues: Queues,
  queued: Int = 0,
} where 1 <= taken.size <= 1 << 32 and slots.size == taken.size * row_size

pub spec fn Tags.capacity(self) -> Int { @queues.capacity() }

pub spec fn Tags.rows(self) -> Int { @taken.size }

pub spec fn row_among(rows: Int, tag: u64) -> Int {
  opaque

  Int(family_of(tag) *% 0x9e37_79b9_7f4a_7c15) * rows / (1 << 64)
}

pub proof fn a_family_shares_a_row(rows: Int, tag: u64, other: u64) {
  about row_among(rows, tag), row_among(rows, other)
  claim if family_of(tag) == family_of(other) { row_among(rows, tag) == row_among(rows, other) }
}

// The slot that a search of this row would find in this place.
pub spec fn Tags.slot_at(self, row: Int, place: Int) -> Slot? {
  if not (0 <= row < @taken.size and 0 <= place < row_size) { return none }
  if has_bit(@taken[row], place) { @slots.get(position_of(@taken.size, row, place)) } else { none }
}

pub spec fn Tags.is_spilled(self, slot: Int) -> Bool { @queues.key_of(slot) is not none }

spec fn position_of(rows: Int, row: Int, place: Int) -> Int {
  opaque

  place * rows + row
}

proof fn positions_differ(rows: Int, row: Int, place: Int, other_row: Int, other_place: Int) {
  about position_of(rows, row, place), position_of(rows, other_row, other_place)
  claim if 0 <= row < rows
      and 0 <= other_row < rows
      and (row != other_row or place != other_place) {
    position_of(rows, row, place) != position_of(rows, other_row, other_place)
  }
}

// In a full pool, rows are half full on average.
pub fn Tags.new(capacity: Size) -> Tags {
  require 1 <= capacity <= 1 << 32

  claim result.capacity() == capacity and every slot in 0..capacity { not result.is_spilled(slot) }
  claim every row in 0..result.rows(), place in 0..row_size { result.slot_at(row, place) is none }

  rows = capacity.ceil_div(row_size / 2)
  Tags {
    queues: Queues.new(capacity),
    taken: List.filled(rows, u16(0)),
    slots: List.filled(rows * row_size, Slot(0)),
  }
}

// The tags of a chain often differ only in their last bits. Those of one family have the same row,
// so a slot that holds several of them needs only one place.
pub fn family_of(tag: u64) -> u64 { tag >> 2 }

// No tag is in this family.
pub const no_family = u64.max_value()

inline fn Tags.row_of(self, tag: u64) -> Size {
  claim result == row_among(@taken.size, tag) and result < @taken.size

  Size((family_of(tag) *% 0x9e37_79b9_7f4a_7c15).mul_high(u64(@taken.size)))
}

// Whether the rows are as they were, except that the slot is now in this place of the tag's row.
pub spec fn Tags.gained(self, before: Tags, tag: u64, slot: Slot, place: Place) -> Bool {
  @rows() == before.rows()
    and @capacity() == before.capacity()
    and every row in 0..@rows(), at in 0..row_size {
      @slot_at(row, at)
        == if row == row_among(@rows(), tag) and at == place {
          slot
        } else {
          before.slot_at(row, at)
        }
    }
}

// Returns none if the tag's row is full.
pub inline fn Tags.try_add(edit self, tag: u64, slot: Slot) -> Place? {
  claim if result is some(place) { place < row_size }
  claim @gained(old self, tag, slot, result else spilled)
  claim identical(@queues, old @queues)

  row = @row_of(tag)
  taken = @taken[row]
  place = Int((~u64(taken)).trailing_zeros())
  if place >= row_size { return none }

  prove (taken | (taken +% 1)) == (taken | (u16(1) << place)) by bits
  @taken[row] = taken | (taken +% 1)
  prove position_of(@taken.size, row, place) == place * @taken.size + row
  @slots[place * @taken.size + row] = slot
  Place(place)
}

// A slot can be spilled for one tag at a time, and the slots of a tag have to come oldest first.
pub inline fn Tags.add(edit self, tag: u64, slot: Slot) -> Place {
  proved require slot < @capacity() and not @is_spilled(slot)

  claim result <= spilled and @gained(old self, tag, slot, result)
  claim every other in 0..@capacity() {
    @is_spilled(other) == ((old self).is_spilled(other) or (other == slot and result == spilled))
  }

  if @try_add(tag, slot) is some(place) { return place }

  @queues.push(tag, slot)
  @queued += 1
  spilled
}

pub inline fn Tags.remove(edit self, tag: u64, slot: Slot, place: Place) {
  proved require slot < @capacity()

  claim @rows() == (old self).rows() and @capacity() == (old self).capacity()
  claim every row in 0..@rows(), at in 0..row_size {
    @slot_at(row, at)
      == if row == row_among(@rows(), tag) and at == place {
        none
      } else {
        (old self).slot_at(row, at)
      }
  }

  claim every other in 0..@capacity() {
    @is_spilled(other) == ((old self).is_spilled(other) and (other != slot or place < spilled))
  }

  if place < spilled {
    @taken[@row_of(tag)] &= ~(u16(1) << place)
  } else {
    @queues.remove(slot)
    @queued -= 1
  }
}

pub inline fn Tags.prefetch(self, tag: u64) { @taken.prefetch(@row_of(tag)) }

pub inline fn Tags.prefetch_free_place(self, tag: u64) {
  row = @row_of(tag)
  @slots.prefetch(Int((~u64(@taken[row])).trailing_zeros()) * @taken.size + row)
}

// Visits the oldest slot that was added with this tag, and perhaps some others.
pub inline fn Tags.visit_candidates(self, tag: u64, visit: fn(Slot)) {
  row = @row_of(tag)
  var taken = @taken[row]
  while taken != 0 {
    invariant (taken & ~@taken[row]) == 0
    decreases taken

    visit(@slots[Int(taken.trailing_zeros()) * @taken.size + row])
    taken &= taken - 1
  }

  if @queued > 0 and @queues.first(tag) is some(slot) { visit(slot) }
}
