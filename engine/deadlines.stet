// The times at which parked requests are due, in a binary heap from which any can be removed.

import ./pool { Slot }

// `at` is in microseconds on the ring's clock. Of two that are due together, the one whose request
// was submitted first comes first.
pub data Deadline { at: Int, sequence: Int, slot: Slot }

// Only the first `size` items of the heap are in use. Each slot's position is its place there.
pub type Deadlines { heap: List<Deadline>, size: Size = 0, positions: List<u32?> }

pub fn Deadlines.new(capacity: Size) -> Deadlines {
  Deadlines {
    heap: List.filled(capacity, Deadline { at: 0, sequence: 0, slot: 0 }),
    positions: List<u32?>.filled(capacity, none),
  }
}

pub fn Deadlines.earliest(self) -> Deadline? {
  if @size > 0 { @heap[0] } else { none }
}

pub fn Deadlines.add(edit self, deadline: Deadline) {
  require @positions[deadline.slot] is none

  @size += 1
  @put(@raise_hole(@size - 1, deadline), deadline)
}

// Removes a slot's deadline, if it has one.
pub fn Deadlines.remove(edit self, slot: Slot) {
  hole = @positions[slot].take() else return
  @size -= 1
  if hole == @size { return }

  last = @heap[@size]
  @put(@raise_hole(@lower_hole(hole, last), last), last)
}

// Moves a hole up past the deadlines that are later than the one that will fill it, and returns
// where it ends up.
fn Deadlines.raise_hole(edit self, start: Size, filler: Deadline) -> Size {
  var hole = start
  while hole > 0 and filler.is_before(@heap[(hole - 1) / 2]) {
    parent = (hole - 1) / 2
    @put(hole, @heap[parent])
    hole = parent
  }

  hole
}

// The same, downward past those that are earlier.
fn Deadlines.lower_hole(edit self, start: Size, filler: Deadline) -> Size {
  var hole = start
  while 2 * hole + 1 < @size {
    var child = 2 * hole + 1
    if child + 1 < @size { child += Int(@heap[child + 1].is_before(@heap[child])) }
    if filler.is_before(@heap[child]) { break }

    @put(hole, @heap[child])
    hole = child
  }

  hole
}

fn Deadlines.put(edit self, position: Size, deadline: Deadline) {
  @heap[position] = deadline
  @positions[deadline.slot] = u32(position)
}

fn Deadline.is_before(self, other: Deadline) -> Bool {
  if @at == other.at { @sequence < other.sequence } else { @at < other.at }
}
