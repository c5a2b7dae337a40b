// The reads and writes that are parked, in a line for each descriptor and direction.
//
// Descriptors are usually small numbers with one request waiting on each, so the head of a line is
// kept in a table that the descriptor's low bits index. A request that finds its cell taken, or
// that has others ahead of it, goes in a hashed queue.

import ./calls { Call, Kind }
import ./pool { Slot }
import ./queues { Queues }

// A descriptor and a direction.
pub data Line { descriptor: u32, is_for_writes: Bool }

// The line that a read or a write uses. For any other kind, the result means nothing.
pub inline fn Line.of(kind: Kind, call: Call) -> Line {
  Line { descriptor: call.descriptor, is_for_writes: kind.is_write() }
}

pub inline fn Line.reads(descriptor: u32) -> Line { Line { descriptor, is_for_writes: false } }

pub inline fn Line.writes(descriptor: u32) -> Line { Line { descriptor, is_for_writes: true } }

pub fn Line.key(self) -> u64 { (u64(@descriptor) << 1) | u64(Int(@is_for_writes)) }

pub type Lines {
  cells: List<u32>,  // A slot plus one, or 0. Its size is a power of two.
  queues: Queues,
  queued: Int = 0,
  writers: Int = 0,  // Writes seldom wait, and while none does, they needn't look.

  // The line that each slot is in.
  pub readonly by_slot: ProofOnly<List<Line?>>,
  is_queued: ProofOnly<List<Bool>>,
} where cells.size >= 1
  claim @by_slot.size == @is_queued.size == @queues.capacity()
  claim @queued == @is_queued.count(is_queued => is_queued)
  claim @writers == @by_slot.count(line => line?.is_for_writes == true)
  claim every at, cell in @cells {
    cell == 0
      or (@by_slot.get(cell - 1) is some(some(line))
        and cell_among(@cells.size, line) == at
        and not @is_queued[cell - 1])
  }
  claim every slot, entry in @by_slot {
    if @is_queued[slot] {
      entry is some(line) and @queues.key_of(slot) == line.key()
    } else {
      @queues.key_of(slot) is none
        and if entry is some(line) {
          @cells.get(cell_among(@cells.size, line)) is some(cell) and cell == slot + 1
        }
    }
  }

spec fn cell_among(cells: Int, line: Line) -> Int {
  opaque

  (Int(line.descriptor) + if line.is_for_writes { cells / 2 } else { 0 }) & (cells - 1)
}

pub fn Lines.new(capacity: Size) -> Lines {
  require 1 <= capacity <= 1 << 32

  claim result.by_slot.size == capacity and every line in result.by_slot { line is none }

  bits = Int(u64(capacity - 1).bit_width())
  Lines {
    cells: List.filled(1 << bits, u32(0)),
    queues: Queues.new(capacity),
    by_slot: proof_only(List<Line?>.filled(capacity, none)),
    is_queued: proof_only(List.filled(capacity, false)),
  }
}

// Writers start from the middle of the table, so that readers are close together.
inline fn Lines.cell_of(self, line: Line) -> Size {
  claim result == cell_among(@cells.size, line) and result < @cells.size

  (Int(line.descriptor) + if line.is_for_writes { @cells.size / 2 } else { 0 }) & (@cells.size - 1)
}

pub fn Lines.has_writers(self) -> Bool { @writers > 0 }

// The table doesn't say which line a cell's request is in, so the caller does.
pub inline fn Lines.first(self, line: Line, line_of: fn(Slot) -> Line) -> Slot? {
  if line.is_for_writes and @writers == 0 { return none }

  cell = @cells[@cell_of(line)]
  if cell != 0 and line_of(cell - 1) == line { return cell - 1 }
  if @queued == 0 { none } else { @queues.first(line.key()) }
}

pub inline fn Lines.prefetch_reader(self, descriptor: u32) {
  @cells.prefetch(@cell_of(Line.reads(descriptor)))
}

// A quick guess at a descriptor's first reader, which may be some other request.
pub inline fn Lines.likely_reader(self, descriptor: u32) -> Slot? {
  cell = @cells[@cell_of(Line.reads(descriptor))]
  if cell == 0 { none } else { cell - 1 }
}

pub inline fn Lines.push(edit self, line: Line, slot: Slot) {
  proved require slot < @by_slot.size and @by_slot[slot] is none

  claim @by_slot == (old @by_slot).with_item_at(slot, line)

  // A request in the table comes before any in the queue, so it mustn't pass them.
  at = @cell_of(line)
  can_lead = @queued == 0 or @queues.first(line.key()) is none
  @writers += Int(line.is_for_writes)
  @by_slot = proof_only(@by_slot.with_item_at(slot, line))
  if @cells[at] == 0 and can_lead and slot < u32.max_value() {
    @cells[at] = slot + 1
    return
  }

  @queues.push(line.key(), slot)
  @queued += 1
  @is_queued = proof_only(@is_queued.with_item_at(slot, true))
}

// Takes a slot out of its line, if it's in it.
pub inline fn Lines.remove(edit self, line: Line, slot: Slot) {
  proved require slot < @by_slot.size and (@by_slot[slot] else line) == line

  claim @by_slot == (old @by_slot).with_item_at(slot, none)

  edit cell = @cells[@cell_of(line)]
  if Int(cell) == Int(slot) + 1 {
    cell = 0
  } else if @queued > 0 and @queues.has(slot) {
    @queues.remove(slot)
    @queued -= 1
    @is_queued = proof_only(@is_queued.with_item_at(slot, false))
  } else {
    return
  }

  @writers -= Int(line.is_for_writes)
  @by_slot = proof_only(@by_slot.with_item_at(slot, none))
}
