// Who has each of the shared buffers. One is free, then filled by a read, then lent to the task by
// that read's completion. It's free again once it has been given back and its forwards have ended.

import ./pool { Slot }

pub type Buffer = u16

pub type Stage =
  | free
  | filling
  | lent(Int)  // By the completion that had this many others before it.
  | given_back

// What a slot's request does with a buffer.
pub type Use = nothing | fills(Buffer) | forwards(Buffer)

pub type SharedBuffers {
  pub readonly stages: List<Stage>,  // By buffer.
  forwards: List<Int>,               // By buffer.
  pub readonly by_slot: List<Use>,

  // A stack. The buffers that have never been used are at the bottom, with the lowest on top.
  free: List<Buffer>,
  free_count: Size,
}
  claim @stages.size == @forwards.size == @free.size and @stages.size <= 65_535
  claim every use in @by_slot {
    if use is :fills(buffer) | :forwards(buffer) { buffer < @stages.size }
  }

  // No buffer is lost: each is on the stack, once, unless a read, the task or a forward has it.
  claim @free_count == @stages.count(stage => stage is :free)
  claim every buffer in @free[..@free_count] { buffer < @stages.size }
  claim every buffer, stage in @stages {
    @free[..@free_count].count(other => other == buffer) == Int(stage is :free)
      and fills_of(@by_slot, buffer) == Int(stage is :filling)
      and forwards_of(@by_slot, buffer) == @forwards[buffer]
      and match stage {
        :free | :filling => @forwards[buffer] == 0
        :lent(_) => true
        :given_back => @forwards[buffer] > 0
      }
  }

pub spec fn fills_of(uses: [Use], buffer: Int) -> Int {
  uses.count(use => use is :fills(other) and other == buffer)
}

pub spec fn forwards_of(uses: [Use], buffer: Int) -> Int {
  uses.count(use => use is :forwards(other) and other == buffer)
}

pub fn SharedBuffers.new(count: Size, slots: Size) -> SharedBuffers {
  require count <= 65_535

  SharedBuffers {
    stages: List.filled(count, Stage.free),
    forwards: List.filled(count, 0),
    by_slot: List.filled(slots, Use.nothing),
    free: List.filled_by(count, i => Buffer(count - 1 - i)),
    free_count: count,
  }
}

pub fn SharedBuffers.has_free(self) -> Bool { @free_count > 0 }

// The buffer that a slot's read is filling, or else the one that it would take.
pub fn SharedBuffers.buffer_for(self, slot: Slot) -> Buffer {
  if @by_slot[slot] is :fills(buffer) { buffer } else { @free[@free_count - 1] }
}

pub fn SharedBuffers.take_for(edit self, slot: Slot) {
  @free_count -= 1
  buffer = @free[@free_count]
  @stages[buffer] = :filling
  @by_slot[slot] = :fills(buffer)
}

// Keeps a buffer that has just been lent from being freed before a slot's forward has ended.
pub fn SharedBuffers.keep_for(edit self, slot: Slot, buffer: Buffer) {
  @forwards[buffer] += 1
  @by_slot[slot] = :forwards(buffer)
}

// Ends a slot's request, whose completion has this turn. Returns the buffer that it lends, if any.
pub fn SharedBuffers.finish(edit self, slot: Slot, turn: Int) -> Buffer? {
  match replace(edit @by_slot[slot], :nothing) {
    :nothing => none
    :fills(buffer) => {
      @stages[buffer] = :lent(turn)
      buffer
    }
    :forwards(buffer) => {
      @forwards[buffer] -= 1
      if @forwards[buffer] == 0 and @stages[buffer] is :given_back {
        set_free(edit @stages, edit @free, edit @free_count, buffer)
      }

      none
    }
  }
}

// Returns false unless the buffer was lent by one of the completions that have been collected.
pub fn SharedBuffers.give_back(edit self, number: Int, collected: Int) -> Bool {
  if not (@stages.get(number) is some(:lent(turn)) and turn < collected) { return false }

  if @forwards[number] == 0 {
    set_free(edit @stages, edit @free, edit @free_count, Buffer(number))
  } else {
    @stages[number] = :given_back
  }

  true
}

inline fn set_free(edit stages: [Stage], edit free: [Buffer], edit count: Size, buffer: Buffer) {
  stages[buffer] = :free
  free[count] = buffer
  count += 1
}
