// Who has each of the shared buffers. One is free, then filled by a read, then lent to the task by
// that read's completion. It's free again once it has been given back and its forwards have ended.

import ./message { longest_message }
import ./pool { Slot }

pub type SharedBuffer = u16

pub type BufferState =
  | free
  | filling
  | lent(Int)  // By the completion that had this many others before it.
  | given_back

// What a slot's request does with a buffer.
pub type BufferUse = nothing | fills(SharedBuffer) | forwards(SharedBuffer)

// Buffers are searched in groups of this many neighbors, so there are at most as many groups.
const group_size = 256

const no_loan = Int.max_value()

pub type SharedBuffers {
  pub readonly size: Int,                  // Of each buffer.
  pub readonly extent: ProofOnly<Int>,     // Of them all.
  pub readonly states: List<BufferState>,  // By buffer.
  forwards: List<Int>,                     // By buffer.
  pub readonly by_slot: List<BufferUse>,

  // A stack. The buffers that have never been used are at the bottom, with the lowest on top.
  free: List<SharedBuffer>,
  free_count: Size,

  // By group, a turn that none of its loans is before. Only `give_back_all` ever raises one.
  earliest_loans: List<Int>,
}
  claim @states.size == @forwards.size == @free.size and @states.size <= 65_535
  claim 0 <= @size <= 1 << 32 and @extent == @states.size * @size and @extent <= 1 << 32
  claim every method {
    @size == old @size
      and @extent == old @extent
      and @states.size == old @states.size
      and @by_slot.size == old @by_slot.size
  }
  claim every use in @by_slot {
    if use is :fills(buffer) | :forwards(buffer) { buffer < @states.size }
  }

  // No buffer is lost: each is on the stack, once, unless a read, the task or a forward has it.
  claim @free_count == @states.count(state => state is :free)
  claim every buffer in @free[..@free_count] { buffer < @states.size }
  claim every buffer, state in @states {
    times_in(@free[..@free_count], buffer) == Int(state is :free)
      and fills_of(@by_slot, buffer) == Int(state is :filling)
      and forwards_of(@by_slot, buffer) == @forwards[buffer]
      and match state {
        :free | :filling => @forwards[buffer] == 0
        :lent(_) => true
        :given_back => @forwards[buffer] > 0
      }
  }

  claim @earliest_loans.size == @states.size.ceil_div(group_size)
  claim every buffer, state in @states {
    if state is :lent(turn) { @earliest_loans[buffer / group_size] <= turn }
  }

spec fn times_in(buffers: [SharedBuffer], buffer: Int) -> Int {
  buffers.count(other => other == buffer)
}

proof fn counting_down(buffers: [SharedBuffer], top: Int, buffer: Int) {
  require every i, other in buffers { other == top - 1 - i }

  claim times_in(buffers, buffer) == Int(top - buffers.size <= buffer < top)

  if buffers.size > 0 { counting_down(buffers[..buffers.size - 1], top, buffer) }
}

spec fn fills_of(uses: [BufferUse], buffer: Int) -> Int {
  uses.count(use => use is :fills(other) and other == buffer)
}

spec fn forwards_of(uses: [BufferUse], buffer: Int) -> Int {
  uses.count(use => use is :forwards(other) and other == buffer)
}

// Whether a slot's read may put bytes here. They have to be inside one buffer, which neither the
// task, a forward nor another read has.
pub spec fn SharedBuffers.may_fill(self, slot: Int, address: Int, size: Int) -> Bool {
  opaque

  size <= @size and any buffer in 0..@states.size {
    address == buffer * @size and @states[buffer] is not :lent(_) and every other, use in @by_slot {
      if use is :fills(used) | :forwards(used) and used == buffer {
        other == slot and use is :fills(_)
      }
    }
  }
}

// The turn of the completion that lent a buffer, until it's given back.
pub spec fn loan_of(states: [BufferState], buffer: Int) -> Int? {
  if states.get(buffer) is some(:lent(turn)) { turn } else { none }
}

pub spec fn have_same_loans(states: [BufferState], others: [BufferState], except: Int) -> Bool {
  states.size == others.size and every buffer in 0..states.size {
    buffer == except or loan_of(states, buffer) == loan_of(others, buffer)
  }
}

// Whether the completion that lent a buffer is one of those that have been collected.
pub spec fn is_held(state: BufferState, collected: Int) -> Bool {
  state is :lent(turn) and turn < collected
}

// Whether the buffers in this range that were held have been given back, and no other has changed.
pub spec fn are_given_back(
  states: [BufferState],
  before: [BufferState],
  from: Int,
  to: Int,
  collected: Int,
) -> Bool {
  states.size == before.size and every buffer in 0..states.size {
    if from <= buffer < to and is_held(before[buffer], collected) {
      states[buffer] is :free | :given_back
    } else {
      states[buffer] == before[buffer]
    }
  }
}

pub spec fn held_among(states: [BufferState], collected: Int) -> Int {
  states.count(state => is_held(state, collected))
}

pub fn SharedBuffers.new(count: Size, size: Size, slots: Size) -> SharedBuffers {
  require count <= 65_535 and size <= 1 << 32 and count * size <= 1 << 32

  claim result.states.size == count and result.size == size and result.extent == count * size
  claim result.by_slot.size == slots and every use in result.by_slot { use is :nothing }
  claim every state in result.states { state is :free }

  free = List.filled_by(count, i => SharedBuffer(count - 1 - i))
  prove every buffer in 0..count { times_in(free, buffer) == 1 } by {
    counting_down(free, count, buffer)
  }

  SharedBuffers {
    size,
    extent: proof_only(count * size),
    states: List.filled(count, BufferState.free),
    forwards: List.filled(count, 0),
    by_slot: List.filled(slots, BufferUse.nothing),
    free,
    free_count: count,
    earliest_loans: List.filled(count.ceil_div(group_size), no_loan),
  }
}

pub fn SharedBuffers.has_free(self) -> Bool {
  claim result == @states.any(state => state is :free)

  @free_count > 0
}

// How much of a buffer a message could fill.
pub fn SharedBuffers.capacity(self) -> u32 { u32(min(@size, longest_message)) }

// The address of the buffer that a slot's read is filling, or else of the one that it would take.
pub fn SharedBuffers.address_for(self, slot: Slot) -> u32 {
  proved require slot < @by_slot.size and @size > 0 and (@by_slot[slot] is :fills(_) or @has_free())

  claim result + @size <= @extent
  claim every size in 0..=@size { @may_fill(slot, result, size) }

  buffer = if @by_slot[slot] is :fills(taken) { taken } else { @free[@free_count - 1] }
  u32(buffer * @size)
}

pub fn SharedBuffers.take_for(edit self, slot: Slot) {
  proved require @by_slot.get(slot) is some(:nothing) and @has_free()

  claim @by_slot[slot] is :fills(_)
    and @by_slot == (old @by_slot).with_item_at(slot, @by_slot[slot])
  claim if @size > 0 { @address_for(slot) == (old self).address_for(slot) }
  claim have_same_loans(@states, old @states, -1)

  @free_count -= 1
  buffer = @free[@free_count]
  @states[buffer] = :filling
  @by_slot[slot] = :fills(buffer)
}

// Keeps a buffer that has just been lent from being freed before a slot's forward has ended.
pub fn SharedBuffers.keep_for(edit self, slot: Slot, buffer: SharedBuffer) {
  proved require slot < @by_slot.size and loan_of(@states, buffer) is not none

  claim @by_slot == (old @by_slot).with_item_at(slot, :forwards(buffer))

  if @by_slot[slot] is not :nothing { panic("a forward is only ever given one read's buffer") }
  @forwards[buffer] += 1
  @by_slot[slot] = :forwards(buffer)
}

// Ends a slot's request, whose completion has this turn. Returns the buffer that it lends, if any.
pub fn SharedBuffers.finish(edit self, slot: Slot, turn: Int) -> SharedBuffer? {
  proved require slot < @by_slot.size

  claim @by_slot == (old @by_slot).with_item_at(slot, :nothing)
  claim if (old @by_slot)[slot] is :fills(buffer) {
    result == buffer
      and loan_of(old @states, buffer) is none
      and loan_of(@states, buffer) == turn
      and have_same_loans(@states, old @states, buffer)
  } else {
    result is none and have_same_loans(@states, old @states, -1)
  }

  match replace(edit @by_slot[slot], :nothing) {
    :nothing => none
    :fills(buffer) => {
      @states[buffer] = :lent(turn)
      edit earliest = @earliest_loans[buffer / group_size]
      earliest = min(earliest, turn)
      buffer
    }
    :forwards(buffer) => {
      @forwards[buffer] -= 1
      if @forwards[buffer] == 0 and @states[buffer] is :given_back {
        set_free(edit @states, edit @free, edit @free_count, buffer)
      }

      none
    }
  }
}

// Returns false unless the buffer was lent by one of the completions that have been collected.
pub fn SharedBuffers.give_back(edit self, number: Int, collected: Int) -> Bool {
  claim result == (loan_of(old @states, number) is some(turn) and turn < collected)
  claim if result {
    loan_of(@states, number) is none and have_same_loans(@states, old @states, number)
  } else {
    identical(self, old self)
  }

  claim are_given_back(@states, old @states, number, number + 1, collected)

  if not (@states.get(number) is some(:lent(turn)) and turn < collected) { return false }

  if @forwards[number] == 0 {
    set_free(edit @states, edit @free, edit @free_count, SharedBuffer(number))
  } else {
    @states[number] = :given_back
  }

  true
}

// Gives back each buffer that `give_back` would take, from the highest down, and returns how many.
pub fn SharedBuffers.give_back_all(edit self, collected: Int) -> Size {
  claim result == held_among(old @states, collected)
  claim are_given_back(@states, old @states, 0, @states.size, collected)

  var count = 0
  for group in reverse 0..@earliest_loans.size {
    invariant count == held_among((old @states)[min(group * group_size, @states.size)..], collected)
    invariant are_given_back(@states, old @states, group * group_size, @states.size, collected)

    if @earliest_loans[group] < collected { count += @give_back_group(group, collected) }
  }

  count
}

fn SharedBuffers.give_back_group(edit self, group: Size, collected: Int) -> Size {
  proved require group < @earliest_loans.size

  spec from = group * group_size
  spec to = min(from + group_size, old @states.size)

  claim result == held_among((old @states)[from..to], collected)
  claim are_given_back(@states, old @states, from, to, collected)

  first = group * group_size
  var count = 0, earliest = no_loan
  for number in reverse first..min(first + group_size, @states.size) {
    invariant count == held_among((old @states)[number..to], collected)
    invariant are_given_back(@states, old @states, number, to, collected)
    invariant every buffer in number..to {
      if @states[buffer] is :lent(turn) { earliest <= turn }
    }

    :lent(turn) = @states[number] else continue
    if @give_back(number, collected) { count += 1 } else { earliest = min(earliest, turn) }
  }

  @earliest_loans[group] = earliest
  count
}

inline fn set_free(
  edit states: [BufferState],
  edit free: [SharedBuffer],
  edit count: Size,
  buffer: SharedBuffer,
) {
  states[buffer] = :free
  free[count] = buffer
  count += 1
}
