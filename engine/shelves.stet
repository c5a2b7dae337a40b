// The policy for pipes' memory: which shelf a new pipe joins, how large a new shelf is, and when an
// unused one gives up its memory.

import ./racks { Racks }
import ./shelf { PipeBuffer, Popped, Shelf, buffers_in }
import ../pipes { PipeCapacity }

// A rack's shelves double in size, from one buffer up to a limit that depends on how many shelves
// there are in all.
// - While there are few, the limit is low. Much larger shelves would get huge pages, each of which
//   is resident as soon as one buffer is used.
// - Once there are many, it's high. The allocator leaves only some 450 large lists untouched until
//   they're used, and after that only those over 32 MB.
const many_shelves = 64
const large_shelf_size = 1 << 19
const huge_shelf_size = 1 << 30

// To keep the shelves few, only this many capacities get a rack of their own. Later ones are
// rounded up to a power of two.
const exact_capacities = 8

pub type Shelves {
  pub readonly all: List<Shelf> = [],  // Oldest first. A shelf is named by its position.
  racks: Racks = Racks.new(),
}
  claim lists_the_vacant(@racks, @all)

spec fn lists_the_vacant(racks: Racks, shelves: [Shelf]) -> Bool {
  racks.capacities.size == shelves.size and every number, shelf in shelves {
    racks.capacities[number] == shelf.capacity and racks.is_vacant(number) == shelf.has_room()
  }
}

// Whether the earlier shelves have the loans that they had, and one has this many more idle users.
pub spec fn only_idle_users_changed(
  shelves: [Shelf],
  before: [Shelf],
  shelf: Int,
  change: Int,
) -> Bool {
  shelves.size >= before.size and every number, earlier in before {
    shelves[number].has_the_loans_of(earlier)
      and shelves[number].idle_users()
        == earlier.idle_users() + if number == shelf { change } else { 0 }
  }
}

pub fn Shelves.new() -> Shelves {
  claim result.all.is_empty()

  Shelves {}
}

// The capacity of the buffers that a new pipe is to use.
pub fn Shelves.capacity_for(self, capacity: PipeCapacity) -> PipeCapacity {
  claim capacity <= result < 2 * capacity
  claim if @racks.has(capacity) { result == capacity }

  if @racks.count() < exact_capacities or @racks.has(capacity) { return capacity }
  1 << Int(u64(capacity - 1).bit_width())
}

// Sets a buffer aside for a new pipe, and returns its shelf. The oldest vacant shelf is used first.
// It's the smallest, so the large ones empty out when pipes are few.
pub inline fn Shelves.join(edit self, capacity: PipeCapacity) -> u32 {
  proved require @all.size < 1 << 32

  claim @all.get(result)?.capacity == capacity
    and only_idle_users_changed(@all, old @all, result, 1)
  claim @all.size == old @all.size
    or (result == old @all.size == @all.size - 1 and @all[result].idle_users() == 1)
  claim @all.size == old @all.size
    or every shelf in old @all { shelf.capacity != capacity or not shelf.has_room() }

  shelf = @racks.take_oldest_vacant(capacity) else {
    @all.push(Shelf.new(capacity, next_buffer_count(@all, @racks.newest(capacity))))
    @racks.add_shelf(capacity)
    u32(@all.size - 1)
  }

  @all[shelf].join()
  if @all[shelf].has_room() { @racks.note_vacant(shelf) }
  shelf
}

// How many buffers a rack's next shelf has, given its newest.
fn next_buffer_count(shelves: [Shelf], newest: u32?) -> Size {
  proved require if newest is some(number) { number < shelves.size }

  last = shelves[newest else return 1]
  limit = if shelves.size < many_shelves { large_shelf_size } else { huge_shelf_size }
  min(2 * last.max_users, buffers_in(limit, last.capacity))
}

// Gives up the place of a pipe that's closed and empty.
pub fn Shelves.leave(edit self, shelf: u32) {
  proved require @all.get(shelf) is some(used) and used.idle_users() > 0

  claim @all.size == old @all.size and only_idle_users_changed(@all, old @all, shelf, -1)

  if not @all[shelf].has_room() { @racks.note_vacant(shelf) }
  @all[shelf].leave()
  if @all[shelf].users == 0 { @keep_or_free(shelf) }
}

// A shelf has lost its last user. So that a pipe that comes and goes doesn't make a shelf each
// time, a rack's small shelves keep their memory, as does the oldest unused one of its large ones.
fn Shelves.keep_or_free(edit self, shelf: u32) {
  proved require @all.get(shelf)?.users == 0

  claim @all.size == old @all.size and only_idle_users_changed(@all, old @all, shelf, 0)
  claim every number, after in @all { after.has_room() == (old @all)[number].has_room() }

  capacity = @all[shelf].capacity
  if @all[shelf].max_users < buffers_in(large_shelf_size, capacity) { return }

  other = @racks.replace_kept(capacity, shelf) else return
  if other != shelf and @all.get(other)?.users == 0 {
    @all[max(shelf, other)].free_memory()
    _ = @racks.replace_kept(capacity, min(shelf, other))
  }
}

// The rest pass a call on to one shelf, since other modules can't edit it.

pub inline fn Shelves.lend(edit self, shelf: u32, bytes: [u8]) -> PipeBuffer {
  proved require shelf < @all.size and @all[shelf].idle_users() > 0
  proved require 1 <= bytes.size <= @all[shelf].capacity

  @all[shelf].lend(bytes)
}

pub inline fn Shelves.push(
  edit self,
  shelf: u32,
  buffer: PipeBuffer,
  bytes: [u8],
  limit: Int,
) -> Size? {
  proved require shelf < @all.size
    and @all[shelf].has_lent(buffer)
    and limit <= @all[shelf].capacity

  @all[shelf].push(buffer, bytes, limit)
}

pub inline fn Shelves.pop_into(
  edit self,
  shelf: u32,
  buffer: PipeBuffer,
  edit bytes: [u8],
) -> Popped {
  proved require shelf < @all.size and @all[shelf].has_lent(buffer)

  @all[shelf].pop_into(buffer, edit bytes)
}
