// Circular buffers of one capacity, for pipes to borrow while they hold bytes. There's one for each
// pipe that uses the shelf, but most pipes are empty most of the time, and the buffer that was
// returned last is lent first. So a few stay in the cache, and the rest are never touched.

// A buffer's position on its shelf.
pub type PipeBuffer = u16

const max_buffers = 1 << 16

// A number of bytes in one buffer.
pub type Count = Int where 0 <= it <= 1 << 32

// Each buffer comes after a header of two 32-bit numbers. While it's lent, they're the position of
// its oldest byte, and how many more it holds. Otherwise the first is how many buffers to skip to
// reach the next one to lend, so a new shelf of zeros lends them in order.
const header_size = 8

pub type Shelf {
  pub readonly capacity: Count,
  pub readonly max_users: Size,
  pub readonly buffer_count: Size = 0,  // It has none while it has no memory.
  bytes: List<u8> = [],
  free: PipeBuffer = 0,  // The next buffer to lend.
  pub readonly users: Size = 0,

  pub readonly is_lent: ProofOnly<List<Bool>> = proof_only([]),  // By buffer.
  spares: ProofOnly<List<PipeBuffer>> = proof_only([]),          // The last is the next to lend.
}
  where capacity >= 1
    and users <= buffer_count <= max_buffers
    and bytes.size == buffer_count * (header_size + capacity)
  claim 1 <= @max_users <= max_buffers and (@buffer_count == 0 or @buffer_count == @max_users)
  claim @is_lent.size == @buffer_count

  // There's a buffer to spare for each user that hasn't borrowed one.
  claim @spares.size == @is_lent.count(is_lent => not is_lent) and @idle_users() >= 0
  claim every spare in @spares { @is_lent.get(spare) == false }
  claim every j in 0..@spares.size, i in 0..j { @spares[i] != @spares[j] }

  // The headers list the spares, and keep the others' bytes within them.
  claim (@spares.last() else @free) == @free
  claim every i in 1..@spares.size {
    @spares[i - 1] == (@spares[i] + 1 + header_at(@bytes, @capacity, @spares[i]).0) % max_buffers
  }
  claim every buffer, is_lent in @is_lent {
    (front, more) = header_at(@bytes, @capacity, buffer)
    if is_lent { front < @capacity and more < @capacity }
  }
  claim every pub method { @capacity == old @capacity and @max_users == old @max_users }

pub spec fn Shelf.idle_users(self) -> Int { @users - (@buffer_count - @spares.size) }

pub spec fn Shelf.has_lent(self, buffer: PipeBuffer) -> Bool { @is_lent.get(buffer) == true }

pub spec fn Shelf.has_the_loans_of(self, other: Shelf) -> Bool {
  @capacity == other.capacity
    and every buffer: PipeBuffer { @has_lent(buffer) == other.has_lent(buffer) }
}

spec fn header_at(bytes: [u8], capacity: Int, buffer: Int) -> (u32, u32) {
  opaque

  start = buffer * (header_size + capacity)
  if 0 <= start <= bytes.size - header_size {
    (bytes.load_le32(start), bytes.load_le32(start + 4))
  } else {
    (0, 0)
  }
}

// Writing to one buffer's space leaves the other headers alone.
proof fn spaces_are_apart(bytes: [u8], before: [u8], capacity: Int, buffer: Int) {
  spec start = buffer * (header_size + capacity)

  require capacity >= 0 and buffer >= 0 and bytes.size == before.size
  require every i in 0..bytes.size {
    start <= i < start + header_size + capacity or bytes[i] == before[i]
  }

  claim every other in 0..max_buffers {
    other == buffer or header_at(bytes, capacity, other) == header_at(before, capacity, other)
  }
}

// How many buffers it takes to fill this many bytes.
pub fn buffers_in(size: Size, capacity: Count) -> Size {
  claim result <= max_buffers and if size > 0 { result >= 1 }

  min(size.ceil_div(header_size + capacity), max_buffers)
}

pub fn Shelf.new(capacity: Count, max_users: Size) -> Shelf {
  require capacity >= 1 and 1 <= max_users <= max_buffers

  claim result.users == 0 and result.idle_users() == 0
  claim result.capacity == capacity and result.max_users == max_users

  Shelf { capacity, max_users }
}

pub fn Shelf.has_room(self) -> Bool { @users < @max_users }

// Sets a buffer aside for one more user. The shelf takes its memory now, if it has none.
pub fn Shelf.join(edit self) {
  require @has_room()

  claim @idle_users() == (old self).idle_users() + 1
  claim every buffer: PipeBuffer { @has_lent(buffer) == (old self).has_lent(buffer) }

  if @buffer_count > 0 {
    @users += 1
    return
  }

  count = @max_users
  self = Shelf {
    capacity: @capacity,
    max_users: count,
    buffer_count: count,
    bytes: List.filled(count * (header_size + @capacity), u8(0)),
    users: 1,
    is_lent: proof_only(List.filled(count, false)),
    spares: proof_only(range_list(0, count).map(i => PipeBuffer.wrap(count - 1 - i))),
  }
}

pub fn Shelf.leave(edit self) {
  proved require @idle_users() > 0

  claim @idle_users() == (old self).idle_users() - 1 and @has_room()
  claim every buffer: PipeBuffer { @has_lent(buffer) == (old self).has_lent(buffer) }

  @users -= 1
}

pub fn Shelf.free_memory(edit self) {
  proved require @users == 0

  claim @idle_users() == (old self).idle_users() and @has_the_loans_of(old self)

  (@bytes, @buffer_count) = ([], 0)
  (@is_lent, @spares) = (proof_only([]), proof_only([]))
}

// A buffer's header and bytes.
inline fn Shelf.space(self, buffer: PipeBuffer) -> edit [u8] {
  require buffer < @buffer_count

  start = Int(buffer) * (header_size + @capacity)
  @bytes[start..start + header_size + @capacity]
}

inline fn front_of(space: [u8]) -> Int { space.load_le32(0) }

inline fn size_of(space: [u8]) -> Count { Int(space.load_le32(4)) + 1 }

inline fn set_header(edit space: [u8], front: Int, size: Int) {
  space.store_le32(0, u32(front))
  space.store_le32(4, u32(size - 1))
}

// Lends a buffer that holds these bytes.
pub inline fn Shelf.lend(edit self, bytes: [u8]) -> PipeBuffer {
  require 1 <= bytes.size <= @capacity
  proved require @idle_users() > 0

  claim (old @is_lent).get(result) == false
    and @is_lent == (old @is_lent).with_item_at(result, true)
  claim @idle_users() == (old self).idle_users() - 1

  buffer = @free
  edit space = @space(buffer)
  skip = PipeBuffer.wrap(front_of(space))
  set_header(edit space, 0, bytes.size)
  copy_bytes(edit space[header_size..header_size + bytes.size], bytes)
  @free = buffer +% 1 +% skip
  (@is_lent, @spares) =
    (proof_only(@is_lent.with_item_at(buffer, true)), proof_only(@spares[..@spares.size - 1]))
  proof spaces_are_apart(@bytes, old @bytes, @capacity, buffer)
  buffer
}

// Adds bytes until the buffer holds its limit, and returns how many, or none if it already did.
pub inline fn Shelf.push(edit self, buffer: PipeBuffer, bytes: [u8], limit: Int) -> Size? {
  proved require @has_lent(buffer) and limit <= @capacity

  claim if result is some(count) { min(bytes.size, 1) <= count <= bytes.size }
  claim @idle_users() == (old self).idle_users() and @is_lent == old @is_lent

  capacity = @capacity
  edit space = @space(buffer)
  (front, size) = (front_of(space), size_of(space))
  if size >= limit { return none }

  count = min(bytes.size, limit - size)
  set_header(edit space, front, size + count)
  back = front + size
  if back + count <= capacity {
    copy_bytes(edit space[header_size + back..header_size + back + count], bytes[..count])
  } else {
    write_around(edit space[header_size..], back, bytes[..count])
  }

  proof spaces_are_apart(@bytes, old @bytes, @capacity, buffer)
  prove header_at(@bytes, @capacity, buffer) == (front, size + count - 1)
  count
}

pub data Popped { count: Size, was_all: Bool }

// Takes as many of the oldest bytes as fit. If that's all of them, the shelf takes the buffer back.
pub inline fn Shelf.pop_into(edit self, buffer: PipeBuffer, edit bytes: [u8]) -> Popped {
  proved require @has_lent(buffer)

  claim min(bytes.size, 1) <= result.count <= bytes.size
  claim @is_lent == (old @is_lent).with_item_at(buffer, not result.was_all)
  claim @idle_users() == (old self).idle_users() + Int(result.was_all)

  (capacity, skip) = (@capacity, @free -% buffer -% 1)
  edit space = @space(buffer)
  (front, size) = (front_of(space), size_of(space))
  count = min(bytes.size, size)
  end = front + count
  if end <= capacity {
    copy_bytes(edit bytes[..count], space[header_size + front..header_size + end])
  } else {
    read_around(space[header_size..], front, edit bytes[..count])
  }

  if count < size {
    set_header(edit space, wrapped(end, capacity), size - count)
  } else {
    space.store_le32(0, skip)
    @free = buffer
    (@is_lent, @spares) =
      (proof_only(@is_lent.with_item_at(buffer, false)), proof_only(@spares + [buffer]))
    prove header_at(@bytes, @capacity, buffer).0 == skip
  }

  proof spaces_are_apart(@bytes, old @bytes, @capacity, buffer)
  Popped { count, was_all: count == size }
}

fn write_around(edit circle: [u8], back: Size, bytes: [u8]) {
  require back < 2 * circle.size and bytes.size <= circle.size

  at = wrapped(back, circle.size)
  head = min(bytes.size, circle.size - at)
  circle[at..at + head].copy_from(bytes[..head])
  circle[..bytes.size - head].copy_from(bytes[head..])
}

fn read_around(circle: [u8], front: Size, edit bytes: [u8]) {
  require front <= circle.size and circle.size - front <= bytes.size <= circle.size

  head = circle.size - front
  bytes[..head].copy_from(circle[front..])
  bytes[head..].copy_from(circle[..bytes.size - head])
}

fn wrapped(at: Size, capacity: Size) -> Size {
  if at < capacity { at } else { at - capacity }
}

// A short message takes two moves of a fixed size, which may overlap, in place of a call.
inline fn copy_bytes(edit to: [u8], from: [u8]) {
  require to.size == from.size

  size = from.size
  if 16 <= size <= 32 {
    to[..16].copy_from(from[..16])
    to[size - 16..].copy_from(from[size - 16..])
  } else if 4 <= size <= 8 {
    to[..4].copy_from(from[..4])
    to[size - 4..].copy_from(from[size - 4..])
  } else {
    to.copy_from(from)
  }
}
