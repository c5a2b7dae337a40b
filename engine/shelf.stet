// Circular buffers of one capacity, for pipes to borrow while they hold bytes. There's one for each
// pipe that uses the shelf, but most pipes are empty most of the time, and the buffer that was
// returned last is lent first. So a few stay in the cache, and the rest are never touched.

// A buffer's position on its shelf.
pub type Buffer = u16

const max_buffers = 1 << 16

// A number of bytes in one buffer.
pub type Count = Int where 0 <= it <= 1 << 32

// Each buffer comes after a header of two 32-bit numbers. While it's lent, they're the position of
// its oldest byte, and how many more it holds. Otherwise the first is how many buffers to skip to
// reach the next one to lend, so a new shelf of zeros lends them in order.
const header_size = 8

pub type Shelf {
  pub readonly capacity: Count,
  pub readonly buffer_count: Size,
  bytes: List<u8>,
  free: Buffer = 0,  // The next buffer to lend.
  users: Size = 0,
}

// How many buffers it takes to fill this many bytes.
pub fn buffers_in(size: Size, capacity: Count) -> Size {
  min(size.ceil_div(header_size + capacity), max_buffers)
}

pub fn Shelf.new(capacity: Count, buffer_count: Size) -> Shelf {
  require buffer_count <= max_buffers

  Shelf {
    capacity,
    buffer_count,
    bytes: List.filled(buffer_count * (header_size + capacity), u8(0)),
  }
}

// Sets a buffer aside for one more user, and returns false if there's none left.
pub fn Shelf.join(edit self) -> Bool {
  if @users == @buffer_count { return false }
  @users += 1
  true
}

// The last user to leave frees the shelf's memory.
pub fn Shelf.leave(edit self) {
  @users -= 1
  if @users == 0 { (@bytes, @buffer_count) = ([], 0) }
}

// A buffer's header and bytes.
inline fn Shelf.space(self, buffer: Buffer) -> edit [u8] {
  start = Int(buffer) * (header_size + @capacity)
  @bytes[start..start + header_size + @capacity]
}

inline fn front_of(space: [u8]) -> Int { space.load_le32(0) }

inline fn size_of(space: [u8]) -> Count { Int(space.load_le32(4)) + 1 }

inline fn set_header(edit space: [u8], front: Int, size: Int) {
  space.store_le32(0, u32(front))
  space.store_le32(4, u32(size - 1))
}

// Lends a buffer that holds these bytes.
pub inline fn Shelf.lend(edit self, bytes: [u8]) -> Buffer {
  require 1 <= bytes.size <= @capacity

  buffer = @free
  edit space = @space(buffer)
  skip = Buffer.wrap(front_of(space))
  set_header(edit space, 0, bytes.size)
  copy_bytes(edit space[header_size..header_size + bytes.size], bytes)
  @free = buffer +% 1 +% skip
  buffer
}

// Adds as many of the bytes as fit, and returns how many that is, or none if the buffer is full.
pub inline fn Shelf.push(edit self, buffer: Buffer, bytes: [u8]) -> Size? {
  capacity = @capacity
  edit space = @space(buffer)
  (front, held) = (front_of(space), size_of(space))
  if held >= capacity { return none }

  count = min(bytes.size, capacity - held)
  set_header(edit space, front, held + count)
  back = front + held
  if back + count <= capacity {
    copy_bytes(edit space[header_size + back..header_size + back + count], bytes[..count])
  } else {
    write_around(edit space[header_size..], back, bytes[..count])
  }

  count
}

pub data Popped { count: Size, was_all: Bool }

// Takes as many of the oldest bytes as fit. If that's all of them, the shelf takes the buffer back.
pub inline fn Shelf.pop_into(edit self, buffer: Buffer, edit bytes: [u8]) -> Popped {
  (capacity, skip) = (@capacity, @free -% buffer -% 1)
  edit space = @space(buffer)
  (front, held) = (front_of(space), size_of(space))
  count = min(bytes.size, held)
  end = front + count
  if end <= capacity {
    copy_bytes(edit bytes[..count], space[header_size + front..header_size + end])
  } else {
    read_around(space[header_size..], front, edit bytes[..count])
  }

  if count < held {
    set_header(edit space, wrapped(end, capacity), held - count)
  } else {
    space.store_le32(0, skip)
    @free = buffer
  }

  Popped { count, was_all: count == held }
}

fn write_around(edit circle: [u8], back: Size, bytes: [u8]) {
  at = wrapped(back, circle.size)
  head = min(bytes.size, circle.size - at)
  circle[at..at + head].copy_from(bytes[..head])
  circle[..bytes.size - head].copy_from(bytes[head..])
}

fn read_around(circle: [u8], front: Size, edit bytes: [u8]) {
  head = circle.size - front
  bytes[..head].copy_from(circle[front..])
  bytes[head..].copy_from(circle[..bytes.size - head])
}

fn wrapped(at: Size, capacity: Size) -> Size {
  if at < capacity { at } else { at - capacity }
}

// A short message takes two moves of a fixed size, which may overlap, in place of a call.
inline fn copy_bytes(edit to: [u8], from: [u8]) {
  require to.size == from.size

  size = from.size
  if 16 <= size <= 32 {
    to[..16].copy_from(from[..16])
    to[size - 16..].copy_from(from[size - 16..])
  } else if 4 <= size <= 8 {
    to[..4].copy_from(from[..4])
    to[size - 4..].copy_from(from[size - 4..])
  } else {
    to.copy_from(from)
  }
}
