// Circular buffers of one capacity, for pipes to borrow while they hold bytes. There's one for each
// pipe that uses the shelf, but most pipes are empty most of the time, and the buffer that was
// returned last is lent first. So a few stay in the cache, and the rest are never touched.

import hint

// A buffer's position on its shelf.
pub type Buffer = u16

pub const max_buffers = 1 << 16

// A number of bytes in one buffer.
pub type Count = Int where 0 <= it <= 1 << 32

// Which of a buffer's bytes are in use. In a buffer that isn't lent, front is how many buffers to
// skip to reach the next one to lend, so a new shelf of zeros lends them in order.
type Fill { front: Count = 0, size: Count = 0 }

pub type Shelf {
  pub readonly capacity: Count,
  bytes: List<u8>,
  fills: List<Fill>,
  free: Buffer = 0,  // The next buffer to lend.
  users: Size = 0,
}

pub fn Shelf.new(capacity: Count, buffer_count: Size) -> Shelf {
  require buffer_count <= max_buffers

  Shelf {
    capacity,
    bytes: List.filled(buffer_count * capacity, u8(0)),
    fills: List.filled(buffer_count, Fill {}),
  }
}

pub fn Shelf.buffer_count(self) -> Size { @fills.size }

// Sets a buffer aside for one more user, and returns false if there's none left.
pub fn Shelf.join(edit self) -> Bool {
  if @users == @fills.size { return false }
  @users += 1
  true
}

// The last user to leave frees the shelf's memory.
pub fn Shelf.leave(edit self) {
  hint.no_inline()
  @users -= 1
  if @users == 0 { (@bytes, @fills) = ([], []) }
}

// Lends a buffer that holds these bytes.
pub inline fn Shelf.lend(edit self, bytes: [u8]) -> Buffer {
  require bytes.size <= @capacity

  buffer = @free
  edit fill = @fills[buffer]
  @free = buffer +% 1 +% Buffer.wrap(fill.front)
  (fill.front, fill.size) = (0, bytes.size)
  start = Int(buffer) * @capacity
  copy_bytes(edit @bytes[start..start + bytes.size], bytes)
  buffer
}

pub inline fn Shelf.take_back(edit self, buffer: Buffer) {
  @fills[buffer].front = @free -% buffer -% 1
  @free = buffer
}

// How many bytes a buffer holds.
pub inline fn Shelf.size_of(self, buffer: Buffer) -> Count { @fills[buffer].size }

pub inline fn Shelf.push(edit self, buffer: Buffer, bytes: [u8]) {
  require bytes.size <= @capacity - @size_of(buffer)

  edit fill = @fills[buffer]
  back = fill.front + fill.size
  if back + bytes.size > @capacity { return @push_around(buffer, bytes) }

  fill.size += bytes.size
  start = Int(buffer) * @capacity + back
  copy_bytes(edit @bytes[start..start + bytes.size], bytes)
}

fn Shelf.push_around(edit self, buffer: Buffer, bytes: [u8]) {
  hint.no_inline()
  edit fill = @fills[buffer]
  edit space = @bytes.chunk(buffer, @capacity)
  back = wrapped(fill.front + fill.size, space.size)
  head = min(bytes.size, space.size - back)
  space[back..back + head].copy_from(bytes[..head])
  space[..bytes.size - head].copy_from(bytes[head..])
  fill.size += bytes.size
}

// Takes the oldest bytes.
pub inline fn Shelf.pop_into(edit self, buffer: Buffer, edit bytes: [u8]) {
  require bytes.size <= @size_of(buffer)

  edit fill = @fills[buffer]
  if fill.front + bytes.size > @capacity { return @pop_around(buffer, edit bytes) }

  start = Int(buffer) * @capacity + fill.front
  (fill.front, fill.size) = (fill.front + bytes.size, fill.size - bytes.size)
  copy_bytes(edit bytes, @bytes[start..start + bytes.size])
}

fn Shelf.pop_around(edit self, buffer: Buffer, edit bytes: [u8]) {
  hint.no_inline()
  edit fill = @fills[buffer]
  space = @bytes.chunk(buffer, @capacity)
  head = space.size - fill.front
  bytes[..head].copy_from(space[fill.front..])
  bytes[head..].copy_from(space[..bytes.size - head])
  (fill.front, fill.size) = (bytes.size - head, fill.size - bytes.size)
}

fn wrapped(at: Size, capacity: Size) -> Size {
  if at < capacity { at } else { at - capacity }
}

// A short message takes two moves of a fixed size, which may overlap, in place of a call.
inline fn copy_bytes(edit to: [u8], from: [u8]) {
  require to.size == from.size

  size = from.size
  if 16 <= size <= 32 {
    to[..16].copy_from(from[..16])
    to[size - 16..].copy_from(from[size - 16..])
  } else if 4 <= size <= 8 {
    to[..4].copy_from(from[..4])
    to[size - 4..].copy_from(from[size - 4..])
  } else {
    hint.cold_path()
    to.copy_from(from)
  }
}
