// Circular buffers of one capacity, for pipes to borrow while they hold bytes. There's one for each
// pipe that uses the shelf, but most pipes are empty most of the time, and the buffer that was
// returned last is lent first. So a few stay in the cache, and the rest are never touched.

// A buffer's position on its shelf.
pub type Buffer = u16

pub const max_buffers = 1 << 16

// Which of a buffer's bytes are in use. In a returned buffer, front is the next one to lend.
type Fill { front: Size = 0, size: Size = 0 }

pub type Shelf {
  pub readonly capacity: Size,
  bytes: List<u8>,
  fills: List<Fill>,
  free: Size = 0,       // The next buffer to lend.
  ever_lent: Size = 0,  // The buffers from here on have never been lent.
  users: Size = 0,
}

pub fn Shelf.new(capacity: Size, buffer_count: Size) -> Shelf {
  require buffer_count <= max_buffers

  Shelf {
    capacity,
    bytes: List.filled(buffer_count * capacity, u8(0)),
    fills: List.filled(buffer_count, Fill {}),
  }
}

pub fn Shelf.buffer_count(self) -> Size { @fills.size }

// Sets a buffer aside for one more user, and returns false if there's none left.
pub fn Shelf.join(edit self) -> Bool {
  if @users == @fills.size { return false }
  @users += 1
  true
}

// The last user to leave frees the shelf's memory.
pub fn Shelf.leave(edit self) {
  @users -= 1
  if @users == 0 { (@bytes, @fills) = ([], []) }
}

// Lends a buffer that holds these bytes.
pub inline fn Shelf.lend(edit self, bytes: [u8]) -> Buffer {
  require bytes.size <= @capacity

  buffer = Buffer(@free)
  if buffer == @ever_lent {
    @ever_lent += 1
    @free = @ever_lent
  } else {
    @free = @fills[buffer].front
  }

  @fills[buffer] = Fill { size: bytes.size }
  start = Int(buffer) * @capacity
  copy_bytes(edit @bytes[start..start + bytes.size], bytes)
  buffer
}

pub inline fn Shelf.take_back(edit self, buffer: Buffer) {
  @fills[buffer].front = @free
  @free = buffer
}

// How many bytes a buffer holds.
pub inline fn Shelf.size_of(self, buffer: Buffer) -> Size { @fills[buffer].size }

// Adds bytes that fit.
pub inline fn Shelf.push(edit self, buffer: Buffer, bytes: [u8]) {
  edit fill = @fills[buffer]
  edit space = @bytes.chunk(buffer, @capacity)
  back = wrapped(fill.front + fill.size, space.size)
  fill.size += bytes.size
  if bytes.size <= space.size - back {
    copy_bytes(edit space[back..back + bytes.size], bytes)
  } else {
    head = space.size - back
    space[back..].copy_from(bytes[..head])
    space[..bytes.size - head].copy_from(bytes[head..])
  }
}

// Takes the oldest bytes, of which there have to be enough.
pub inline fn Shelf.pop_into(edit self, buffer: Buffer, edit bytes: [u8]) {
  edit fill = @fills[buffer]
  space = @bytes.chunk(buffer, @capacity)
  if bytes.size <= space.size - fill.front {
    copy_bytes(edit bytes, space[fill.front..fill.front + bytes.size])
  } else {
    head = space.size - fill.front
    bytes[..head].copy_from(space[fill.front..])
    bytes[head..].copy_from(space[..bytes.size - head])
  }

  fill.front = wrapped(fill.front + bytes.size, space.size)
  fill.size -= bytes.size
}

fn wrapped(at: Size, capacity: Size) -> Size {
  if at < capacity { at } else { at - capacity }
}

// A short message takes two moves of a fixed size, which may overlap, in place of a call.
inline fn copy_bytes(edit to: [u8], from: [u8]) {
  require to.size == from.size

  size = from.size
  if 16 <= size <= 32 {
    to[..16].copy_from(from[..16])
    to[size - 16..].copy_from(from[size - 16..])
  } else if 4 <= size <= 8 {
    to[..4].copy_from(from[..4])
    to[size - 4..].copy_from(from[size - 4..])
  } else {
    to.copy_from(from)
  }
}
