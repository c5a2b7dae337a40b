// How far a message read has got. A message is a two-byte little-endian length, and then that many
// bytes. The length is kept here, since the task or another read may overwrite the buffer's copy.

pub const length_size = 2
pub const longest_message = length_size + 65_535

pub type Message {
  pub readonly received: u32 = 0,
  length: u16 = 0,  // As much of it as has come.
  pub readonly bytes: ProofOnly<List<u8>> = proof_only([]),
}
  claim @received == @bytes.size and @length == length_in(@bytes)

  // No byte of the next message is ever taken.
  claim @bytes.size <= 2 + length_in(@bytes)

// These two give the format in numbers of their own, so that a slip in a constant is caught.
pub spec fn length_in(bytes: [u8]) -> Int {
  Int(bytes.get(0) else 0) + 256 * Int(bytes.get(1) else 0)
}

pub spec fn is_one_message(bytes: [u8]) -> Bool { bytes.size == 2 + length_in(bytes) }

pub fn Message.new() -> Message {
  claim result.bytes.is_empty()

  Message {}
}

// How many bytes the read may have in all, from what it knows so far.
pub fn Message.end(self) -> u32 {
  claim @received <= result <= longest_message and (result == @received) == is_one_message(@bytes)

  if @received < length_size { length_size } else { length_size + u32(@length) }
}

pub fn Message.add(edit self, bytes: [u8]) {
  proved require @received + bytes.size <= @end()

  claim @bytes == old @bytes + bytes

  if @received == 0 and bytes.size > 0 { @length = bytes[0] }
  if @received < length_size and @received + bytes.size == length_size {
    @length += 256 * u16(bytes[bytes.size - 1])
  }

  @received += u32(bytes.size)
  @bytes = proof_only(@bytes + bytes)
}
