// Batched asynchronous system calls for a simulated task.

pub module

import ./engine/completions
import ./engine/wire

pub type Io = wire.Io
pub type Op = wire.Op
pub type Request = wire.Request
pub type Batch = wire.Batch
pub type Status = completions.Status
pub type Completion = completions.Completion

// What came of asking a device to read or write.
pub type Transfer =
  | moved(Size)  // At least one byte, and no more than the buffer has.
  | would_block
  | closed
  | bad_descriptor
  | io_error

// Whatever is behind the descriptors. pipes.stet has a ready-made one. No call may wait, and a ring
// never passes an empty buffer.
pub trait Devices {
  read(edit self, descriptor: u32, edit buffer: [u8]) -> Transfer
  write(edit self, descriptor: u32, buffer: [u8]) -> Transfer

  // After a read or a write has returned :would_block, this has to return its descriptor as soon
  // as the answer might be different. A false alarm is harmless, but each event is reported only
  // once, so that the calls come to an end with none.
  next_ready(edit self) -> u32?
}
