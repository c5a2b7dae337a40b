// Batched asynchronous system calls for a simulated task. The task hands the kernel a batch of
// packed requests in one crossing. The kernel finishes what it can, parks the rest in a fixed pool,
// and posts a completion for each, which the task collects without crossing again.

pub module

part lookahead, scheduler

import ./engine/calls { Call, Kind, call_of, is_barrier, kind_of, links_next, no_expiry, tag_of }
import ./engine/completions { CompletionQueue }
import ./engine/deadlines { Deadlines }
import ./engine/lines { Line, Lines }
import ./engine/pool { Follower, Pool, Segment, Slot, inherited, max_followers }
import ./engine/tags { Place, Tags, family_of, no_family, spilled }
import ./engine/wire { request_size }

pub type Delay = wire.Delay
pub type Io = wire.Io
pub type Op = wire.Op
pub type Request = wire.Request
pub type Batch = wire.Batch
pub type Status = completions.Status
pub type Completion = completions.Completion

// What came of asking a device to read or write.
pub type Transfer =
  | moved(Size)  // At least one byte, and no more than the buffer has.
  | would_block
  | closed
  | bad_descriptor
  | io_error

// Whatever is behind the descriptors. pipes.stet has a ready-made one. No call may wait, and a ring
// never passes an empty buffer.
pub trait Devices {
  read(edit self, descriptor: u32, edit buffer: [u8]) -> Transfer
  write(edit self, descriptor: u32, buffer: [u8]) -> Transfer

  // After a read or a write has returned :would_block, this has to return its descriptor as soon
  // as the answer might be different. A false alarm is harmless, but each event is reported only
  // once, so that the calls come to an end with none. Until then the ring makes no other read (or
  // write) of that descriptor for a parked request, so whether one blocks mustn't depend on its
  // size.
  next_ready(edit self) -> u32?

  // Optional: a guess at what `next_ready` will return after this many other descriptors. A large
  // ring uses it to load their requests into the cache early, so a wrong guess only costs time.
  upcoming_ready(self, _ahead: Size) -> u32? { none }

  // Optional: a large ring calls this shortly before it may use a descriptor, valid or not.
  prefetch_descriptor(self, _descriptor: u32) {}
}

// Slots and addresses are 32 bits wide.
pub type Capacity = Int where 1 <= it <= 1 << 32
pub type MemorySize = Int where 0 <= it <= 1 << 32

pub data Limits {
  pool: Capacity,         // The most requests that can be pending at once.
  completions: Capacity,  // The most that can be pending, or completed and not yet collected.
  memory: MemorySize,     // The bytes of task memory, which holds every buffer.
}

// Why a batch was refused. None of it has run, and none of it will get a completion.
pub type Refusal =
  | malformed(Size)  // The request at this position is cut short, invalid, or linked to nothing.
  | pool_full
  | completions_full

Refusal is Shown {
  fn text(self) -> Text {
    match self {
      :malformed(position) => "request {position} of the batch is malformed"
      :pool_full => "the batch doesn't fit in what's left of Limits.pool"
      :completions_full => "the batch doesn't fit in what's left of Limits.completions"
    }
  }
}

pub data Counters {
  crossings: Size = 0,  // Every entry into the kernel, even one that was refused.
  refused_batches: Size = 0,
  accepted: Size = 0,
  parked: Size = 0,  // Accepted requests that were still pending when their batch had been run.
  completed: Size = 0,
}

// Compares with making one system call for each request. It's negative if batching has cost more.
pub fn Counters.crossings_saved(self) -> Int { @accepted - @crossings }

// One task's connection to the kernel.
pub type Ring<D: Devices + Owned> {
  pub readonly devices: D,
  pub readonly counters: Counters = Counters {},
  task_memory: List<u8>,
  completions: CompletionQueue,
  pool: Pool,
  blocked: Lines,
  by_tag: Tags,  // Everything in the pool.
  deadlines: Deadlines,

  // Segments are numbered in the order that they enter the pool.
  next_sequence: Int = 0,

  // The first sequence number of the batch that's being submitted, or else of the next one.
  batch_start: Int = 0,

  // How many of that batch's requests are in the pool.
  parked_in_batch: Int = 0,
}

// Sets aside all the memory that the ring will ever use.
pub fn Ring.new(take devices: D, limits: Limits) -> Ring<D> {
  Ring {
    devices,
    task_memory: List.filled(limits.memory, u8(0)),
    completions: CompletionQueue.new(limits.completions),
    pool: Pool.new(limits.pool),
    blocked: Lines.new(limits.pool),
    by_tag: Tags.new(limits.pool),
    deadlines: Deadlines.new(limits.pool),
  }
}

// The task's memory. Leave a buffer alone from when it's submitted until its completion.
pub fn Ring.memory(self) -> edit [u8] { @task_memory[..] }

// The simulated time since the ring was made.
pub fn Ring.now(self) -> Duration { @deadlines.now * 1us }

// The number of requests that have been accepted and haven't completed.
pub fn Ring.pending(self) -> Size { @completions.reserved() }

// The number of requests in the largest batch that would be accepted now.
pub fn Ring.room(self) -> Size { min(@pool_room(), @completions.room()) }

// Each pending request counts as a slot, though several may share one.
fn Ring.pool_room(self) -> Size { @pool.segments.size - @pending() }

// Crosses into the kernel with a batch, such as a Batch's `packed`, which is accepted or refused as
// a whole. Any request might have to wait, so there has to be room for all of them in the pool.
pub fn Ring.submit(edit self, packed: [u8]) fails Refusal {
  @counters.crossings += 1
  @admit(packed) catch refusal {
    @counters.refused_batches += 1
    fail refusal
  }

  @run_batch(packed)
}

// Checks a batch, and reserves a place for each of its completions.
fn Ring.admit(edit self, packed: [u8]) fails Refusal {
  claim succeeds
    == (wire.is_well_formed(packed) and packed.size / request_size <= (old self).room())
  claim if fails :malformed(position) { wire.is_first_malformed(packed, position) }
  claim @completions.reserved()
    == (old self).completions.reserved() + if succeeds { packed.size / request_size } else { 0 }

  if wire.first_malformed(packed) is some(position) { fail :malformed(position) }

  count = packed.size / request_size
  if count > @pool_room() { fail :pool_full }
  if not @completions.reserve(count) { fail :completions_full }
}

// Sleeps until `count` completions are ready to collect, or the clock reaches `until`, and returns
// whether they're ready. It's a crossing unless they already were. The outside world does nothing
// meanwhile, so make `until` the time of its next event.
pub fn Ring.wait(edit self, count: Size, until: Duration) -> Bool {
  if @completions.posted() >= count { return true }

  @counters.crossings += 1
  @sleep(count, until)
}

// Does a `submit` and then a `wait`, in one crossing. If the batch is refused, it doesn't wait.
pub fn Ring.submit_and_wait(edit self, packed: [u8], count: Size, until: Duration) -> Bool
    fails Refusal {
  @submit(packed)
  @sleep(count, until)
}

fn Ring.sleep(edit self, count: Size, until: Duration) -> Bool {
  while @completions.posted() < count {
    if until < @now() or not @advance(until) { return false }
    @settle()
  }

  true
}

// Crosses into the kernel to cancel the oldest pending request with this tag, and returns whether
// there was one. Unlike a cancel in a batch, it needs no room and has no completion of its own, so
// it can clear a ring that's full of requests that will never finish.
pub fn Ring.cancel(edit self, tag: u64) -> Bool {
  @counters.crossings += 1
  was_found = @cancel_oldest(tag, @next_sequence)
  @settle()
  was_found
}

// Takes the oldest completion. The queue is shared with the task, so this isn't a crossing.
pub fn Ring.next_completion(edit self) -> Completion? { @completions.pop() }

// Lets the outside world act on the devices, and then resumes the requests that this unblocked.
pub fn Ring.interrupt<D: Devices + Owned, T: Owned>(edit self, event: fn(edit D) -> T) -> T {
  answer = event(edit @devices)
  @settle()
  answer
}

// Lets time pass while the task does something else. The clock stops at each deadline on the way,
// so one long step has the same effect as many short ones.
pub fn Ring.advance_to(edit self, time: Duration) {
  require time >= @now()

  while @advance(time) { @settle() }
}

fn Ring.advance(edit self, limit: Duration) -> Bool {
  @deadlines.advance(edit @pool.segments, limit.micros())
}
