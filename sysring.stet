// Batched asynchronous system calls for a simulated task. The task hands the kernel a batch of
// packed requests in one crossing. The kernel finishes what it can, parks the rest in a fixed pool,
// and posts a completion for each, which the task collects without crossing again.

pub module

part rules

import ./engine/completions
import ./engine/ledger
import ./engine/wheel
import ./engine/wire { request_size }
import ./scheduler { Kernel }

pub type Delay = wire.Delay
pub type Io = wire.Io
pub type Op = wire.Op
pub type Request = wire.Request
pub type Batch = wire.Batch
pub type Status = completions.Status
pub type Completion = completions.Completion
pub type Posting = ledger.Posting  // Only claims use this.

// What came of asking a device to read or write.
pub type Transfer =
  | moved(Size)  // No more bytes than the buffer has, and at least one unless it's empty.
  | would_block
  | closed
  | bad_descriptor
  | io_error

// Whatever is behind the descriptors. pipes.stet has a ready-made one. No call may wait, and a ring
// never passes an empty buffer.
pub trait Devices {
  read(edit self, descriptor: u32, edit buffer: [u8]) -> Transfer
  write(edit self, descriptor: u32, buffer: [u8]) -> Transfer

  // After a read or a write has returned :would_block, this has to return its descriptor as soon
  // as the answer might be different. A false alarm is harmless, but each event is reported only
  // once, so that the calls come to an end with none. Until then the ring makes no other read (or
  // write) of that descriptor for a parked request, so whether one blocks mustn't depend on its
  // size.
  next_ready(edit self) -> u32?

  // Optional: a guess at what `next_ready` will return after this many other descriptors. A large
  // ring uses it to load their requests into the cache early, so a wrong guess only costs time.
  upcoming_ready(self, _ahead: Size) -> u32? { none }

  // Optional: a large ring calls this shortly before it may use a descriptor, valid or not.
  prefetch_descriptor(self, _descriptor: u32) {}
}

// Slots and addresses are 32 bits wide.
pub type Capacity = Int where 1 <= it <= 1 << 32
pub type MemorySize = Int where 0 <= it <= 1 << 32

pub type BufferCount = Int where 0 <= it <= 65_535

pub data Limits {
  pool: Capacity,         // The most requests that can be pending at once.
  completions: Capacity,  // The most that can be pending, or completed and not yet collected.
  memory: MemorySize,     // The bytes of task memory, which holds every buffer.

  // The buffers that shared reads take. Buffer k is at address k * shared_size.
  shared_buffers: BufferCount = 0,
  shared_size: MemorySize = 0,
}

// Why a batch was refused. None of it has run, and none of it will get a completion.
pub type Refusal =
  // The request at this position is cut short, invalid, linked to nothing, or a forward of no read.
  | malformed(Size)
  | pool_full
  | completions_full

Refusal is Shown {
  fn text(self) -> Text {
    match self {
      :malformed(position) => "request {position} of the batch is malformed"
      :pool_full => "the batch doesn't fit in what's left of Limits.pool"
      :completions_full => "the batch doesn't fit in what's left of Limits.completions"
    }
  }
}

pub data Counters {
  crossings: Size = 0,  // Every entry into the kernel, even one that was refused.
  refused_batches: Size = 0,
  accepted: Size = 0,
  parked: Size = 0,  // Accepted requests that were still pending when their batch had been run.
  completed: Size = 0,
}

// Compares with making one system call for each request. It's negative if batching has cost more.
pub fn Counters.crossings_saved(self) -> Int { @accepted - @crossings }

fn plus(total: Size, count: Size) -> Size {
  Size.of(total + count) else panic("a ring can count only 2^56 requests")
}

// The longest Duration.
const no_limit = wheel.end_of_time * 1us

// One task's connection to the kernel.
pub type Ring<D: Devices + Owned> {
  pub readonly devices: D,
  pub readonly counters: Counters = Counters {},
  kernel: Kernel,
  limits: ProofOnly<Limits>,
}
  claim @kernel.is_between_calls() and @kernel.is_up_to_date() and @kernel.has_limits(@limits)
  claim @counters.accepted == @kernel.ledger.requests.size
  claim @counters.completed == @kernel.ledger.history.size

  // A completion is never taken back, and stays in the queue until the task collects it.
  claim every method except [memory] {
    (old self).history().is_prefix_of(@history()) and @limits == old @limits
  }
  claim every method except [memory, next_completion] { @collected() == (old self).collected() }

  // The task holds a shared buffer from when it collects it until it gives it back.
  claim every method except [memory, next_completion, give_back, give_back_all] {
    @held() == (old self).held()
  }
  claim every method except [memory, submit, submit_and_wait] {
    @accepted() == (old self).accepted()
  }

// Sets aside all the memory that the ring will ever use. Panics unless the shared buffers fit in
// the task's.
pub fn Ring.new(take devices: D, limits: Limits) -> Ring<D> {
  claim result.accepted().is_empty() and result.limits == limits
  claim not result.held().has(true)

  if limits.shared_buffers * limits.shared_size > limits.memory {
    panic("the shared buffers don't fit in Limits.memory")
  }

  Ring { devices, kernel: Kernel.new(limits), limits: proof_only(limits) }
}

// The task's memory. Leave a buffer alone from when it's submitted until its completion.
pub fn Ring.memory(self) -> edit [u8] { @kernel.memory() }

// The simulated time since the ring was made.
pub fn Ring.now(self) -> Duration { @kernel.now() * 1us }

// The number of requests that have been accepted and haven't completed.
pub fn Ring.pending(self) -> Size { @kernel.pending() }

// The number of requests in the largest batch that would be accepted now.
pub fn Ring.room(self) -> Size { @kernel.room() }

// Crosses into the kernel with a batch, such as a Batch's `packed`, which is accepted or refused as
// a whole. Any request might have to wait, so there has to be room for all of them in the pool.
pub fn Ring.submit(edit self, packed: [u8]) fails Refusal {
  claim succeeds
    == (wire.is_well_formed(packed) and packed.size / request_size <= (old self).room())
  claim @accepted() == (old self).accepted() + if succeeds { wire.requests_in(packed) } else { [] }
  claim if fails :malformed(position) { wire.is_first_malformed(packed, position) }
  claim if fails :pool_full | :completions_full { wire.is_well_formed(packed) }

  // A refused batch does nothing.
  claim if fails {
    identical(@kernel, old @kernel) and identical(@devices, old @devices)
  }

  @counters.crossings += 1
  @kernel.admit(packed) catch refusal {
    @counters.refused_batches += 1
    fail refusal
  }

  @counters.accepted = plus(@counters.accepted, packed.size / request_size)
  @kernel.run_batch(edit @devices, packed)
  settle(edit @kernel, edit @devices, edit @counters)
  @counters.parked = plus(@counters.parked, @kernel.end_batch())
}

// Sleeps until `count` completions are ready to collect, or the clock reaches `until`, and returns
// whether they're ready. It's a crossing unless they already were. The outside world does nothing
// meanwhile, so make `until` the time of its next event.
//
// The longest Duration, 2^60 microseconds, means no limit. Such a wait returns false once no timer
// or timeout is left that can fire, and moves the clock only to those that do.
pub fn Ring.wait(edit self, count: Size, until: Duration) -> Bool {
  claim @has_waited(result, count, (old self).now(), until)

  if @kernel.posted() >= count { return true }

  @counters.crossings += 1
  @sleep(count, until)
}

// Does a `submit` and then a `wait`, in one crossing. If the batch is refused, it doesn't wait.
pub fn Ring.submit_and_wait(edit self, packed: [u8], count: Size, until: Duration) -> Bool
    fails Refusal {
  claim succeeds
    == (wire.is_well_formed(packed) and packed.size / request_size <= (old self).room())
  claim @accepted() == (old self).accepted() + if succeeds { wire.requests_in(packed) } else { [] }
  claim if fails :malformed(position) { wire.is_first_malformed(packed, position) }
  claim if fails :pool_full | :completions_full { wire.is_well_formed(packed) }
  claim if succeeds {
    @has_waited(result, count, (old self).now(), until)
  } else {
    identical(@kernel, old @kernel) and identical(@devices, old @devices)
  }

  @submit(packed)
  @sleep(count, until)
}

fn Ring.sleep(edit self, count: Size, until: Duration) -> Bool {
  claim @has_waited(result, count, (old self).now(), until)

  while @kernel.posted() < count {
    invariant @only_posted_since(old self)
    invariant (old self).now() <= @now() <= max(until, (old self).now())
    invariant @is_at_start_or_deadline((old self).now())

    if until == no_limit and not @kernel.can_any_fire() { return false }
    if until < @now() or not @advance(until) { return false }
  }

  true
}

// Crosses into the kernel to cancel the oldest pending request with this tag, and returns whether
// there was one. Unlike a cancel in a batch, it needs no room and has no completion of its own, so
// it can clear a ring that's full of requests that will never finish.
pub fn Ring.cancel(edit self, tag: u64) -> Bool {
  @counters.crossings += 1
  was_found = @kernel.cancel(tag)
  settle(edit @kernel, edit @devices, edit @counters)
  was_found
}

// Takes the oldest completion. The queue is shared with the task, so this isn't a crossing.
pub fn Ring.next_completion(edit self) -> Completion? {
  claim result == @history().get((old self).collected())?.completion
  claim @collected() == (old self).collected() + Int(result is not none)

  // No buffer is lent twice: the task doesn't already hold the one that it's given.
  claim @kernel.takes_its_buffer(old @kernel, result)

  @kernel.next_completion()
}

// Gives back the shared buffer of a completion that has been collected. Returns false, and does
// nothing, if the task doesn't hold it. It's a crossing only if that frees the buffer while a read
// is waiting for one, and then that read goes on.
pub fn Ring.give_back(edit self, number: Int) -> Bool {
  claim result == ((old self).held().get(number) == true)
  claim if result {
    @held() == (old self).held().with_item_at(number, false)
  } else {
    identical(self, old self)
  }

  if not @kernel.give_back(number) { return false }

  @offer_freed_buffers()
  true
}

// Gives back every shared buffer that the task holds, from the highest number down, and returns how
// many. That leaves out those whose completions haven't been collected. It's one crossing if that
// frees a buffer while a read is waiting for one, and then the waiting reads are offered them.
pub fn Ring.give_back_all(edit self) -> Size {
  claim result == (old self).held().count(is_held => is_held) and not @held().has(true)
  claim @counters.crossings <= old @counters.crossings + 1
  claim if result == 0 {
    @counters == old @counters and @history() == (old self).history()
  }

  count = @kernel.give_back_all()
  if count > 0 { @offer_freed_buffers() }
  count
}

inline fn Ring.offer_freed_buffers(edit self) {
  if @kernel.next_offer() is not none {
    @counters.crossings += 1
    settle(edit @kernel, edit @devices, edit @counters)
  }
}

// Lets the outside world act on the devices, and then resumes the requests that this unblocked.
pub fn Ring.interrupt<D: Devices + Owned, T: Owned>(edit self, event: fn(edit D) -> T) -> T {
  answer = event(edit @devices)
  settle(edit @kernel, edit @devices, edit @counters)
  answer
}

// Lets time pass while the task does something else. The clock stops at each deadline on the way,
// so one long step has the same effect as many short ones.
pub fn Ring.advance_to(edit self, time: Duration) {
  require time >= @now()

  claim @now() == time

  while @advance(time) {}
}

// Moves the clock to the next deadline, does what's due and returns true, or else to the limit.
inline fn Ring.advance(edit self, limit: Duration) -> Bool {
  proved require limit >= @now()

  claim if result { (old self).now() < @now() <= limit } else { @now() == limit }

  if not @kernel.advance(limit.micros()) { return false }

  settle(edit @kernel, edit @devices, edit @counters)
  true
}

// Does all that an event has made possible, and counts what has completed. It takes a ring's parts,
// because the ring's claims don't hold until it's done.
inline fn settle<D: Devices>(edit kernel: Kernel, edit devices: D, edit counters: Counters) {
  proved require kernel.is_between_calls() and counters.accepted == kernel.ledger.requests.size

  claim kernel.is_between_calls() and kernel.is_up_to_date() and kernel.follows(old kernel)
  claim counters == Counters { ..old counters, completed: counters.completed }
  claim counters.completed == kernel.ledger.history.size

  kernel.settle(edit devices)
  counters.completed = counters.accepted - kernel.pending()
}
