// The clock, and the times at which parked requests are due, in a hierarchical timing wheel. Most
// timeouts never fire, so adding and removing one take constant time. wheel.stet says which bucket
// a time belongs in.
//
// A bucket is a list of chunks, which hold slots in the order that they were added. Removing a
// deadline only clears its bit, and touches no other request. The holes go when their bucket is
// reached, or when chunks run short and every bucket is packed again.

import ./pool { Segment, Slot }
import ./wheel { Micros, bucket_count, buckets_per_level, levels }

const chunk_size = 16

// How many segments a cascade asks the cache for before it reads them.
const gather_size = 64

pub type Chunk = u32

// Room is what's left in the last chunk, and is 0 in an empty bucket.
type Bucket { first: Chunk = 0, last: Chunk = 0, room: u8 = 0 }

pub type Deadlines {
  pub readonly now: Micros = 0,
  buckets: List<Bucket>,                  // Level by level.
  occupied: [u64; levels] = [0; levels],  // A bit for each bucket that has a chunk.

  // These three are by chunk. A chunk's next is in its bucket, or else among the free ones.
  slots: List<[Slot; chunk_size]>,
  live: List<u16>,
  next: List<Chunk>,
  free: Chunk = 0,
  ever_used: Size = 0,  // The chunks from here on have never been used.

  // How many more chunks can be sealed, by having another put after them. Moving deadlines never
  // seals more chunks than it frees.
  seals_left: Size,
}

// There are chunks for twice the pool, so that packing them leaves at least half free.
pub fn Deadlines.new(capacity: Size) -> Deadlines {
  seals = 2 * capacity.ceil_div(chunk_size)

  // Each bucket's last chunk isn't sealed, and nor is that of one that's being moved.
  chunks = seals + bucket_count + 1
  Deadlines {
    buckets: List.filled(bucket_count, Bucket {}),
    slots: List.filled(chunks, [Slot(0); chunk_size]),
    live: List.filled(chunks, u16(0)),
    next: List.filled(chunks, Chunk(0)),
    seals_left: seals,
  }
}

// The segment mustn't have a deadline already. Its call's expiry becomes the time that it's due.
pub inline fn Deadlines.add(edit self, edit segments: [Segment], slot: Slot, at: Micros) {
  require at >= @now

  if @seals_left == 0 { @pack(edit segments) }
  segments[slot].call.expiry = at
  @link(edit segments[slot], slot, at)
}

// Removes a segment's deadline, if it has one.
pub inline fn Deadlines.remove(edit self, edit segment: Segment) {
  if segment.position_in_chunk == 0 { return }
  @live[segment.chunk] ^= u16(1) << (segment.position_in_chunk - 1)
  segment.position_in_chunk = 0
}

pub inline fn Deadlines.prefetch(self, segment: Segment) { @live.prefetch(segment.chunk) }

// Of the slots that are due now, returns the one that was added first.
pub inline fn Deadlines.due(edit self) -> Slot? {
  bucket = @now % buckets_per_level
  while @is_occupied(bucket) {
    chunk = @buckets[bucket].first
    if @live[chunk] != 0 { return @slots[chunk][@live[chunk].trailing_zeros()] }

    if chunk == @buckets[bucket].last {
      @empty_bucket(bucket)
    } else {
      @buckets[bucket].first = @next[chunk]
      @seals_left += 1
    }

    @free_chunk(chunk)
  }

  none
}

// Moves the clock to the next deadline and returns true, or else to the limit if that comes first.
pub fn Deadlines.advance(edit self, edit segments: [Segment], limit: Micros) -> Bool {
  require limit >= @now

  while @occupied.find_where(bits => bits != 0) is some(level) {
    digit = Int(@occupied[level].trailing_zeros())
    start = wheel.first_time(level, digit, @now)
    if start > limit { break }

    @now = start
    if level > 0 {
      @cascade(edit segments, level * buckets_per_level + digit, limit)
    }

    if @due() is not none { return true }
  }

  @now = limit
  false
}

fn Deadlines.pack(edit self, edit segments: [Segment]) {
  for bucket in 0..bucket_count {
    if @is_occupied(bucket) { @cascade(edit segments, bucket, @now) }
  }
}

// Adds a bucket's deadlines again, in order. If the clock has reached it, they go to lower levels.
// If they're few, the clock first moves on to the earliest, or to the limit, to skip some levels.
simd fn Deadlines.cascade(edit self, edit segments: [Segment], bucket: Size, limit: Micros) {
  Bucket { first, last, .. } = @buckets[bucket]
  @empty_bucket(bucket)

  var gathered = [Slot(0); gather_size], count: Size = 0, chunk = first, has_all = true
  loop {
    var live = @live[chunk]
    while live != 0 {
      gathered[count] = @slots[chunk][live.trailing_zeros()]
      segments.prefetch(gathered[count])
      count += 1
      live &= live - 1
    }

    next = @next[chunk]
    @free_chunk(chunk)
    if chunk == last { break }

    @seals_left += 1
    chunk = next
    if count > gather_size - chunk_size {
      @link_all(edit segments, gathered[..count])
      (count, has_all) = (0, false)
    }
  }

  if has_all and count > 0 {
    var earliest = limit
    for slot in gathered[..count] { earliest = min(earliest, segments[slot].call.expiry) }
    @now = earliest
  }

  @link_all(edit segments, gathered[..count])
}

inline fn Deadlines.link_all(edit self, edit segments: [Segment], slots: [Slot]) {
  for slot in slots {
    at = segments[slot].call.expiry
    @link(edit segments[slot], slot, at)
  }
}

inline fn Deadlines.link(edit self, edit segment: Segment, slot: Slot, at: Micros) {
  bucket = wheel.bucket_of(at, @now)
  if @buckets[bucket].room == 0 { @add_chunk(bucket) }

  Bucket { last, room, .. } = @buckets[bucket]
  position = chunk_size - room
  @buckets[bucket].room = room - 1
  @slots[last][position] = slot
  @live[last] |= u16(1) << position
  (segment.chunk, segment.position_in_chunk) = (last, position + 1)
}

fn Deadlines.add_chunk(edit self, bucket: Size) {
  chunk = @free
  if chunk == @ever_used {
    @ever_used += 1
    @free = Chunk(@ever_used)
  } else {
    @free = @next[chunk]
  }

  // The next chunk to be filled has probably left the cache.
  @slots.prefetch(@free)
  @live[chunk] = 0
  if @is_occupied(bucket) {
    @next[@buckets[bucket].last] = chunk
    @seals_left -= 1
  } else {
    @buckets[bucket].first = chunk
    @occupied[bucket / buckets_per_level] |= bit_of(bucket)
  }

  (@buckets[bucket].last, @buckets[bucket].room) = (chunk, chunk_size)
}

inline fn Deadlines.free_chunk(edit self, chunk: Chunk) {
  @next[chunk] = @free
  @free = chunk
}

inline fn Deadlines.is_occupied(self, bucket: Size) -> Bool {
  (@occupied[bucket / buckets_per_level] & bit_of(bucket)) != 0
}

inline fn Deadlines.empty_bucket(edit self, bucket: Size) {
  @buckets[bucket].room = 0
  @occupied[bucket / buckets_per_level] &= ~bit_of(bucket)
}

fn bit_of(bucket: Size) -> u64 { u64(1) << (bucket % buckets_per_level) }
