// The clock, and the times at which parked requests are due, in a hierarchical timing wheel. Most
// timeouts never fire, so adding and removing one take constant time. wheel.stet says which bucket
// a time belongs in.
//
// A bucket is a list of chunks, which hold slots in the order that they were added. Removing a
// deadline only clears its bit, and touches no other request. The holes go when their bucket is
// reached, or when chunks run short and every bucket is packed again.

part proofs/deadlines

import ./bits { has_bit }
import ./calls { Call }
import ./pool { Segment, Slot }
import ./wheel {
  Micros, bucket_count, buckets_per_level, end_of_time, is_ahead, is_within, levels, start_of,
}

const chunk_size = 16

// How many segments a cascade asks the cache for before it reads them.
const gather_size = 64

pub type Chunk = u32

// Room is what's left in the last chunk, and is 0 in an empty bucket.
type Bucket { first: Chunk = 0, last: Chunk = 0, room: u8 = 0 }

pub type Deadlines {
  pub readonly now: Micros = 0,
  buckets: List<Bucket>,                  // Level by level.
  occupied: [u64; levels] = [0; levels],  // A bit for each bucket that has a chunk.

  // These three are by chunk. A chunk's next is in its bucket, or else among the free ones.
  slots: List<[Slot; chunk_size]>,
  live: List<u16>,
  next: List<Chunk>,
  free: Chunk = 0,
  ever_used: Size = 0,  // The chunks from here on have never been used.

  // How many more chunks can be sealed, by having another put after them. Moving deadlines never
  // seals more chunks than it frees.
  seals_left: Size,

  // How many deadlines can fire. The buckets don't tell, since one may hold only holes, or times
  // that the clock never reaches.
  reachable: Size = 0,

  pub readonly marks: ProofOnly<List<Mark>>,  // By slot.
  runs: ProofOnly<List<Run>>,                 // By bucket, and then the one that's being moved.
  links: ProofOnly<List<Link>>,               // By chunk.
  free_count: ProofOnly<Int> = proof_only(0),
} where buckets.size == bucket_count and slots.size == live.size == next.size

// When a slot is due, and where that's kept.
pub spec data Mark { at: Micros = 0, list: Int = no_list, chunk: Int = 0, position: Int = 0 }

pub spec fn Mark.time(self) -> Int? {
  if @list == no_list { none } else { @at }
}

pub spec fn Mark.can_fire(self) -> Bool { @time() is some(at) and at <= end_of_time }

// Whether each segment knows where its deadline is. Other modules write to segments, so they have
// to keep this true.
pub spec fn agree(marks: [Mark], segments: [Segment]) -> Bool {
  marks.size == segments.size
    and every slot, segment in segments { is_marked(segment, marks[slot]) }
}

pub spec fn is_marked(segment: Segment, mark: Mark) -> Bool {
  if mark.list == no_list { return segment.position_in_chunk == 0 }

  segment.call.expiry == mark.at
    and (mark.chunk == gathering
      or (segment.chunk == mark.chunk and segment.position_in_chunk == mark.position + 1))
}

// Whether two segments differ only in where their deadlines are kept.
pub spec fn is_same_request(segment: Segment, other: Segment) -> Bool {
  segment == Segment { ..other, chunk: segment.chunk, position_in_chunk: segment.position_in_chunk }
}

pub spec fn have_same_requests(segments: [Segment], others: [Segment]) -> Bool {
  segments.size == others.size
    and every slot, segment in segments { is_same_request(segment, others[slot]) }
}

pub spec fn have_same_times(marks: [Mark], others: [Mark]) -> Bool {
  marks.size == others.size and every slot, mark in marks { mark.time() == others[slot].time() }
}

// What holds between calls.
pub spec fn Deadlines.is_valid(self) -> Bool {
  opaque

  @is_sound() and is_timed(@runs, @marks, @now) and is_still(@runs, @marks) and @is_counted()
}

// The clock never passes a deadline that hasn't been removed.
pub proof fn none_is_late(deadlines: Deadlines, slot: Int) {
  require deadlines.is_valid() and 0 <= slot < deadlines.marks.size
  claim if deadlines.marks[slot].time() is some(at) { at >= deadlines.now }
}

// There are chunks for twice the pool, so that packing them leaves at least half free.
pub fn Deadlines.new(capacity: Size) -> Deadlines {
  require 1 <= capacity <= 1 << 32

  claim result.is_valid() and result.now == 0
  claim result.marks.size == capacity and every mark in result.marks { mark == Mark {} }

  seals = 2 * capacity.ceil_div(chunk_size)

  // Each bucket's last chunk isn't sealed, and nor is that of one that's being moved.
  chunks = seals + bucket_count + 1
  Deadlines {
    buckets: List.filled(bucket_count, Bucket {}),
    slots: List.filled(chunks, [Slot(0); chunk_size]),
    live: List.filled(chunks, u16(0)),
    next: List.filled(chunks, Chunk(0)),
    seals_left: seals,
    marks: proof_only(range_list(0, capacity).map(_ => Mark {})),
    runs: proof_only(range_list(0, bucket_count + 1).map(_ => Run {})),
    links: proof_only(range_list(0, chunks).map(_ => Link {})),
  }
}

// The segment mustn't have a deadline already. Its call's expiry becomes the time that it's due.
pub inline fn Deadlines.add(edit self, edit segments: [Segment], slot: Slot, at: Micros) {
  require at >= @now
  proved require @is_valid() and agree(@marks, segments)
  proved require slot < segments.size and @marks[slot].time() is none

  claim @is_valid() and agree(@marks, segments) and @now == old @now
  claim segments.size == old segments.size and @marks[slot].time() == at
  claim is_same_request(segments[slot], Segment {
    ..(old segments)[slot],
    call: Call { ..(old segments)[slot].call, expiry: at },
  })

  claim every other in 0..segments.size {
    other == slot
      or (is_same_request(segments[other], (old segments)[other])
        and @marks[other].time() == (old @marks)[other].time())
  }

  if @seals_left == 0 { @pack(edit segments) }
  @reachable += Int(at <= end_of_time)
  segments[slot].call.expiry = at
  @link(edit segments[slot], slot, at)
}

// Removes a segment's deadline, if it has one.
pub inline fn Deadlines.remove(edit self, edit segment: Segment, slot: ProofOnly<Slot>) {
  proved require @is_valid() and slot < @marks.size and is_marked(segment, @marks[slot])

  claim @is_valid() and @now == old @now and @marks == (old @marks).with_item_at(slot, Mark {})
  claim segment == Segment { ..old segment, position_in_chunk: 0 }

  @marks = proof_only(@marks.with_item_at(slot, Mark {}))
  if segment.position_in_chunk == 0 { return }
  @reachable -= Int(segment.call.expiry <= end_of_time)
  @live[segment.chunk] ^= u16(1) << (segment.position_in_chunk - 1)
  segment.position_in_chunk = 0
}

pub inline fn Deadlines.can_any_fire(self) -> Bool {
  proved require @is_valid()

  claim result == any mark in @marks { mark.can_fire() }

  @reachable > 0
}

pub inline fn Deadlines.prefetch(self, segment: Segment) { @live.prefetch(segment.chunk) }

// Of the slots that are due now, returns the one that was added first.
pub inline fn Deadlines.due(edit self) -> Slot? {
  proved require @is_valid()

  claim @is_valid() and @now == old @now and @marks == old @marks
  claim match result {
    some(slot) => @marks.get(slot)?.time() == @now
    none => none_is_due(@marks, @now) and @runs[@now % buckets_per_level].size == 0
  }

  bucket = @now % buckets_per_level
  proof wheel.lowest_level_is_exact(bucket, @now)
  while @is_occupied(bucket) {
    invariant @is_valid() and @now == old @now and @marks == old @marks
    decreases @runs[bucket].size

    chunk = @buckets[bucket].first
    if @live[chunk] != 0 {
      proof bits.lowest_is_set(@live[chunk])
      return @slots[chunk][@live[chunk].trailing_zeros()]
    }

    if chunk == @buckets[bucket].last {
      @empty_bucket(bucket)
    } else {
      @buckets[bucket].first = @next[chunk]
      @seals_left += 1
    }

    @free_first_chunk(proof_only(bucket), chunk)
  }

  prove none_is_due(@marks, @now) by { due_are_in_one_bucket(@runs, @marks, @now) }
  none
}

pub spec fn none_is_due(marks: [Mark], now: Int) -> Bool {
  every mark in marks { mark.time() != now }
}

// Moves the clock to the next deadline and returns true, or else to the limit if that comes first.
pub fn Deadlines.advance(edit self, edit segments: [Segment], limit: Micros) -> Bool {
  require limit >= @now
  proved require @is_valid() and agree(@marks, segments)

  claim @is_valid() and agree(@marks, segments) and old @now <= @now <= limit
  claim have_same_times(@marks, old @marks) and have_same_requests(segments, old segments)
  claim result == not none_is_due(@marks, @now) and (result or @now == limit)

  while @occupied.find_where(bits => bits != 0) is some(level) {
    invariant @is_valid() and agree(@marks, segments) and old @now <= @now <= limit
    decreases 2 * (limit - @now) + Int(@runs[@now % buckets_per_level].size > 0)

    digit = Int(@occupied[level].trailing_zeros())
    bucket = level * buckets_per_level + digit
    proof lowest_occupied(@buckets, @occupied, @runs, level)
    start = wheel.first_time(level, digit, @now)
    if start > limit {
      proof clock_can_move(@runs, @marks, @now, limit, bucket)
      break
    }

    before: ProofOnly<Micros> = proof_only(@now)
    proof if level == 0 { clock_can_move(@runs, @marks, @now, start, bucket) }

    @now = start
    if level > 0 { @cascade(edit segments, bucket, limit, before) }
    if @due() is not none { return true }
  }

  proof if @occupied.all(bits => bits == 0) { none_occupied(@buckets, @occupied, @runs) }
  @now = limit
  false
}

fn Deadlines.pack(edit self, edit segments: [Segment]) {
  proved require @is_valid() and agree(@marks, segments)

  claim @is_valid() and agree(@marks, segments) and @now == old @now
  claim have_same_times(@marks, old @marks) and have_same_requests(segments, old segments)
  claim @seals_left > 0

  for bucket in 0..bucket_count {
    invariant @is_valid() and agree(@marks, segments) and @now == old @now
    invariant have_same_lists(@marks, old @marks)
    invariant every packed in 0..bucket { @runs[packed].fill() <= count_in(old @marks, packed) }

    if @is_occupied(bucket) { @cascade(edit segments, bucket, @now, proof_only(@now)) }
  }

  proof full_chunks_are_few(@runs, old @marks, bucket_count)
}

// Adds a bucket's deadlines again, in order. If the clock has reached it, they go to lower levels.
// If they're few, the clock first moves on to the earliest, or to the limit, to skip some levels.
simd fn Deadlines.cascade(
  edit self,
  edit segments: [Segment],
  bucket: Size,
  limit: Micros,
  before: ProofOnly<Micros>,
) {
  spec is_packing = old @now == before

  proved require @is_sound() and is_still(@runs, @marks) and is_timed(@runs, @marks, before)
  proved require agree(@marks, segments) and bucket < bucket_count and @runs[bucket].size > 0
  proved require @is_counted()
  proved require if is_packing {
    limit == @now
  } else {
    bucket >= buckets_per_level
      and @now == start_of(bucket, before)
      and @now <= limit
      and are_empty(@runs, bucket)
  }

  claim @is_valid() and agree(@marks, segments) and old @now <= @now <= limit
  claim have_same_times(@marks, old @marks) and have_same_requests(segments, old segments)
  claim if is_packing {
    have_same_lists(@marks, old @marks)
      and @runs[bucket].fill() == count_in(@marks, bucket)
      and every other in 0..bucket_count { other == bucket or @runs[other] == (old @runs)[other] }
  }

  move: ProofOnly<Move> =
    proof_only(Move { bucket, before, is_packing, runs: @runs, marks: @marks })
  Bucket { first, last, .. } = @buckets[bucket]
  @start_moving(bucket)
  proof if not is_packing { clock_can_enter(@runs, @marks, move, @now) }
  proof starts_with_slack(@runs, move)

  var gathered = [Slot(0); gather_size], count: Size = 0, chunk = first, has_all = true
  loop {
    invariant @is_midway(move) and @now == old @now
    invariant agree(@marks, segments) and have_same_requests(segments, old segments)
    invariant @runs[moving].size > 0 and @runs[moving].first == chunk and @runs[moving].last == last
    invariant count <= gather_size - chunk_size and are_gathered(@marks, gathered[..count], 0)
    invariant slack(@runs, @seals_left, move) >= count
    invariant if has_all and not is_packing {
      are_empty(@runs, bucket + 1) and is_timed(@runs, @marks, before)
    }

    decreases @runs[moving].size

    count = @gather(segments, chunk, edit gathered, count, move)
    next = @next[chunk]
    @free_moved_chunk(chunk, chunk == last, move)
    if chunk == last { break }

    chunk = next
    if count > gather_size - chunk_size {
      @link_all(edit segments, gathered[..count], move)
      (count, has_all) = (0, false)
    }
  }

  if has_all and count > 0 {
    var earliest = limit
    for done, slot in gathered[..count] {
      invariant @now <= earliest <= limit
      invariant every i in 0..done { earliest <= @marks[gathered[i]].at }

      earliest = min(earliest, segments[slot].call.expiry)
    }

    prove earliest <= @marks[gathered[0]].at
    proof if not is_packing { clock_can_enter(@runs, @marks, move, earliest) }
    @now = earliest
  }

  prove @is_midway(move)
  @link_all(edit segments, gathered[..count], move)
}

// Empties a bucket, whose chunks are then the ones that are being moved.
inline fn Deadlines.start_moving(edit self, bucket: Size) {
  proved require @is_sound() and is_still(@runs, @marks) and bucket < bucket_count

  claim @is_sound() and @now == old @now and @seals_left == old @seals_left
  claim @runs == (old @runs).with_item_at(moving, (old @runs)[bucket]).with_item_at(bucket, Run {})
  claim @marks == (old @marks).map(mark => if mark.list == bucket {
    Mark { ..mark, list: moving }
  } else {
    mark
  })

  @empty_bucket(bucket)
  @runs = proof_only(@runs.with_item_at(moving, @runs[bucket]).with_item_at(bucket, Run {}))
  @links = proof_only(
    @links.map(link => if link.list == bucket { Link { ..link, list: moving } } else { link })
  )
  @marks = proof_only(
    @marks.map(mark => if mark.list == bucket { Mark { ..mark, list: moving } } else { mark })
  )
}

// Takes the slots out of a chunk, puts them after the `count` that are gathered, and returns how
// many there are now.
inline fn Deadlines.gather(
  edit self,
  segments: [Segment],
  chunk: Chunk,
  edit gathered: [Slot; gather_size],
  count: Size,
  move: ProofOnly<Move>,
) -> Size {
  proved require @is_midway(move) and agree(@marks, segments)
  proved require @runs[moving].size > 0 and @runs[moving].first == chunk
  proved require count <= gather_size - chunk_size and are_gathered(@marks, gathered[..count], 0)

  claim count <= result <= count + chunk_size and are_gathered(@marks, gathered[..result], 0)
  claim @is_midway(move) and agree(@marks, segments) and @live[chunk] == 0
  claim have_same_times(@marks, old @marks) and have_same_lists(@marks, old @marks)

  var live = @live[chunk], end = count
  while live != 0 {
    invariant count <= end <= count + live.trailing_zeros()
      and are_gathered(@marks, gathered[..end], 0)
    invariant are_marked(@marks, @runs, @links, @live.with_item_at(chunk, live), @slots)
    invariant agree(@marks, segments)
    invariant have_same_times(@marks, old @marks) and have_same_lists(@marks, old @marks)
    decreases live

    proof bits.lowest_is_set(live)
    proof bits.clearing_the_lowest(live)
    slot = @slots[chunk][live.trailing_zeros()]
    prove has_bit(@live.with_item_at(chunk, live)[chunk], live.trailing_zeros())
    gathered[end] = slot
    segments.prefetch(slot)
    @marks = proof_only(
      @marks.with_item_at(slot, Mark { ..@marks[slot], chunk: gathering, position: end })
    )
    end += 1
    live &= live - 1
  }

  @live[chunk] = 0
  proof same_lists_same_counts(@marks, old @marks, move.bucket)
  end
}

inline fn Deadlines.free_moved_chunk(
  edit self,
  chunk: Chunk,
  is_last: Bool,
  move: ProofOnly<Move>,
) {
  spec run = (old @runs)[moving]

  proved require @is_midway(move) and run.size > 0 and run.first == chunk and @live[chunk] == 0
  proved require is_last == (chunk == run.last)

  claim @is_midway(move)
  claim @runs == (old @runs).with_item_at(moving, run.without_first((old @next)[chunk]))
  claim slack(@runs, @seals_left, move)
    == slack(old @runs, old @seals_left, move) + if is_last { 0 } else { chunk_size }
  claim is_last == (run.size == 1)

  if not is_last { @seals_left += 1 }
  @free_first_chunk(proof_only(moving), chunk)
}

inline fn Deadlines.link_all(
  edit self,
  edit segments: [Segment],
  slots: [Slot],
  move: ProofOnly<Move>,
) {
  proved require @is_midway(move) and agree(@marks, segments) and are_gathered(@marks, slots, 0)
  proved require slack(@runs, @seals_left, move) >= slots.size - chunk_size

  claim @is_midway(move) and agree(@marks, segments) and are_gathered(@marks, slots, slots.size)
  claim @now == old @now and @runs[moving] == (old @runs)[moving]
  claim have_same_requests(segments, old segments)
  claim slack(@runs, @seals_left, move) == slack(old @runs, old @seals_left, move) - slots.size

  for done, slot in slots {
    invariant @is_midway(move) and agree(@marks, segments) and are_gathered(@marks, slots, done)
    invariant @now == old @now and @runs[moving] == (old @runs)[moving]
    invariant have_same_requests(segments, old segments)
    invariant slack(@runs, @seals_left, move) == slack(old @runs, old @seals_left, move) - done

    at = segments[slot].call.expiry
    prove at == @marks[slot].at and @marks[slot].list == moving
    proof lands_in_range(move, @now, @marks[slot].at)
    proof slack_allows_a_seal(@runs, @seals_left, move, wheel.bucket_of(@marks[slot].at, @now))
    @link(edit segments[slot], slot, at)
  }
}

inline fn Deadlines.link(edit self, edit segment: Segment, slot: Slot, at: Micros) {
  spec list = wheel.bucket_of(at, old @now)

  proved require @is_sound() and is_timed(@runs, @marks, @now) and at >= @now
  proved require slot < @marks.size
    and (@marks[slot].list == no_list or @marks[slot].chunk == gathering)
  proved require @runs[list].size == 0 or @runs[list].room > 0 or @seals_left > 0

  claim @is_sound() and is_timed(@runs, @marks, @now) and @now == old @now
  claim is_same_request(segment, old segment)
  claim @marks == (old @marks).with_item_at(slot, Mark {
    at,
    list,
    chunk: segment.chunk,
    position: segment.position_in_chunk - 1,
  })

  claim @runs == (old @runs).with_item_at(list, @runs[list])
  claim @runs[list].fill() == (old @runs)[list].fill() + 1
  claim chunk_size * @seals_left - @runs[list].last_fill()
    == chunk_size * old @seals_left - (old @runs)[list].last_fill() - 1

  bucket = wheel.bucket_of(at, @now)
  if @buckets[bucket].room == 0 { @add_chunk(bucket) }

  Bucket { last, room, .. } = @buckets[bucket]
  position = chunk_size - room
  @buckets[bucket].room = room - 1
  @slots[last][position] = slot
  @live[last] |= u16(1) << position
  (segment.chunk, segment.position_in_chunk) = (last, position + 1)
  @runs = proof_only(@runs.with_item_at(bucket, Run { ..@runs[bucket], room: room - 1 }))
  @marks = proof_only(@marks.with_item_at(slot, Mark { at, list: bucket, chunk: last, position }))
}

fn Deadlines.add_chunk(edit self, bucket: Size) {
  spec size = (old @runs)[bucket].size

  proved require @is_sound() and bucket < bucket_count and @runs[bucket].room == 0
  proved require size == 0 or @seals_left > 0

  claim @is_sound() and @seals_left == old @seals_left - Int(size > 0)
  claim @runs
    == (old @runs).with_item_at(bucket, Run { ..@runs[bucket], size: size + 1, room: chunk_size })

  proof a_chunk_is_left(@runs, bucket)
  chunk = @free
  if chunk == @ever_used {
    @ever_used += 1
    @free = Chunk(@ever_used)
  } else {
    @free = @next[chunk]
    @free_count = proof_only(@free_count - 1)
  }

  // The next chunk to be filled has probably left the cache.
  @slots.prefetch(@free)
  if @is_occupied(bucket) {
    @next[@buckets[bucket].last] = chunk
    @seals_left -= 1
    @links = proof_only(
      @links.with_item_at(chunk, Link {
        list: bucket,
        rank: @links[@buckets[bucket].last].rank + 1,
      })
    )
  } else {
    @buckets[bucket].first = chunk
    set_bucket(edit @occupied, bucket, true)
    @links = proof_only(@links.with_item_at(chunk, Link { list: bucket }))
  }

  (@buckets[bucket].last, @buckets[bucket].room) = (chunk, chunk_size)
  @runs = proof_only(
    @runs.with_item_at(bucket, Run {
      first: @buckets[bucket].first,
      last: chunk,
      size: size + 1,
      room: chunk_size,
    })
  )
}

inline fn Deadlines.free_first_chunk(edit self, list: ProofOnly<Int>, chunk: Chunk) {
  @runs = proof_only(
    if @runs.get(list) is some(run) {
      @runs.with_item_at(list, run.without_first(@next.get(chunk) else 0))
    } else {
      @runs
    }
  )
  @links = proof_only(
    if chunk < @links.size {
      @links.with_item_at(chunk, Link { list: free_list, rank: @free_count })
    } else {
      @links
    }
  )
  @free_count = proof_only(min(@free_count, 1 << 32) + 1)
  @next[chunk] = @free
  @free = chunk
}

inline fn Deadlines.is_occupied(self, bucket: Size) -> Bool {
  require bucket < bucket_count

  claim result == has_bucket(@occupied, bucket)

  (@occupied[bucket / buckets_per_level] & bit_of(bucket)) != 0
}

inline fn Deadlines.empty_bucket(edit self, bucket: Size) {
  @buckets[bucket].room = 0
  set_bucket(edit @occupied, bucket, false)
}

inline fn set_bucket(edit occupied: [u64; levels], bucket: Size, is_occupied: Bool) {
  require bucket < bucket_count

  claim every other in 0..bucket_count {
    has_bucket(occupied, other)
      == if other == bucket { is_occupied } else { has_bucket(old occupied, other) }
  }

  edit level = occupied[bucket / buckets_per_level]
  if is_occupied { level |= bit_of(bucket) } else { level &= ~bit_of(bucket) }
}

fn bit_of(bucket: Size) -> u64 { u64(1) << (bucket % buckets_per_level) }
