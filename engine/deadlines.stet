// The clock, and the times at which parked requests are due, in a hierarchical timing wheel. Most
// timeouts never fire, so adding and removing one take constant time. Times are in microseconds,
// and are exact.
//
// Read a time as digits in base 64. A deadline's level is the highest digit in which it differs
// from the clock, and its bucket in that level is the digit's value. When the clock reaches a
// bucket, its deadlines move to lower levels, so each moves at most once for each digit.

import ./pool { Slot }

const digit_bits = 6
const buckets_per_level = 1 << digit_bits
const levels = 11

// Large enough for the longest delay, starting from the latest time.
pub type Micros = Int where 0 <= it <= 1 << 61

// A bucket is a circular list, in the order that its deadlines were added. An optional `at` would
// make a node half as large again.
type Node { at: Int = unset, previous: Slot = 0, next: Slot = 0 }

const unset = -1

pub type Deadlines {
  pub readonly now: Micros = 0,
  nodes: List<Node>,
  firsts: List<Slot?>,                    // The first slot of each bucket, level by level.
  occupied: [u64; levels] = [0; levels],  // A bit for each bucket that isn't empty.
}

pub fn Deadlines.new(capacity: Size) -> Deadlines {
  Deadlines {
    nodes: List.filled(capacity, Node {}),
    firsts: List<Slot?>.filled(levels * buckets_per_level, none),
  }
}

pub fn Deadlines.add(edit self, slot: Slot, at: Micros) {
  require @nodes[slot].at == unset and at >= @now

  @link(slot, at)
}

// Removes a slot's deadline, if it has one.
pub fn Deadlines.remove(edit self, slot: Slot) {
  node = @nodes[slot]
  if node.at == unset { return }

  @nodes[slot].at = unset
  bucket = @bucket_of(node.at)
  if node.next == slot {
    @empty_bucket(bucket)
  } else {
    @nodes[node.previous].next = node.next
    @nodes[node.next].previous = node.previous
    if @firsts[bucket] == slot { @firsts[bucket] = node.next }
  }
}

// Of the slots that are due now, returns the one that was added first.
pub fn Deadlines.due(self) -> Slot? { @firsts[@now % buckets_per_level] }

// Moves the clock to the next deadline and returns true, or else to the limit if that comes first.
pub fn Deadlines.advance(edit self, limit: Micros) -> Bool {
  require limit >= @now

  while @occupied.find_where(bits => bits != 0) is some(level) {
    digit = Int(@occupied[level].trailing_zeros())
    shift = level * digit_bits
    start = ((@now >> shift).round_down(buckets_per_level) + digit) << shift
    if start > limit { break }

    @now = start
    if level == 0 { return true }
    @cascade(level * buckets_per_level + digit)
  }

  @now = limit
  false
}

// Moves the deadlines of a bucket that the clock has reached to lower levels, keeping their order.
fn Deadlines.cascade(edit self, bucket: Size) {
  first = @firsts[bucket] else panic("an occupied bucket has a first slot")
  @empty_bucket(bucket)

  var slot = first
  loop {
    node = @nodes[slot]
    @link(slot, node.at)
    if node.next == first { return }
    slot = node.next
  }
}

fn Deadlines.bucket_of(self, at: Micros) -> Size {
  level = (Int(u64((at ^ @now) | 1).bit_width()) - 1) / digit_bits
  level * buckets_per_level + (at >> (level * digit_bits)) % buckets_per_level
}

fn Deadlines.link(edit self, slot: Slot, at: Micros) {
  bucket = @bucket_of(at)
  if @firsts[bucket] is some(first) {
    last = replace(edit @nodes[first].previous, slot)
    @nodes[last].next = slot
    @nodes[slot] = Node { at, previous: last, next: first }
  } else {
    @nodes[slot] = Node { at, previous: slot, next: slot }
    @firsts[bucket] = slot
    @occupied[bucket / buckets_per_level] |= bit_of(bucket)
  }
}

fn Deadlines.empty_bucket(edit self, bucket: Size) {
  @firsts[bucket] = none
  @occupied[bucket / buckets_per_level] &= ~bit_of(bucket)
}

fn bit_of(bucket: Size) -> u64 { u64(1) << (bucket % buckets_per_level) }
