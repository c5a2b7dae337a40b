// First-in, first-out queues of slots, each found by a key. A slot is in at most one of them, so
// all of the memory is set aside at the start. Every call takes constant time on average, however
// long the queues are.

must only panic explicitly

import ./pool { Slot }

// A queue is a circular list. Its first slot is also in its hash bucket's list of queues.
type Node {
  key: u64 = 0,
  previous: Slot = 0,
  next: Slot = 0,
  role: Role = :absent,
  next_queue: Slot? = none,  // Only means something in a first slot.
}

type Role = absent | first | follower

// Each queue has a number, which its slots share. A bucket lists its queues from the highest down.
spec data Numbering { by_slot: List<Int>, next: Int }

pub type Queues {
  nodes: List<Node>,
  buckets: List<Slot?>,
  hash_shift: Int,
  numbers: ProofOnly<Numbering>,
} where 31 <= hash_shift <= 63 and buckets.size == 1 << (64 - hash_shift)
  claim @numbers.by_slot.size == @nodes.size <= 1 << 32 and @numbers.next >= 0
  claim every slot in 0..@nodes.size {
    if @nodes[slot].role is not :absent { @is_in_circle(slot) }
  }
  claim every slot in 0..@nodes.size {
    if @is_first(slot) { @is_in_bucket(slot) }
  }
  claim every bucket, head in @buckets {
    if head is some(slot) { @is_first(slot) and @home(slot) == bucket }
  }
  claim every slot in 0..@nodes.size, other in 0..@nodes.size {
    if @is_first(slot) and @is_first(other) and slot != other { @skips_none(slot, other) }
  }

pub spec fn Queues.capacity(self) -> Int { @nodes.size }

// The key of the queue that a slot is in.
pub spec fn Queues.key_of(self, slot: Int) -> u64? {
  if 0 <= slot < @nodes.size and @nodes[slot].role is not :absent { @nodes[slot].key } else { none }
}

spec fn Queues.is_first(self, slot: Int) -> Bool {
  0 <= slot < @nodes.size and @nodes[slot].role is :first
}

spec fn Queues.number(self, slot: Int) -> Int { @numbers.by_slot.get(slot) else 0 }

spec fn Queues.home(self, slot: Int) -> Int {
  if @nodes.get(slot) is some(node) and 31 <= @hash_shift <= 63 {
    hash(node.key, @hash_shift)
  } else {
    0
  }
}

spec fn Queues.is_in_circle(self, slot: Int) -> Bool {
  node = @nodes.get(slot) else return false
  @key_of(node.next) == node.key
    and @nodes[node.next].previous == slot
    and @key_of(node.previous) == node.key
    and @nodes[node.previous].next == slot
    and 0 <= @number(slot) < @numbers.next
    and @number(node.next) == @number(slot)
}

spec fn Queues.is_in_bucket(self, slot: Int) -> Bool {
  node = @nodes.get(slot) else return false
  @buckets.get(@home(slot)) is some(some(head))
    and @number(slot) <= @number(head)
    and if node.next_queue is some(next) {
      @is_first(next) and @home(next) == @home(slot) and @number(next) < @number(slot)
    }
}

// Going on from one queue doesn't skip the other.
spec fn Queues.skips_none(self, slot: Int, other: Int) -> Bool {
  @number(slot) != @number(other)
    and if @home(slot) == @home(other) and @number(other) < @number(slot) {
      @nodes.get(slot)?.next_queue is some(next) and @number(other) <= @number(next)
    }
}

pub fn Queues.new(capacity: Size) -> Queues {
  require 1 <= capacity <= 1 << 32

  claim result.capacity() == capacity and every slot in 0..capacity { result.key_of(slot) is none }

  bits = Int(u64(capacity).bit_width())
  Queues {
    nodes: List.filled(capacity, Node {}),
    buckets: List<Slot?>.filled(1 << bits, none),
    hash_shift: 64 - bits,
    numbers: proof_only(Numbering { by_slot: range_list(0, capacity), next: 0 }),
  }
}

// Fibonacci hashing, which spreads out counters and aligned addresses alike.
fn hash(key: u64, shift: Int) -> Int {
  require 31 <= shift <= 63

  claim 0 <= result < 1 << (64 - shift)

  Int((key *% 0x9e37_79b9_7f4a_7c15) >> shift)
}

fn Queues.bucket_of(self, key: u64) -> Int { hash(key, @hash_shift) }

pub fn Queues.first(self, key: u64) -> Slot? {
  claim if result is some(slot) { @key_of(slot) == key and @is_first(slot) }
  claim terminates

  var slot = try @buckets[@bucket_of(key)]
  spec var passed = 0
  while @nodes[slot].key != key {
    // Whatever the keys are, a search passes no more queues than a key has bits.
    invariant passed <= 64
    invariant @is_first(slot)
    decreases @number(slot)

    spec passed += 1
    slot = try @nodes[slot].next_queue
  }

  slot
}

pub fn Queues.has(self, slot: Slot) -> Bool {
  require slot < @nodes.size

  claim result == (@key_of(slot) is not none)

  @nodes[slot].role is not :absent
}

pub fn Queues.push(edit self, key: u64, slot: Slot) {
  require slot < @nodes.size and @nodes[slot].role is :absent

  claim @capacity() == (old self).capacity() and @key_of(slot) == key
  claim every other in 0..@capacity() {
    other == slot or @key_of(other) == (old self).key_of(other)
  }

  if @first(key) is some(first) {
    last = replace(edit @nodes[first].previous, slot)
    @nodes[last].next = slot
    @nodes[slot] = Node { key, previous: last, next: first, role: :follower }
    @numbers = proof_only(
      Numbering {
        ..@numbers,
        by_slot: @numbers.by_slot.with_item_at(slot, @numbers.by_slot[first]),
      }
    )
  } else {
    next_queue = replace(edit @buckets[@bucket_of(key)], slot)
    @nodes[slot] = Node { key, previous: slot, next: slot, role: :first, next_queue }
    @numbers = proof_only(
      Numbering {
        by_slot: @numbers.by_slot.with_item_at(slot, @numbers.next),
        next: @numbers.next + 1,
      }
    )
  }
}

// Takes a slot out of its queue, if it's in one.
pub fn Queues.remove(edit self, slot: Slot) {
  require slot < @nodes.size

  claim @capacity() == (old self).capacity() and @key_of(slot) is none
  claim every other in 0..@capacity() {
    other == slot or @key_of(other) == (old self).key_of(other)
  }

  claim terminates

  node = @nodes[slot]
  if node.role is :absent { return }

  if node.role is :first {
    bucket = @bucket_of(node.key)
    heir = if node.next == slot { node.next_queue } else { node.next }
    if @queue_before(slot) is some(before) {
      @nodes[before].next_queue = heir
    } else {
      @buckets[bucket] = heir
    }

    @nodes[node.next].role = :first
    @nodes[node.next].next_queue = node.next_queue
  }

  @nodes[node.previous].next = node.next
  @nodes[node.next].previous = node.previous
  @nodes[slot].role = :absent
}

// Returns the queue that comes just before this one in its bucket.
inline fn Queues.queue_before(self, first: Slot) -> Slot? {
  proved require @is_first(first)

  claim match result {
    some(before) => @is_first(before) and @nodes[before].next_queue == first
    none => @buckets[@home(first)] == first
  }

  var before: Slot? = none, next = @buckets[@bucket_of(@nodes[first].key)]
  while next is some(slot) and slot != first {
    invariant next is some(at)
      and @is_first(at)
      and @home(at) == @home(first)
      and @number(first) <= @number(at)
    invariant match before {
      some(previous) => @is_first(previous) and @nodes[previous].next_queue == next
      none => @buckets[@home(first)] == next
    }

    decreases @number(next else 0)

    (before, next) = (slot, @nodes[slot].next_queue)
  }

  before
}
