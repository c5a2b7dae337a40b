// First-in, first-out queues of slots, each found by a key. A slot is in at most one of them, so
// all of the memory is set aside at the start. Every call takes constant time on average, however
// long the queues are.

import ./pool { Slot }

// A queue is a circular list. Its first slot is also in its hash bucket's list of queues.
type Node {
  key: u64 = 0,
  previous: Slot = 0,
  next: Slot = 0,
  role: Role = :absent,
  next_queue: Slot? = none,  // Only means something in a first slot.
}

type Role = absent | first | follower

pub type Queues { nodes: List<Node>, buckets: List<Slot?>, hash_shift: Int }

pub fn Queues.new(capacity: Size) -> Queues {
  require 1 <= capacity <= 1 << 32

  bits = Int(u64(capacity).bit_width())
  Queues {
    nodes: List.filled(capacity, Node {}),
    buckets: List<Slot?>.filled(1 << bits, none),
    hash_shift: 64 - bits,
  }
}

// Fibonacci hashing, which spreads out counters and aligned addresses alike.
fn Queues.bucket_of(self, key: u64) -> Int { Int((key *% 0x9e37_79b9_7f4a_7c15) >> @hash_shift) }

pub fn Queues.first(self, key: u64) -> Slot? {
  var slot = try @buckets[@bucket_of(key)]
  while @nodes[slot].key != key { slot = try @nodes[slot].next_queue }
  slot
}

pub fn Queues.has(self, slot: Slot) -> Bool { @nodes[slot].role is not :absent }

pub fn Queues.push(edit self, key: u64, slot: Slot) {
  require @nodes[slot].role is :absent

  if @first(key) is some(first) {
    last = replace(edit @nodes[first].previous, slot)
    @nodes[last].next = slot
    @nodes[slot] = Node { key, previous: last, next: first, role: :follower }
  } else {
    next_queue = replace(edit @buckets[@bucket_of(key)], slot)
    @nodes[slot] = Node { key, previous: slot, next: slot, role: :first, next_queue }
  }
}

// Takes a slot out of its queue, if it's in one.
pub fn Queues.remove(edit self, slot: Slot) {
  node = @nodes[slot]
  if node.role is :absent { return }

  @nodes[slot].role = :absent
  if node.next == slot { return @replace_in_bucket(slot, node.next_queue) }

  @nodes[node.previous].next = node.next
  @nodes[node.next].previous = node.previous
  if node.role is :first {
    @nodes[node.next].role = :first
    @nodes[node.next].next_queue = node.next_queue
    @replace_in_bucket(slot, node.next)
  }
}

// Makes whatever points to a queue's first slot point to the replacement.
fn Queues.replace_in_bucket(edit self, first: Slot, replacement: Slot?) {
  bucket = @bucket_of(@nodes[first].key)
  if @buckets[bucket] == first {
    @buckets[bucket] = replacement
    return
  }

  var before = @buckets[bucket]
  while before is some(slot) {
    before = @nodes[slot].next_queue
    if before == first {
      @nodes[slot].next_queue = replacement
      return
    }
  }

  panic("every queue is in its key's bucket")
}
