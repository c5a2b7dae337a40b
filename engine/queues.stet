// First-in, first-out queues of slots, each found by a key. A slot is in at most one of them, so
// all of the memory is set aside at the start. A call's time has a fixed limit, however many
// queues there are and however long.
//
// A task chooses its own tags, so any number of keys may have the same hash. That's why the queues
// of a bucket form a digital search tree: a search takes a branch for each bit of its key, from the
// lowest up, until it meets that key.

must only panic explicitly

part proofs/queues

import ./pool { Slot }

const key_bits = 64

// A queue is a circular list, and its first slot stands for it in the tree.
type Node {
  key: u64 = 0,
  previous: Slot = 0,
  next: Slot = 0,
  role: Role = :absent,
  branches: [Slot?; 2] = [none; 2],  // These only mean something in a first slot.
}

type Role = absent | first | follower

// A list of zeros takes no pages until it's used. A node that's built in place may have stray bytes
// between its fields, and then the whole list is written.
const blank_node = Node {}

pub type Queues {
  nodes: List<Node>,
  buckets: List<Slot?>,  // The root of each tree.
  hash_shift: Int,
  depths: ProofOnly<List<Int>>,  // By slot.
} where 31 <= hash_shift <= 63 and buckets.size == 1 << (64 - hash_shift)
  claim @depths.size == @nodes.size <= 1 << 32
  claim every slot in 0..@nodes.size {
    if @nodes[slot].role is not :absent { @is_in_circle(slot) }
  }
  claim every slot in 0..@nodes.size {
    if @is_first(slot) { @is_in_tree(slot) }
  }
  claim every bucket, root in @buckets {
    if root is some(slot) {
      @is_first(slot) and @home(@key(slot)) == bucket and @depth(slot) == 0
    }
  }
  claim every slot in 0..@nodes.size, other in 0..@nodes.size {
    if @is_first(slot) and @is_first(other) and slot != other { @leads_on(slot, other) }
  }

// Where a search for a key has got to. It's at the root if there's no parent.
data Spot { key: u64, bucket: Int, parent: Slot?, depth: Size, first: Slot? }

pub spec fn Queues.capacity(self) -> Int { @nodes.size }

// The key of the queue that a slot is in.
pub spec fn Queues.key_of(self, slot: Int) -> u64? {
  if 0 <= slot < @nodes.size and @nodes[slot].role is not :absent { @nodes[slot].key } else { none }
}

// Whether no queue has more than one slot.
pub spec fn Queues.are_single(self) -> Bool {
  every node in @nodes { node.role is not :follower }
}

// With fewer bits of hash, there are fewer buckets, and their trees are deeper.
pub fn Queues.new(capacity: Size, max_hash_bits: Size = key_bits) -> Queues {
  require 1 <= capacity <= 1 << 32 and max_hash_bits >= 1

  claim result.capacity() == capacity and every slot in 0..capacity { result.key_of(slot) is none }
  claim result.are_single()

  bits = min(Int(u64(capacity).bit_width()), max_hash_bits)
  Queues {
    nodes: List.filled(capacity, blank_node),
    buckets: List<Slot?>.filled(1 << bits, none),
    hash_shift: 64 - bits,
    depths: proof_only(range_list(0, capacity)),
  }
}

// Fibonacci hashing, which spreads out counters and aligned addresses alike.
fn hash(key: u64, shift: Int) -> Int {
  require 31 <= shift <= 63

  claim 0 <= result < 1 << (64 - shift)

  Int((key *% 0x9e37_79b9_7f4a_7c15) >> shift)
}

fn Queues.bucket_of(self, key: u64) -> Int { hash(key, @hash_shift) }

// Which branch leads to the key, from a queue at this depth.
fn side_of(key: u64, depth: Size) -> Size {
  proved require depth < key_bits

  claim result == bit(key, depth)

  Size((key >> depth) & 1)
}

// Returns the spot where the key's queue is, or else where it would go.
inline fn Queues.search(self, key: u64) -> Spot {
  claim terminates
  claim @is_spot_for(result, key)
  claim if result.first is some(slot) { @key(slot) == key } else { not @has_queue(key) }

  bucket = @bucket_of(key)
  var spot = Spot { key, bucket, parent: none, depth: 0, first: @buckets[bucket] }
  while spot.first is some(slot) and @nodes[slot].key != key {
    invariant @is_spot_for(spot, key)
    invariant every other in 0..@nodes.size {
      if @is_first(other) and @key(other) == key {
        @depth(other) >= spot.depth and spot.first is not none
      }
    }

    // Whatever the keys are, a search passes no more queues than a key has bits.
    invariant spot.depth <= 64
    decreases 64 - spot.depth

    first = @nodes[slot].branches[side_of(key, spot.depth)]
    spot = Spot { ..spot, parent: slot, depth: spot.depth + 1, first }
  }

  spot
}

inline fn fill(edit nodes: [Node], edit buckets: [Slot?], spot: Spot, first: Slot?) {
  if spot.parent is some(parent) {
    nodes[parent].branches[side_of(spot.key, spot.depth - 1)] = first
  } else {
    buckets[spot.bucket] = first
  }
}

pub fn Queues.first(self, key: u64) -> Slot? {
  claim if result is some(slot) { @key_of(slot) == key and @is_first(slot) }
  claim if result is none and @are_single() {
    every slot in 0..@capacity() { @key_of(slot) != key }
  }

  claim terminates

  @search(key).first
}

pub fn Queues.has(self, slot: Slot) -> Bool {
  require slot < @nodes.size

  claim result == (@key_of(slot) is not none)

  @nodes[slot].role is not :absent
}

pub fn Queues.push(edit self, key: u64, slot: Slot) {
  require slot < @nodes.size and @nodes[slot].role is :absent

  claim @capacity() == (old self).capacity() and @key_of(slot) == key
  claim every other in 0..@capacity() {
    other == slot or @key_of(other) == (old self).key_of(other)
  }

  claim if (old self).are_single() and not (old self).has_queue(key) { @are_single() }

  spot = @search(key)
  if spot.first is some(first) {
    last = replace(edit @nodes[first].previous, slot)
    @nodes[last].next = slot
    @nodes[slot] = Node { key, previous: last, next: first, role: :follower }
  } else {
    prove every other in 0..@capacity() {
      if @is_first(other) { @ends_apart_from(spot, other) }
    } by {
      is_the_end(self, spot, other)
    }

    @nodes[slot] = Node { key, previous: slot, next: slot, role: :first }
    @depths = proof_only(@depths.with_item_at(slot, spot.depth))
    fill(edit @nodes, edit @buckets, spot, slot)
  }
}

// Takes a slot out of its queue, if it's in one.
pub fn Queues.remove(edit self, slot: Slot) {
  require slot < @nodes.size

  claim @capacity() == (old self).capacity() and @key_of(slot) is none
  claim every other in 0..@capacity() {
    other == slot or @key_of(other) == (old self).key_of(other)
  }

  claim if (old self).are_single() { @are_single() }
  claim terminates

  node = @nodes[slot]
  if node.role is :absent { return }

  if node.role is :first { @step_down(slot) }
  @nodes[node.previous].next = node.next
  @nodes[node.next].previous = node.previous
  @nodes[slot].role = :absent
}

// Takes a first slot out of its tree. Its spot goes to the next slot of its queue, or if there's
// none, to a queue at the end of its branches.
inline fn Queues.step_down(edit self, slot: Slot) {
  proved require @is_first(slot)

  claim @has_the_slots_of(old self) and not @is_first(slot)

  next = @nodes[slot].next
  if next != slot { return @hand_over(slot, next) }

  leaf = @leaf_under(slot)
  @cut_off(leaf)
  if leaf != slot { @hand_over(slot, leaf) }
}

inline fn Queues.leaf_under(self, top: Slot) -> Slot {
  proved require @is_first(top)

  claim terminates
  claim @is_leaf(result) and @is_on_the_way(top, @key(result))

  var slot = top
  while (@nodes[slot].branches[0] else @nodes[slot].branches[1]) is some(child) {
    invariant @is_first(slot) and @depth(top) <= @depth(slot) and @is_on_the_way(top, @key(slot))
    decreases key_bits - @depth(slot)

    proof fewer_bits(@key(slot), @key(child), @depth(slot), @depth(top))
    slot = child
  }

  slot
}

inline fn Queues.cut_off(edit self, leaf: Slot) {
  proved require @is_leaf(leaf)

  claim @has_the_slots_of(old self) and @depths == old @depths
  claim every slot in 0..@capacity() {
    @is_first(slot) == ((old self).is_first(slot) and slot != leaf)
  }

  key = @nodes[leaf].key
  spot = @search(key)
  proof has_one_parent(self, spot, leaf)
  @nodes[leaf].role = :follower
  fill(edit @nodes, edit @buckets, spot, none)
}

inline fn Queues.hand_over(edit self, first: Slot, heir: Slot) {
  proved require @is_first(first) and @key_of(heir) is not none and not @is_first(heir)
  proved require @is_on_the_way(first, @key(heir))
  proved require @key(heir) == @key(first) or not @has_queue(@key(heir))

  claim @has_the_slots_of(old self) and not @is_first(first)

  Node { key, branches, .. } = @nodes[first]
  spot = @search(key)
  proof has_one_parent(self, spot, first)
  proof take_the_same_way(key, @key(heir), spot.depth)
  @nodes[first].role = :follower
  (@nodes[heir].role, @nodes[heir].branches) = (:first, branches)
  @depths = proof_only(@depths.with_item_at(heir, spot.depth))
  fill(edit @nodes, edit @buckets, spot, heir)
}
