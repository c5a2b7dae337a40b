// The shape of the queues' circles and trees, and why a search can't miss a queue.

part of queues

spec fn Queues.is_first(self, slot: Int) -> Bool {
  0 <= slot < @nodes.size and @nodes[slot].role is :first
}

spec fn Queues.key(self, slot: Int) -> u64 { @nodes.get(slot)?.key else 0 }

spec fn Queues.depth(self, slot: Int) -> Int { @depths.get(slot) else 0 }

spec fn Queues.branch(self, slot: Int, side: Int) -> Slot? {
  try (try @nodes.get(slot)).branches.get(side)
}

spec fn Queues.home(self, key: u64) -> Int {
  if 31 <= @hash_shift <= 63 { hash(key, @hash_shift) } else { 0 }
}

spec fn Queues.is_in_circle(self, slot: Int) -> Bool {
  node = @nodes.get(slot) else return false
  @key_of(node.next) == node.key
    and @nodes[node.next].previous == slot
    and @key_of(node.previous) == node.key
    and @nodes[node.previous].next == slot
}

spec fn Queues.is_in_tree(self, slot: Int) -> Bool {
  0 <= @depth(slot) <= key_bits
    and @buckets.get(@home(@key(slot))) is some(some(_))
    and @has_sound_branch(slot, 0)
    and @has_sound_branch(slot, 1)
}

spec fn Queues.has_sound_branch(self, slot: Int, side: Int) -> Bool {
  if @branch(slot, side) is some(child) {
    @is_first(child)
      and @depth(child) == @depth(slot) + 1
      and @is_on_the_way(slot, @key(child))
      and bit(@key(child), @depth(slot)) == side
  }
}

// Whether a search for the key could come to this slot.
spec fn Queues.is_on_the_way(self, slot: Int, key: u64) -> Bool {
  @home(@key(slot)) == @home(key)
    and low_bits(@key(slot), @depth(slot)) == low_bits(key, @depth(slot))
}

// A search for the other queue doesn't end at this one.
spec fn Queues.leads_on(self, slot: Int, other: Int) -> Bool {
  @key(slot) != @key(other)
    and if @depth(slot) <= @depth(other) and @is_on_the_way(slot, @key(other)) {
      @depth(slot) < @depth(other) and @branch(slot, bit(@key(other), @depth(slot))) is not none
    }
}

// Whether a search for the key comes to this spot.
spec fn Queues.is_spot_for(self, spot: Spot, key: u64) -> Bool {
  spot.key == key and spot.bucket == @home(key) and spot.depth <= key_bits and match spot.parent {
    some(parent) => @is_first(parent)
      and @is_on_the_way(parent, key)
      and spot.depth == @depth(parent) + 1
      and spot.first == @branch(parent, bit(key, @depth(parent)))
    none => spot.depth == 0 and @buckets.get(@home(key)) == some(spot.first)
  }
}

// Another queue isn't at or below this empty spot, and if it's above it, then it leads on to it.
spec fn Queues.ends_apart_from(self, spot: Spot, other: Int) -> Bool {
  (key, depth) = (@key(other), @depth(other))
  (if depth >= spot.depth and @home(key) == spot.bucket {
    low_bits(key, spot.depth) != low_bits(spot.key, spot.depth)
  })
    and if @is_on_the_way(other, spot.key) {
      depth < spot.depth
        and (spot.parent == other or @branch(other, bit(spot.key, depth)) is not none)
    }
}

spec fn Queues.is_leaf(self, slot: Int) -> Bool {
  @is_first(slot) and @branch(slot, 0) is none and @branch(slot, 1) is none
}

spec fn Queues.has_queue(self, key: u64) -> Bool {
  any slot in 0..@nodes.size { @is_first(slot) and @key(slot) == key }
}

spec fn Queues.has_the_slots_of(self, before: Queues) -> Bool {
  @capacity() == before.capacity()
    and every slot in 0..@capacity() { @key_of(slot) == before.key_of(slot) }
}

spec fn bit(key: u64, position: Int) -> Int {
  opaque

  claim 0 <= result <= 1

  if 0 <= position < key_bits { Int((key >> position) & 1) } else { 0 }
}

spec fn low_bits(key: u64, count: Int) -> u64 {
  opaque

  claim if count == 0 { result == 0 }
  claim if count == key_bits { result == key }

  if 0 <= count < key_bits { key & ~(u64.max_value() <<% count) } else { key }
}

proof fn one_more_bit(key: u64, other: u64, position: Int) {
  about low_bits(key, position), low_bits(other, position)

  require 0 <= position < key_bits

  claim (low_bits(key, position + 1) == low_bits(other, position + 1))
    == (low_bits(key, position) == low_bits(other, position)
      and bit(key, position) == bit(other, position))
}

proof fn fewer_bits(key: u64, other: u64, count: Int, fewer: Int) {
  require 0 <= fewer <= count <= key_bits and low_bits(key, count) == low_bits(other, count)
  decreases count

  claim low_bits(key, fewer) == low_bits(other, fewer)

  // A user's release can't find this proof unless it drops one bit at a time.
  if fewer < count {
    one_more_bit(key, other, count - 1)
    fewer_bits(key, other, count - 1, fewer)
  }
}

proof fn take_the_same_way(key: u64, other: u64, count: Int) {
  require 0 <= count <= key_bits and low_bits(key, count) == low_bits(other, count)

  claim every position in 0..count {
    low_bits(key, position) == low_bits(other, position)
      and bit(key, position) == bit(other, position)
  } by {
    fewer_bits(key, other, count, position + 1)
  }
}

// A queue is in just one spot.
proof fn has_one_parent(queues: Queues, spot: Spot, slot: Slot) {
  require queues.is_spot_for(spot, queues.key(slot)) and spot.first == slot

  claim queues.is_first(slot) and queues.depth(slot) == spot.depth
  claim every other in 0..queues.capacity(), side in 0..2 {
    if queues.is_first(other) and queues.branch(other, side) == slot {
      spot.parent == other and side == bit(spot.key, spot.depth - 1)
    }
  }
}

proof fn is_the_end(queues: Queues, spot: Spot, other: Int) {
  require queues.is_spot_for(spot, spot.key) and spot.first is none

  spec (key, depth) = (queues.key(other), queues.depth(other))

  claim if queues.is_first(other) { queues.ends_apart_from(spot, other) }

  if queues.is_first(other) and spot.parent is some(parent) {
    one_more_bit(key, spot.key, spot.depth - 1)
    if depth >= spot.depth and queues.is_on_the_way(other, spot.key) {
      fewer_bits(key, spot.key, depth, spot.depth)
    }

    if depth < spot.depth - 1 {
      fewer_bits(queues.key(parent), spot.key, spot.depth - 1, depth + 1)
    }
  }
}
