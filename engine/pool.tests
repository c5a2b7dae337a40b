type Step = add | remove(u8)

test "the pool keeps its deferred segments in order as slots are reused" (steps: List<Step>) {
  var pool = Pool.new(5), slots = List<Slot>(), sequences = List<Int>()
  for sequence, step in steps {
    match step {
      :add => if slots.size < 5 {
        slot = pool.add(sequence)
        pool.defer(slot, false)
        slots.push(slot)
        sequences.push(sequence)
      }
      :remove(pick) => if not slots.is_empty() {
        at = Int(pick) % slots.size
        expect pool.remove(slots.remove(at)) is none
        _ = sequences.remove(at)
      }
    }

    expect pool.used == slots.size and slots.all(slot => slot < 5)
    expect pool.oldest_deferred == slots.first() and pool.newest_deferred == slots.last()
    for at, slot in slots {
      joint = pool.joint(slot)
      expect pool.segments[slot].sequence == sequences[at]
      expect joint.older_deferred == slots.get(at - 1) and joint.newer_deferred == slots.get(at + 1)
    }
  }
}

test "a follower keeps a call exactly, or says that it can't" {
  operand = each(u64(0), (1 << 48) - 1, 1 << 48, u64.max_value())
  expiry = each(calls.no_expiry, 0, (1 << 31) - 1, 1 << 31, 1 << 60)
  call = Call { tag: u64.max_value(), operand, descriptor: u32.max_value(), expiry }
  expect Follower.can_store(call) == (operand < 1 << 48 and expiry < 1 << 31)
  if Follower.can_store(call) {
    var follower = Follower {}
    follower.store(:read, call, 0)
    expect follower.call() == call
  }
}
