type Step = add | remove(u8)

test "the pool keeps its order as slots are reused" (steps: List<Step>) {
  var pool = Pool.new(5), slots = List<Slot>(), sequences = List<Int>()
  for sequence, step in steps {
    match step {
      :add => if slots.size < 5 {
        slots.push(pool.add(Pending { request: Request { tag: 0, op: :nop }, sequence }))
        sequences.push(sequence)
      }
      :remove(pick) => if not slots.is_empty() {
        at = Int(pick) % slots.size
        pool.remove(slots.remove(at))
        _ = sequences.remove(at)
      }
    }

    expect pool.room() == 5 - slots.size
    expect pool.oldest == slots.first() and pool.newest == slots.last()
    for at, slot in slots {
      expect pool.at(slot).sequence == sequences[at]
      expect pool.older(slot) == slots.get(at - 1) and pool.newer(slot) == slots.get(at + 1)
    }
  }
}
