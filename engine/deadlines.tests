import random { Rng }

const slot_count = 40

data Deadline { slot: Slot, at: Int }

// The bits set the scale, so that every level is used. Multiples of a power of two often tie, and
// sit at the edges of buckets.
fn random_time(edit rng: Rng, now: Int, bits: Int) -> Int {
  step = 1 << rng.below(bits)
  min(now.round_up(step) + rng.below(3) * step + rng.below(2), 1 << 61)
}

test "the clock stops at each deadline that a search finds, oldest first" (seed: u32) {
  var deadlines = Deadlines.new(slot_count), model = List<Deadline>(), rng = random.new(seed)
  bits = rng.between(1, 60)
  for _ in 0..300 {
    slot = u32(rng.below(slot_count))
    time = random_time(edit rng, deadlines.now, bits)
    if rng.chance(0.2) {
      next = model.map(deadline => deadline.at).filter(at => at <= time).min()
      expect deadlines.advance(time) == (next is not none)
      expect deadlines.now == (next else time)
    } else if model.any(deadline => deadline.slot == slot) or rng.chance(0.1) {
      deadlines.remove(slot)
      model.retain(deadline => deadline.slot != slot)
    } else {
      deadlines.add(slot, time)
      model.push(Deadline { slot, at: time })
    }

    expect deadlines.due() == model.first_where(deadline => deadline.at == deadlines.now)?.slot
    if deadlines.due() is some(due) and rng.chance(0.8) {
      deadlines.remove(due)
      model.retain(deadline => deadline.slot != due)
    }
  }

  for deadline in model.sorted_by(deadline => deadline.at) {
    expect deadlines.advance(1 << 61) and deadlines.now == deadline.at
    expect deadlines.due() == deadline.slot
    deadlines.remove(deadline.slot)
  }

  expect not deadlines.advance(1 << 61)
}
