import random { Rng }

const slot_count = 40

data Deadline { slot: Slot, at: Int }

// The bits set the scale, so that every level is used. Multiples of a power of two often tie, and
// sit at the edges of buckets.
fn random_time(edit rng: Rng, now: Int, bits: Int) -> Int {
  step = 1 << rng.below(bits)
  min(now.round_up(step) + rng.below(3) * step + rng.below(2), 1 << 61)
}

test "the clock stops at each deadline that a search finds, oldest first" (seed: u32) {
  var deadlines = Deadlines.new(slot_count), model = List<Deadline>(), rng = random.new(seed)
  var segments = List.filled(slot_count, Segment {})
  bits = rng.between(1, 60)
  for _ in 0..300 {
    slot = u32(rng.below(slot_count))
    time = random_time(edit rng, deadlines.now, bits)
    if rng.chance(0.2) {
      next = model.map(deadline => deadline.at).filter(at => at <= time).min()
      expect deadlines.advance(edit segments, time) == (next is not none)
      expect deadlines.now == (next else time)
    } else if model.any(deadline => deadline.slot == slot) or rng.chance(0.1) {
      deadlines.remove(edit segments[slot], proof_only(slot))
      model.retain(deadline => deadline.slot != slot)
    } else {
      deadlines.add(edit segments, slot, time)
      model.push(Deadline { slot, at: time })
    }

    expect deadlines.reachable == model.count(deadline => deadline.at <= 1 << 60)
    expect deadlines.due() == model.first_where(deadline => deadline.at == deadlines.now)?.slot
    if deadlines.due() is some(due) and rng.chance(0.8) {
      deadlines.remove(edit segments[due], proof_only(due))
      model.retain(deadline => deadline.slot != due)
    }
  }

  for deadline in model.sorted_by(deadline => deadline.at) {
    expect deadlines.advance(edit segments, 1 << 61) and deadlines.now == deadline.at
    expect deadlines.due() == deadline.slot
    deadlines.remove(edit segments[deadline.slot], proof_only(deadline.slot))
  }

  expect not deadlines.advance(edit segments, 1 << 61)
}

test "deadlines keep their order though their holes are packed away many times" (seed: u32) {
  count = 300
  var deadlines = Deadlines.new(count), model = List<Deadline>(), rng = random.new(seed)
  var segments = List.filled(count, Segment {})
  times = List.filled_by(rng.between(1, 5), _ => rng.below(1 << rng.below(30)))
  for _ in 0..3000 {
    slot = u32(rng.below(count))
    deadlines.remove(edit segments[slot], proof_only(slot))
    if model.find_where(deadline => deadline.slot == slot) is some(at) { model.remove(at) }

    at = times[rng.below(times.size)] + rng.below(3)
    deadlines.add(edit segments, slot, at)
    model.push(Deadline { slot, at })
    expect deadlines.now == 0
  }

  for deadline in model.sorted_by(deadline => deadline.at) {
    expect deadlines.advance(edit segments, 1 << 61) and deadlines.now == deadline.at
    expect deadlines.due() == deadline.slot
    deadlines.remove(edit segments[deadline.slot], proof_only(deadline.slot))
  }

  expect not deadlines.advance(edit segments, 1 << 61)
  expect deadlines.seals_left == Deadlines.new(count).seals_left
}

test "there are enough chunks for one slot to leave a hole in every bucket, again and again" {
  var deadlines = Deadlines.new(1), segments = [Segment {}]
  for _ in 0..3 * chunk_size {
    for bucket in 0..bucket_count - 62 {
      at = (bucket % buckets_per_level) << (bucket / buckets_per_level * wheel.digit_bits)
      deadlines.add(edit segments, 0, at)
      deadlines.remove(edit segments[0], proof_only(0))
    }
  }

  expect not deadlines.advance(edit segments, 1 << 61)
}
