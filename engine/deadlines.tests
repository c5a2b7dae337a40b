import random

const slot_count = 40

test "the earliest deadline is the one that a search finds" (seed: u32) {
  var deadlines = Deadlines.new(slot_count), model = List<Deadline>(), rng = random.new(seed)
  for sequence in 0..300 {
    slot = u32(rng.below(slot_count))
    if model.any(deadline => deadline.slot == slot) or rng.chance(0.1) {
      deadlines.remove(slot)
      model.retain(deadline => deadline.slot != slot)
    } else {
      deadline = Deadline { at: rng.below(20), sequence, slot }
      deadlines.add(deadline)
      model.push(deadline)
    }

    expect deadlines.earliest() == model.min_by(deadline => (deadline.at, deadline.sequence))
  }

  for deadline in model.sorted_by(deadline => (deadline.at, deadline.sequence)) {
    expect deadlines.earliest() == deadline
    deadlines.remove(deadline.slot)
  }

  expect deadlines.earliest() is none
}
