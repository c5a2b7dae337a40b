import random

const slot_count = 7

data Waiter { slot: Slot, line: Line }

test "each line's first request is its oldest, though lines share cells" (seed: u32) {
  var lines = Lines.new(slot_count), model = List<Waiter>(), rng = random.new(seed)
  all = [u32(0), 4, 8, 1 << 31, u32.max_value()].flat_map(descriptor => {
    [false, true].map(is_for_writes => Line { descriptor, is_for_writes })
  })

  var last_lines = [all[0]; slot_count]
  for _ in 0..200 {
    slot = u32(rng.below(slot_count))
    if model.find_where(waiter => waiter.slot == slot) is some(at) {
      waiter = model.remove(at)
      lines.remove(waiter.line, slot)
    } else if rng.chance(0.1) {
      lines.remove(last_lines[slot], slot)
    } else {
      line = all[rng.below(all.size)]
      last_lines[slot] = line
      lines.push(line, slot)
      model.push(Waiter { slot, line })
    }

    for line in all {
      expect lines.first(line, found => last_lines[found])
        == model.first_where(waiter => waiter.line == line)?.slot
    }
  }
}
