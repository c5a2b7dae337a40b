import random

const slot_count = 48

data Added { slot: Slot, tag: u64, place: Place }

test "a search visits a tag's oldest slot and no removed one, though rows fill up" (seed: u32) {
  var tags = Tags.new(slot_count), model = List<Added>(), rng = random.new(seed)
  tag_count = rng.between(1, 12)
  for _ in 0..300 {
    (slot, tag) = (u32(rng.below(slot_count)), u64(rng.below(tag_count)))
    if model.find_where(added => added.slot == slot) is some(at) {
      added = model.remove(at)
      tags.remove(added.tag, slot, added.place)
    } else {
      model.push(Added { slot, tag, place: tags.add(tag, slot) })
    }

    var visited = List<Slot>()
    tags.visit_candidates(tag, candidate => visited.push(candidate))
    expect visited.size <= row_size + 1
    expect visited.all(candidate => model.any(added => added.slot == candidate))
    if model.first_where(added => added.tag == tag) is some(oldest) {
      expect visited.has(oldest.slot)
    }
  }
}
