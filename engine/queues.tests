import random

const slot_count = 7

// Returns five keys, four of which share a bucket.
fn crowded_keys(queues: Queues) -> List<u64> {
  var keys: List<u64> = [1], key: u64 = 0
  while keys.size < 5 {
    if queues.bucket_of(key) == 0 { keys.push(key) }
    key += 1
  }

  keys
}

test "each key's first slot is the oldest that's still queued" (seed: u32) {
  var queues = Queues.new(slot_count), model = List<(u64, Slot)>(), rng = random.new(seed)
  keys = crowded_keys(queues)
  for _ in 0..200 {
    slot = u32(rng.below(slot_count))
    if model.any(entry => entry.1 == slot) or rng.chance(0.2) {
      queues.remove(slot)
      model.retain(entry => entry.1 != slot)
    } else {
      key = keys[rng.below(keys.size)]
      queues.push(key, slot)
      model.push((key, slot))
    }

    for key in keys {
      expect queues.first(key) == model.first_where(entry => entry.0 == key).map(entry => entry.1)
    }
  }
}
