import random { Rng }

const slot_count = 7

// Returns five keys, four of which share a bucket.
fn crowded_keys(queues: Queues) -> List<u64> {
  var keys: List<u64> = [1], key: u64 = 0
  while keys.size < 5 {
    if queues.bucket_of(key) == 0 { keys.push(key) }
    key += 1
  }

  keys
}

test "each key's first slot is the oldest that's still queued" (seed: u32) {
  var queues = Queues.new(slot_count), model = List<(u64, Slot)>(), rng = random.new(seed)
  keys = crowded_keys(queues)
  for _ in 0..200 {
    slot = u32(rng.below(slot_count))
    if model.any(entry => entry.1 == slot) or rng.chance(0.2) {
      queues.remove(slot)
      model.retain(entry => entry.1 != slot)
    } else {
      key = keys[rng.below(keys.size)]
      queues.push(key, slot)
      model.push((key, slot))
    }

    for key in keys {
      expect queues.first(key) == model.first_where(entry => entry.0 == key).map(entry => entry.1)
    }
  }
}

// Returns keys that all have bucket 0. Their lowest bits are zeros, which makes a tree deep.
fn colliding_keys(queues: Queues, count: Size, zeros: Size, edit rng: Rng) -> List<u64> {
  var keys = List<u64>()
  while keys.size < count {
    key = rng.next() <<% zeros
    if queues.bucket_of(key) == 0 { keys.push(key) }
  }

  keys
}

test "every queue is found as others come and go, in a tree of any shape" (seed: u32) {
  capacity = 100
  var queues = Queues.new(capacity), model = List<(u64, Slot)>(), rng = random.new(seed)
  keys = colliding_keys(queues, rng.between(1, 150), rng.below(52), edit rng)
  for _ in 0..400 {
    (slot, key) = (u32(rng.below(capacity)), keys[rng.below(keys.size)])
    queues.remove(slot)
    model.retain(entry => entry.1 != slot)
    expect queues.first(key) == model.first_where(entry => entry.0 == key)?.1

    queues.push(key, slot)
    model.push((key, slot))
  }

  for (key, slot) in model {
    expect queues.first(key) == slot
    queues.remove(slot)
  }

  expect keys.all(key => queues.first(key) is none)
}
