import random

// Has slot 0 read into a buffer and complete, in this turn.
fn SharedBuffers.lend(edit self, turn: Int) -> SharedBuffer {
  buffer = SharedBuffer(@address_for(0) / 8)
  @take_for(0)
  expect @address_for(0) == 8 * buffer and @finish(0, turn) == buffer
  buffer
}

test "the buffer that was freed last is used first, and then the lowest that's new" {
  var shared = SharedBuffers.new(4, 8, 1)
  for turn in 0..3 { expect shared.lend(turn) == turn }

  expect shared.give_back(0, 3) and shared.give_back(2, 3)
  expect shared.lend(3) == 2 and shared.lend(4) == 0 and shared.lend(5) == 3
  expect not shared.has_free()
}

test "a buffer can be given back once, after its completion has been collected" {
  var shared = SharedBuffers.new(2, 8, 1)
  shared.take_for(0)
  expect not shared.give_back(each(-1, 0, 1, 2, 65_536), 9)
  expect shared.finish(0, 5) == 0 and not shared.give_back(0, 5)
  expect shared.give_back(0, 6) and not shared.give_back(0, 6)
}

test "a buffer is free once it's given back and its forwards have ended, in any order" {
  var shared = SharedBuffers.new(1, 8, 3)
  buffer = shared.lend(0)
  shared.keep_for(1, buffer)
  shared.keep_for(2, buffer)
  for step in each([0, 1, 2], [1, 0, 2], [2, 1, 0]) {
    expect not shared.has_free()
    expect if step == 0 { shared.give_back(0, 1) } else { shared.finish(u32(step), step) is none }
  }

  expect shared.lend(3) == buffer and not shared.has_free()
}

test "giving back all is giving back each, from the highest down, in any group" (seed: u32) {
  var rng = random.new(seed)
  count = [1, 255, 256, 257, 512, 700][rng.below(6)]
  var shared = SharedBuffers.new(count, 8, 1), plain = SharedBuffers.new(count, 8, 1)
  var turn = 0, collected = 0
  for _ in 0..12 {
    for _ in 0..min(rng.below(2 * count), shared.free_count) {
      expect shared.lend(turn) == plain.lend(turn)
      turn += 1
    }

    collected = min(turn, collected + rng.below(if rng.chance(0.5) { 3 } else { 2 * count }))
    for _ in 0..rng.below(20) {
      number = rng.below(count)
      expect shared.give_back(number, collected) == plain.give_back(number, collected)
    }

    var expected = 0
    for number in reverse 0..count { expected += Int(plain.give_back(number, collected)) }
    expect shared.give_back_all(collected) == expected
    expect shared.states == plain.states and shared.free == plain.free
  }
}
