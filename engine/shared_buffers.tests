// Has slot 0 read into a buffer and complete, in this turn.
fn SharedBuffers.lend(edit self, turn: Int) -> Buffer {
  buffer = Buffer(@address_for(0) / 8)
  @take_for(0)
  expect @address_for(0) == 8 * buffer and @finish(0, turn) == buffer
  buffer
}

test "the buffer that was freed last is used first, and then the lowest that's new" {
  var shared = SharedBuffers.new(4, 8, 1)
  for turn in 0..3 { expect shared.lend(turn) == turn }

  expect shared.give_back(0, 3) and shared.give_back(2, 3)
  expect shared.lend(3) == 2 and shared.lend(4) == 0 and shared.lend(5) == 3
  expect not shared.has_free()
}

test "a buffer can be given back once, after its completion has been collected" {
  var shared = SharedBuffers.new(2, 8, 1)
  shared.take_for(0)
  expect not shared.give_back(each(-1, 0, 1, 2, 65_536), 9)
  expect shared.finish(0, 5) == 0 and not shared.give_back(0, 5)
  expect shared.give_back(0, 6) and not shared.give_back(0, 6)
}

test "a buffer is free once it's given back and its forwards have ended, in any order" {
  var shared = SharedBuffers.new(1, 8, 3)
  buffer = shared.lend(0)
  shared.keep_for(1, buffer)
  shared.keep_for(2, buffer)
  for step in each([0, 1, 2], [1, 0, 2], [2, 1, 0]) {
    expect not shared.has_free()
    expect if step == 0 { shared.give_back(0, 1) } else { shared.finish(u32(step), step) is none }
  }

  expect shared.lend(3) == buffer and not shared.has_free()
}
