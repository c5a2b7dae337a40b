test "each kind of stall has its own queue, which a read or a write can leave at any time" {
  var stalls = Stalls.new(4)
  for slot in [u32(2), 0, 3] { stalls.push(:needs_a_buffer, slot) }
  stalls.push(:is_untried, 1)
  expect stalls.first(:needs_a_buffer) == 2 and stalls.first(:is_untried) == 1

  stalls.remove(0)
  stalls.remove(2)
  stalls.remove(1)
  expect stalls.first(:needs_a_buffer) == 3 and stalls.first(:is_untried) is none
  expect stalls.has(3) and not stalls.has(2) and stalls.count == 1
}
