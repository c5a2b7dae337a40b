test "a message ends where its length says, however the length arrives" (low: u8, high: u8) {
  var message = Message.new()
  expect message.end() == 2
  if each(true, false) {
    message.add([low, high])
  } else {
    message.add([low])
    expect message.end() == 2
    message.add([high])
  }

  expect message.received == 2 and message.end() == 2 + Int(low) + 256 * Int(high)
}

test "the bytes after the length don't change it" {
  var message = Message.new()
  message.add([2, 0])
  message.add([9])
  message.add([9])
  expect message.received == 4 and message.end() == 4
}
