test "descriptors keep their order when a queue that has wrapped around grows" {
  var queue = ReadyQueue.new()
  queue.grow()
  for descriptor in [u32(1), 2] { queue.push(descriptor) }
  expect queue.pop() == 1
  queue.push(3)
  queue.grow()
  queue.push(4)
  expect queue.get(2) == 4 and queue.get(3) is none
  expect List.filled_by(4, _ => queue.pop()) == [some(2), some(3), some(4), none]
}
