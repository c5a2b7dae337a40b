fn done(tag: u64) -> Completion { Completion { tag, status: :ok } }

test "a place stays taken until its completion is popped" {
  var queue = CompletionQueue.new(3)
  expect queue.reserve(2) and not queue.reserve(2)
  queue.post(done(1))
  expect not queue.reserve(2)
  expect queue.pop() == done(1)
  expect queue.reserve(2) and queue.room() == 0
}

test "completions keep their order as the queue wraps around" {
  var queue = CompletionQueue.new(each(2, 3, 5))
  for round in 0..u64(10) {
    expect queue.reserve(2)
    queue.post(done(2 * round))
    queue.post(done(2 * round + 1))
    expect queue.pop() == done(2 * round)
    expect queue.pop() == done(2 * round + 1)
    expect queue.pop() is none
  }
}

test "completions keep their order as a queue that's never empty wraps around" {
  var queue = CompletionQueue.new(each(2, 3, 5))
  expect queue.reserve(1)
  queue.post(done(0))
  for tag in 1..u64(20) {
    expect queue.reserve(1)
    queue.post(done(tag))
    expect queue.pop() == done(tag - 1) and queue.posted() == 1 and queue.reserved() == 0
  }
}
