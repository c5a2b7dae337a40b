import sysring { Limits, Ring }
import ../pipes { Pipes }
import ./helpers {
  cancel, collect, deliver, done, drain, linked, new_ring, nop, read_exact, read_some, submit,
  timer, with_timeout, write,
}

test "a canceled read reports its bytes, and takes no more" {
  var ring = new_ring()
  submit(edit ring, [linked(read_exact(1, 0, 0, 4)), nop(2)])
  deliver(edit ring, 0, "ab")
  submit(edit ring, [cancel(3, 1), cancel(4, 1)])
  expect collect(edit ring)
    == [done(1, :canceled, 2), done(2, :canceled), done(3, :ok), done(4, :not_found)]

  deliver(edit ring, 0, "cd")
  expect collect(edit ring) == [] and drain(edit ring, 0) == "cd"
}

test "when bytes and a cancel come at one instant, the read completes once and no byte is lost" {
  var ring = new_ring()
  ring.memory()[8] = 'x'
  sender = [linked(timer(2, 5ms)), write(3, 0, 8, 1)]
  canceler = [linked(timer(4, 5ms)), cancel(5, 1)]
  bytes_win = each(true, false)
  submit(edit ring, [read_some(1, 0, 0, 1)])
  submit(edit ring, if bytes_win { sender } else { canceler })
  submit(edit ring, if bytes_win { canceler } else { sender })
  ring.advance_to(5ms)

  rivals = collect(edit ring).filter(completion => completion.tag is 1 | 5)
  if bytes_win {
    expect rivals == [done(1, :ok, 1), done(5, :not_found)]
    expect ring.memory()[0] == 'x' and drain(edit ring, 0) == ""
  } else {
    expect rivals == [done(1, :canceled), done(5, :ok)]
    expect ring.memory()[0] == 0 and drain(edit ring, 0) == "x"
  }
}

test "a read that's canceled after its bytes are written, but before it's resumed, leaves them" {
  var ring = new_ring()
  ring.memory()[8] = 'x'
  submit(edit ring, [with_timeout(read_some(1, 0, 0, 1), 0s), write(2, 0, 8, 1), cancel(3, 1)])
  expect collect(edit ring) == [done(2, :ok, 1), done(1, :canceled), done(3, :ok)]
  expect ring.memory()[0] == 0 and drain(edit ring, 0) == "x"
}

test "canceling the middle of a chain leaves its start running, and linked to nothing" {
  var ring = new_ring()
  submit(edit ring, [linked(timer(1, 5ms)), linked(nop(2)), nop(3), timer(4, 9ms), cancel(5, 2)])
  expect collect(edit ring) == [done(2, :canceled), done(3, :canceled), done(5, :ok)]

  expect ring.cancel(1)
  ring.advance_to(9ms)
  expect collect(edit ring) == [done(1, :canceled), done(4, :ok)]
}

test "of requests that share a tag, the oldest is canceled" {
  var ring = new_ring()
  submit(edit ring, [read_some(1, 0, 0, 1), read_some(1, 1, 0, 2), cancel(2, 1)])
  deliver(edit ring, 1, "ab")
  expect collect(edit ring) == [done(1, :canceled), done(2, :ok), done(1, :ok, 2)]
}

test "a cancel can't hit itself or a later request" {
  var ring = new_ring()
  submit(edit ring, [linked(timer(1, 1ms)), cancel(2, each(2, 3)), timer(3, 2ms)])
  ring.advance_to(2ms)
  expect collect(edit ring) == [done(1, :ok), done(2, :not_found), done(3, :ok)]
}

test "a direct cancel clears a ring that's too full for a cancel request" {
  var ring = new_ring(1, 1)
  submit(edit ring, [read_some(1, 0, 0, 1)])
  expect submit(edit ring, [cancel(2, 1)]) fails :pool_full
  expect ring.cancel(1) and not ring.cancel(1)
  expect collect(edit ring) == [done(1, :canceled)]
  expect ring.room() == 1 and ring.counters.crossings == 4
}

// Multiples of a large Fibonacci number all have nearly the same Fibonacci hash.
test "tags that hash alike don't slow a large ring down" {
  count = 100_000
  tags = List.filled_by(count, i => u64(i) * 2_971_215_073)
  var ring = Ring.new(Pipes.new(), Limits { pool: count, completions: count, memory: 0 })
  submit(edit ring, tags.map(tag => timer(tag, 1s)))
  for tag in tags { expect ring.cancel(tag) }
  expect collect(edit ring) == tags.map(tag => done(tag, :canceled))
}
