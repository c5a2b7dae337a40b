import ./helpers {
  collect, deliver, done, end, linked, new_ring, nop, read_exact, read_some, submit, timer,
  with_timeout, write,
}

test "timers fire at their times, and in the order that they started if they tie" {
  var ring = new_ring()
  submit(edit ring, [timer(1, 7ms), timer(2, 5ms), timer(3, 5ms), timer(4, 0s)])
  ring.advance_to(5ms - 1us)
  expect collect(edit ring) == [done(4, :ok)]
  ring.advance_to(5ms)
  expect collect(edit ring) == [done(2, :ok), done(3, :ok)]
  ring.advance_to(1h)
  expect collect(edit ring) == [done(1, :ok)] and ring.now() == 1h
}

test "linked timers add up, however coarsely the clock moves" {
  var ring = new_ring()
  submit(edit ring, [linked(timer(1, 3ms)), timer(2, 3ms), timer(3, 7ms), timer(4, 5ms)])
  ring.advance_to(7ms)
  expect collect(edit ring).map(completion => completion.tag) == [1, 4, 2, 3]
}

test "a timeout reports the bytes so far, cancels the chain, and leaves later bytes alone" {
  var ring = new_ring()
  submit(edit ring, [
    linked(with_timeout(read_exact(1, 0, 0, 4), 5ms)),
    nop(2),
    read_some(3, 0, 8, 4),
  ])
  deliver(edit ring, 0, "ab")
  ring.advance_to(5ms)
  expect collect(edit ring) == [done(1, :timed_out, 2), done(2, :canceled), done(3, :out_of_step)]

  submit(edit ring, [read_some(4, 0, 8, 4)])
  deliver(edit ring, 0, "cd")
  expect collect(edit ring) == [done(4, :ok, 2)]
  expect ring.memory()[..4] == "ab\0\0" and ring.memory()[8..10] == "cd"
}

test "a timeout begins when its request starts" {
  var ring = new_ring()
  submit(edit ring, [linked(timer(1, 10ms)), with_timeout(read_some(2, 0, 0, 1), 5ms)])
  ring.advance_to(15ms - 1us)
  expect collect(edit ring) == [done(1, :ok)]
  ring.advance_to(15ms)
  expect collect(edit ring) == [done(2, :timed_out)]
}

test "an old timeout doesn't hit the request that reuses its slot" {
  var ring = new_ring(pool: 1)
  submit(edit ring, [with_timeout(read_some(1, 0, 0, 1), 5ms)])
  deliver(edit ring, 0, "a")
  submit(edit ring, [read_some(2, 0, 0, 1)])
  ring.advance_to(1s)
  expect collect(edit ring) == [done(1, :ok, 1)] and ring.pending() == 1
}

test "a timeout of zero takes what its own batch provides, and doesn't wait" {
  var ring = new_ring()
  submit(edit ring, [
    with_timeout(read_some(1, 0, 0, 1), 0s),
    with_timeout(read_some(2, 1, 0, 1), 0s),
    write(3, 1, 8, 1),
  ])

  expect collect(edit ring) == [done(3, :ok, 1), done(2, :ok, 1), done(1, :timed_out)]
}

test "a timer times out only if its timeout is shorter" {
  var ring = new_ring()
  submit(edit ring, [with_timeout(timer(1, 5ms), 5ms), with_timeout(timer(2, 5ms), 4ms)])
  ring.advance_to(5ms)
  expect collect(edit ring) == [done(2, :timed_out), done(1, :ok)]
}

test "a deadline past the end of the clock doesn't fire early" {
  var ring = new_ring()
  ring.advance_to(1us)
  submit(edit ring, [timer(1, end), timer(2, end - 1us)])
  ring.advance_to(end)
  expect collect(edit ring) == [done(2, :ok)] and ring.pending() == 1
}
