import ./helpers {
  barrier, cancel, collect, deliver, done, linked, new_ring, nop, read_some, submit, timer,
  with_timeout,
}

test "a barrier waits for earlier batches, and later batches wait for it" {
  var ring = new_ring()
  submit(edit ring, [read_some(1, 0, 0, 1)])
  submit(edit ring, [barrier(timer(2, 5ms)), nop(3)])
  ring.advance_to(10ms)
  expect collect(edit ring) == []

  deliver(edit ring, 0, "a")
  submit(edit ring, [nop(4)])
  expect collect(edit ring) == [done(1, :ok, 1)]

  ring.advance_to(15ms)
  expect collect(edit ring) == [done(2, :ok), done(3, :ok), done(4, :ok)]
}

test "a running barrier defers a batch that comes after it started" {
  var ring = new_ring()
  submit(edit ring, [barrier(timer(1, 5ms))])
  submit(edit ring, [nop(2)])
  expect collect(edit ring) == []
  ring.advance_to(5ms)
  expect collect(edit ring) == [done(1, :ok), done(2, :ok)]
}

test "a failure on either side of a barrier cancels nothing" {
  var ring = new_ring()
  submit(edit ring, [
    with_timeout(read_some(1, 0, 0, 1), 1ms),
    barrier(read_some(2, 9, 0, 1)),
    nop(3),
  ])
  ring.advance_to(1ms)
  expect collect(edit ring) == [done(1, :timed_out), done(2, :bad_descriptor), done(3, :ok)]
}

test "a barrier inside a chain waits for more than its predecessor" {
  var ring = new_ring()
  submit(edit ring, [timer(1, 9ms), linked(timer(2, 1ms)), linked(barrier(nop(3))), nop(4)])
  ring.advance_to(8ms)
  expect collect(edit ring) == [done(2, :ok)]
  ring.advance_to(9ms)
  expect collect(edit ring) == [done(1, :ok), done(3, :ok), done(4, :ok)]
}

test "a cancel request waits behind a barrier, and a direct cancel doesn't" {
  var ring = new_ring()
  submit(edit ring, [read_some(1, 0, 0, 1), barrier(nop(2)), cancel(3, 1)])
  expect collect(edit ring) == []
  expect ring.cancel(1)
  expect collect(edit ring) == [done(1, :canceled), done(2, :ok), done(3, :not_found)]
}

test "a canceled barrier defers nothing, but the next one still does" {
  var ring = new_ring()
  submit(edit ring, [timer(1, 5ms), barrier(nop(2)), nop(3), barrier(nop(4)), nop(5)])
  expect ring.cancel(2)
  expect collect(edit ring) == [done(2, :canceled), done(3, :ok)]
}
