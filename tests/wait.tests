import sysring { Batch }
import ./helpers {
  collect, deliver, done, end, linked, new_ring, nop, read_some, submit, timer, with_timeout,
}

test "a wait ends as soon as enough has completed, and is free if that's already so" {
  var ring = new_ring()
  submit(edit ring, [nop(1), timer(2, 3ms), timer(3, 5ms)])
  expect ring.wait(1, 1s) and ring.now() == 0s and ring.counters.crossings == 1
  expect ring.wait(2, 1s) and ring.now() == 3ms and ring.counters.crossings == 2
  expect collect(edit ring) == [done(1, :ok), done(2, :ok)]
}

test "a wait gives up at its limit, and never turns the clock back" {
  var ring = new_ring()
  submit(edit ring, [timer(1, 5ms)])
  expect not ring.wait(1, 4ms) and ring.now() == 4ms
  expect not ring.wait(1, 2ms) and ring.now() == 4ms
  expect ring.wait(1, 5ms)
}

test "one crossing can both submit and wait" {
  var ring = new_ring(pool: 2)
  expect ring.submit_and_wait(Batch.of([nop(1), timer(2, 5ms)]).packed, 2, 1s)
  expect ring.now() == 5ms and ring.counters.crossings == 1

  expect ring.submit_and_wait(Batch.of([nop(3), nop(4), nop(5)]).packed, 9, 1s) fails :pool_full
  expect ring.now() == 5ms
}

test "a timer still fires after a wait with no limit has given up" {
  var ring = new_ring()
  submit(edit ring, [read_some(1, 0, 0, 4)])
  expect not ring.wait(1, end)
  expect ring.now() == 0s and ring.pending() == 1 and ring.counters.crossings == 2

  submit(edit ring, [timer(2, 5ms)])
  expect ring.wait(1, end) and ring.now() == 5ms
  expect collect(edit ring) == [done(2, :ok)]
}

test "a wait with no limit gives up at the last deadline that fired" {
  var ring = new_ring()
  batch = Batch.of([timer(1, 3ms), timer(2, 7ms), read_some(3, 0, 0, 4)])
  expect not ring.submit_and_wait(batch.packed, 3, end)
  expect ring.now() == 7ms and ring.counters.crossings == 1
  expect collect(edit ring) == [done(1, :ok), done(2, :ok)]

  deliver(edit ring, 0, "ping")
  expect collect(edit ring) == [done(3, :ok, 4)]
}

test "a wait with no limit ignores the deadlines of requests that have ended" {
  var ring = new_ring()
  submit(edit ring, [with_timeout(read_some(1, 0, 0, 4), 50ms), timer(2, 1s)])
  ring.advance_to(10ms)
  deliver(edit ring, 0, "ping")
  expect ring.cancel(2)
  expect collect(edit ring) == [done(1, :ok, 4), done(2, :canceled)]
  expect not ring.wait(1, end) and ring.now() == 10ms
}

test "a wait with no limit fires the deadlines that begin during it" {
  var ring = new_ring()
  submit(edit ring, [
    linked(timer(1, 2ms)),
    linked(with_timeout(read_some(2, 0, 0, 4), 3ms)),
    nop(3),
  ])

  expect not ring.wait(4, end) and ring.now() == 5ms
  expect collect(edit ring) == [done(1, :ok), done(2, :timed_out), done(3, :canceled)]
}

test "a wait with no limit ignores a deadline beyond the end of the clock" {
  var ring = new_ring()
  ring.advance_to(1ms)
  submit(edit ring, [timer(1, end)])
  expect not ring.wait(1, end) and ring.now() == 1ms and ring.pending() == 1
}

test "a wait with no limit fires a deadline at the very end of the clock, unless it was canceled" {
  var ring = new_ring()
  ring.advance_to(1us)
  submit(edit ring, [timer(1, end), timer(2, end - 1us)])
  expect ring.cancel(2)
  expect not ring.wait(2, end) and ring.now() == 1us

  submit(edit ring, [timer(3, end - 1us)])
  expect ring.wait(2, end) and ring.now() == end
  expect collect(edit ring) == [done(2, :canceled), done(3, :ok)]
  expect not ring.wait(1, end) and ring.pending() == 1
}

test "any other limit moves an idle clock, and so does advancing to the end" {
  var ring = new_ring()
  expect not ring.wait(1, 1s) and ring.now() == 1s
  expect not ring.wait(1, end - 1us) and ring.now() == end - 1us
  ring.advance_to(end)
  expect ring.now() == end
}

test "a timeout of the whole clock fires, if it starts at time 0" {
  var ring = new_ring()
  submit(edit ring, [with_timeout(read_some(1, 0, 0, 1), end)])
  expect ring.wait(1, end) and ring.now() == end and collect(edit ring) == [done(1, :timed_out)]
}
