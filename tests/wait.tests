import sysring { Batch }
import ./helpers { collect, done, nop, small_ring, submit, timer }

test "a wait ends as soon as enough has completed, and is free if that's already so" {
  var ring = small_ring()
  submit(edit ring, [nop(1), timer(2, 3ms), timer(3, 5ms)])
  expect ring.wait(1, 1s) and ring.now() == 0s and ring.counters.crossings == 1
  expect ring.wait(2, 1s) and ring.now() == 3ms and ring.counters.crossings == 2
  expect collect(edit ring) == [done(1, :ok), done(2, :ok)]
}

test "a wait gives up at its limit, and never turns the clock back" {
  var ring = small_ring()
  submit(edit ring, [timer(1, 5ms)])
  expect not ring.wait(1, 4ms) and ring.now() == 4ms
  expect not ring.wait(1, 2ms) and ring.now() == 4ms
  expect ring.wait(1, 5ms)
}

test "one crossing can both submit and wait" {
  var ring = small_ring(pool: 2)
  expect ring.submit_and_wait(Batch.of([nop(1), timer(2, 5ms)]).packed, 2, 1s)
  expect ring.now() == 5ms and ring.counters.crossings == 1

  expect ring.submit_and_wait(Batch.of([nop(3), nop(4), nop(5)]).packed, 9, 1s) fails :pool_full
  expect ring.now() == 5ms
}
