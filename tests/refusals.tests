import sysring { Batch, Counters, Refusal }
import ./helpers { collect, deliver, done, drain, new_ring, nop, read_some, submit, write }

test "parked requests and uncollected completions both use up completion space" {
  var ring = new_ring(completions: 3)
  submit(edit ring, [read_some(1, 0, 0, 1), nop(2)])
  expect ring.room() == 1
  expect submit(edit ring, [write(3, 1, 0, 1), nop(4)]) fails :completions_full
  expect drain(edit ring, 1) == ""

  submit(edit ring, [nop(5)])
  deliver(edit ring, 0, "a")
  expect submit(edit ring, [nop(6)]) fails :completions_full
  expect collect(edit ring) == [done(2, :ok), done(5, :ok), done(1, :ok, 1)]
  expect ring.room() == 3
}

test "a batch that might not fit in the pool is refused" {
  var ring = new_ring(pool: 2)
  submit(edit ring, [read_some(1, 0, 0, 1)])
  expect submit(edit ring, [nop(2), nop(3)]) fails :pool_full
  expect ring.counters == Counters { crossings: 2, refused_batches: 1, accepted: 1, parked: 1 }
  expect ring.counters.crossings_saved() == -1
}

test "a malformed request stops the good ones before it from running" {
  var ring = new_ring(pool: 8), packed = Batch.of([write(1, 0, 0, 1), nop(2)]).packed
  expect ring.submit(packed[..63]) fails :malformed(1)
  packed[32] = 0xff
  expect ring.submit(packed) fails :malformed(1)
  expect collect(edit ring) == [] and drain(edit ring, 0) == "" and ring.room() == 8
}

test "a refusal names the request or the limit at fault" {
  expect "{Refusal.malformed(3)}" == "request 3 of the batch is malformed"
  expect "{Refusal.pool_full}".ends_with("Limits.pool")
  expect "{Refusal.completions_full}".ends_with("Limits.completions")
}
