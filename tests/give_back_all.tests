import random
import ./helpers {
  a, b, barrier, c, collect, d, deliver, done, drain, end, forward, framed, j, linked, new_ring,
  read_shared, read_some, submit, with_timeout, write,
}

test "each buffer is given back once, with no crossing if no read is waiting" {
  var ring = new_ring(shared_buffers: 3)
  submit(edit ring, [read_shared(1, a), read_shared(2, b), read_shared(3, c)])
  deliver(edit ring, a, framed(1, "a"))
  deliver(edit ring, b, framed(1, "b"))
  deliver(edit ring, c, framed(1, "c"))
  expect collect(edit ring) == [done(1, :ok, 3, 0), done(2, :ok, 3, 1), done(3, :ok, 3, 2)]

  expect ring.give_back_all() == 3
  expect ring.give_back_all() == 0
  expect not ring.give_back(1) and ring.counters.crossings == 1
}

test "waiting reads take the buffers, lowest first, in one crossing" {
  var ring = new_ring(shared_buffers: 2)
  submit(edit ring, [read_shared(1, a), read_shared(2, b), read_shared(3, c), read_shared(4, d)])
  deliver(edit ring, a, framed(1, "a"))
  deliver(edit ring, b, framed(1, "b"))
  deliver(edit ring, c, framed(1, "c"))
  deliver(edit ring, d, framed(1, "d"))
  expect collect(edit ring) == [done(1, :ok, 3, 0), done(2, :ok, 3, 1)]

  expect ring.give_back_all() == 2
  expect collect(edit ring) == [done(3, :ok, 3, 0), done(4, :ok, 3, 1)]
  expect ring.memory()[..3] == framed(1, "c") and ring.memory()[8..11] == framed(1, "d")
  expect ring.give_back_all() == 2 and ring.counters.crossings == 2
}

test "failed reads' buffers are counted, and one that was already given back isn't" {
  var ring = new_ring(shared_buffers: 3)
  submit(edit ring, [read_shared(1, a), with_timeout(read_shared(2, b), 1ms), read_shared(3, c)])
  deliver(edit ring, a, framed(1, "a"))
  deliver(edit ring, b, framed(4, "ab"))
  deliver(edit ring, c, framed(7))
  ring.advance_to(1ms)
  expect collect(edit ring)
    == [done(1, :ok, 3, 0), done(3, :too_long, 2, 2), done(2, :timed_out, 4, 1)]

  expect ring.give_back(0) and ring.give_back_all() == 2
  deliver(edit ring, d, framed(0) + framed(0) + framed(0))
  submit(edit ring, [read_shared(4, d), read_shared(5, d), read_shared(6, d)])
  expect collect(edit ring) == [done(4, :ok, 2, 1), done(5, :ok, 2, 2), done(6, :ok, 2, 0)]
}

test "a read that's partway through its message keeps its buffer" {
  var ring = new_ring(shared_buffers: 1)
  submit(edit ring, [read_shared(1, a), read_shared(2, b)])
  deliver(edit ring, a, framed(4, "ab"))
  deliver(edit ring, b, framed(1, "b"))
  expect ring.give_back_all() == 0 and ring.counters.crossings == 1

  deliver(edit ring, a, "cd")
  expect collect(edit ring) == [done(1, :ok, 6, 0)] and ring.memory()[..6] == framed(4, "abcd")
  expect ring.give_back_all() == 1 and collect(edit ring) == [done(2, :ok, 3, 0)]
  expect ring.counters.crossings == 2
}

test "a ring with no shared buffers has nothing to give back" {
  var ring = new_ring(shared_buffers: 0)
  expect ring.give_back_all() == 0 and ring.counters.crossings == 0
}

test "a completion that hasn't been collected keeps its buffer, and its report" {
  var ring = new_ring(shared_buffers: 2)
  deliver(edit ring, a, framed(1, "a") + framed(1, "b") + framed(1, "c") + framed(1, "d"))
  submit(edit ring, [read_shared(1, a), read_shared(2, a), read_shared(3, a), read_shared(4, a)])
  expect ring.give_back_all() == 0 and ring.counters.crossings == 1

  expect ring.next_completion() == done(1, :ok, 3, 0) and ring.give_back_all() == 1
  expect ring.give_back_all() == 0 and ring.counters.crossings == 2
  expect collect(edit ring) == [done(2, :ok, 3, 1), done(3, :ok, 3, 0)]
  expect ring.memory()[8..11] == framed(1, "b") and ring.memory()[..3] == framed(1, "c")
  expect ring.give_back_all() == 2 and collect(edit ring) == [done(4, :ok, 3, 0)]
}

test "a buffer that a pending forward uses is counted, but isn't free until that has ended" {
  var ring = new_ring(shared_buffers: 1, journal_size: 2)
  submit(edit ring, [linked(read_shared(1, a)), forward(2, j), read_shared(3, b)])
  deliver(edit ring, a, framed(2, "ab"))
  deliver(edit ring, b, framed(2, "yz"))
  expect collect(edit ring) == [done(1, :ok, 4, 0)] and ring.give_back_all() == 1
  expect ring.give_back_all() == 0 and not ring.give_back(0)
  expect collect(edit ring) == [] and ring.counters.crossings == 1

  expect drain(edit ring, j) == framed(2)
  expect collect(edit ring) == [done(2, :ok, 4), done(3, :ok, 4, 0)]
  expect drain(edit ring, j) == "ab"
}

test "the offers pass a read that finds no bytes, and the reads behind one that ends go on" {
  var ring = new_ring(shared_buffers: 1)
  deliver(edit ring, a, framed(0))
  deliver(edit ring, c, framed(1, "c") + "xy")
  submit(edit ring, [
    read_shared(1, a),
    read_shared(2, b),
    read_shared(3, c),
    read_some(4, c, 16, 8),
  ])
  expect collect(edit ring) == [done(1, :ok, 2, 0)] and ring.give_back_all() == 1
  expect collect(edit ring) == [done(3, :ok, 3, 0), done(4, :ok, 2)]

  // The read that's left is waiting for bytes, and not for a buffer.
  expect ring.give_back_all() == 1 and ring.counters.crossings == 2 and ring.pending() == 1
}

test "no read is left waiting while a buffer is free, and it's one crossing at most" (seed: u32) {
  var rng = random.new(seed)
  buffers = 1 + rng.below(8)
  var ring = new_ring(shared_buffers: buffers), uncollected = 0
  for _ in 0..16 {
    // Pipe d is silent, so its reads only get in the way of the offers.
    pipe = u32(rng.below(4))
    submit(edit ring, [read_shared(0, pipe)])
    if pipe != d {
      deliver(edit ring, pipe, framed(0))
      uncollected += 1
    }
  }

  silent = 16 - uncollected
  while uncollected > 0 {
    count = rng.below(min(uncollected, buffers) + 1)
    for _ in 0..count { expect ring.next_completion()?.status == :ok }
    uncollected -= count

    crossings = ring.counters.crossings
    expect ring.give_back_all() == count and ring.counters.crossings <= crossings + 1
    expect ring.pending() == silent + max(uncollected - buffers, 0)
  }
}

test "the task's own write doesn't keep a buffer, and so may send the next report" {
  var ring = new_ring(shared_buffers: 1, journal_size: 3)
  deliver(edit ring, j, [0xff, 0xff, 0xff])
  submit(edit ring, [read_shared(1, a), read_shared(2, b)])
  deliver(edit ring, a, framed(1, "A"))
  deliver(edit ring, b, framed(1, "B"))
  expect collect(edit ring) == [done(1, :ok, 3, 0)]

  submit(edit ring, [write(3, j, 0, 3)])
  expect ring.give_back_all() == 1
  expect drain(edit ring, j) == [0xff, 0xff, 0xff] and drain(edit ring, j) == framed(1, "B")
  expect collect(edit ring) == [done(2, :ok, 3, 0), done(3, :ok, 3)]
}

test "a forward that's a barrier keeps the buffer that an earlier read is waiting for" {
  var ring = new_ring(shared_buffers: 1)
  submit(edit ring, [read_shared(1, a), linked(read_shared(2, b)), barrier(forward(3, j))])
  deliver(edit ring, b, framed(1, "B"))
  deliver(edit ring, a, framed(1, "A"))
  expect collect(edit ring) == [done(2, :ok, 3, 0)] and ring.give_back_all() == 1
  expect not ring.wait(1, end)

  expect ring.cancel(1)
  expect collect(edit ring) == [done(1, :canceled), done(3, :ok, 3)]
  expect drain(edit ring, j) == framed(1, "B")
}
