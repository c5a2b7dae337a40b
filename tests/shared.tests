import runtime
import sim
import tasks
import ./helpers {
  a, b, barrier, c, cancel, collect, deliver, done, drain, forward, framed, j, linked, new_ring,
  nop, read_shared, read_some, submit, timer, with_timeout,
}

test "reads take buffers as their bytes come, and wait when there are none" {
  var ring = new_ring(shared_buffers: 2)
  submit(edit ring, [read_shared(1, a), read_shared(2, b), read_shared(3, c)])
  deliver(edit ring, b, framed(1, "b"))
  deliver(edit ring, a, framed(1, "a"))
  deliver(edit ring, c, framed(1, "c"))
  expect not ring.give_back(1)
  expect collect(edit ring) == [done(2, :ok, 3, 0), done(1, :ok, 3, 1)]

  expect ring.give_back(1) and collect(edit ring) == [done(3, :ok, 3, 1)]
  expect ring.memory()[8..11] == framed(1, "c")
  expect ring.give_back(0) and not ring.give_back(0) and not ring.give_back(2)
  expect ring.counters.crossings == 2
}

test "a buffer that's given back stays in use until its last forward has ended" {
  var ring = new_ring(shared_buffers: 1, journal_size: 2)
  submit(edit ring, [
    linked(read_shared(1, a)),
    linked(forward(2, j)),
    forward(3, c),
    read_shared(4, b),
  ])
  deliver(edit ring, a, framed(2, "ab"))
  deliver(edit ring, b, framed(1, "z"))
  expect collect(edit ring) == [done(1, :ok, 4, 0)]
  expect ring.give_back(0) and ring.counters.crossings == 1
  expect ring.cancel(3) and collect(edit ring) == [done(3, :canceled)]

  expect drain(edit ring, j) == framed(2)
  expect collect(edit ring) == [done(2, :ok, 4), done(4, :ok, 3, 0)]
  expect drain(edit ring, j) == "ab"
}

test "a read times out with its buffer, or while it waits for one" {
  var ring = new_ring(shared_buffers: 1)
  submit(edit ring, [
    linked(with_timeout(read_shared(1, a), 5ms)),
    forward(2, j),
    with_timeout(read_shared(3, b), 3ms),
    read_some(4, b, 16, 8),
  ])

  deliver(edit ring, a, framed(4, "ab"))
  deliver(edit ring, b, framed(1, "z"))
  ring.advance_to(3ms - 1us)
  expect collect(edit ring) == []
  ring.advance_to(3ms)
  expect collect(edit ring) == [done(3, :timed_out), done(4, :ok, 3)]
  ring.advance_to(5ms)
  expect collect(edit ring) == [done(1, :timed_out, 4, 0), done(2, :canceled)]
  expect ring.memory()[..4] == framed(4, "ab") and drain(edit ring, j) == []
}

test "a buffer is offered to reads in the order that they began to wait" {
  var ring = new_ring(shared_buffers: 1)
  deliver(edit ring, a, framed(1, "a"))
  submit(edit ring, [read_shared(1, a), read_shared(2, b), read_shared(3, c), read_shared(4, a)])
  deliver(edit ring, a, framed(1, "d"))
  deliver(edit ring, c, framed(1, "c"))
  for tag in [u64(1), 3, 4] {
    expect collect(edit ring) == [done(tag, :ok, 3, 0)] and ring.give_back(0)
  }

  expect ring.counters.crossings == 3 and ring.pending() == 1
  expect ring.interrupt((edit pipes) => pipes.close(b))
  expect collect(edit ring) == [done(2, :closed)]
}

test "a shared read fails at once if there are no buffers, or they can't hold a length" {
  var without = new_ring(shared_buffers: 0)
  var tiny = new_ring(shared_buffers: 2, shared_size: each(0, 1))
  submit(edit without, [read_shared(1, a)])
  submit(edit tiny, [read_shared(1, a)])
  expect collect(edit without) == [done(1, :bad_address)] and not without.give_back(0)
  expect collect(edit tiny) == [done(1, :too_long)] and not tiny.give_back(0)
}

test "a message that's too long still lends its buffer" {
  var ring = new_ring(shared_buffers: 2)
  deliver(edit ring, a, framed(7, "abcdefg"))
  submit(edit ring, [linked(read_shared(1, a)), forward(2, j)])
  expect collect(edit ring) == [done(1, :too_long, 2, 0), done(2, :canceled)] and ring.give_back(0)
}

test "the shared buffers have to fit in the memory" {
  expect new_ring(shared_buffers: 8, shared_size: 8).room() == 16
  expect new_ring(shared_buffers: 0, shared_size: 1 << 32).room() == 16

  (count, size) = each((13, 5), (1, 65), (65_535, 1 << 32))
  sim.allow_panics(1)
  expect (tasks.isolated(() => new_ring(shared_buffers: count, shared_size: size).room()) catch _ {
    0
  }) == 0

  expect runtime.last_stop()?.message == "the shared buffers don't fit in Limits.memory"
}

test "the reads behind one that waits for a buffer go on when it's canceled, as is the next" {
  var ring = new_ring(shared_buffers: 1)
  deliver(edit ring, a, framed(0))
  deliver(edit ring, b, "xyz")
  submit(edit ring, [read_shared(1, a), read_shared(2, b)])
  submit(edit ring, List.filled_by(3, i => read_some(u64(3 + i), b, u32(16 + i), 1)))
  expect collect(edit ring) == [done(1, :ok, 2, 0)]

  submit(edit ring, [cancel(6, 2), cancel(7, 3)])
  expect collect(edit ring) == [
    done(2, :canceled),
    done(6, :ok),
    done(3, :canceled),
    done(7, :ok),
    done(4, :ok, 1),
    done(5, :ok, 1),
  ]
}

test "a forward keeps its buffer behind a timer or a barrier, but a later read's doesn't" {
  var ring = new_ring(shared_buffers: 1)
  deliver(edit ring, a, framed(1, "a"))
  submit(edit ring, [
    linked(read_shared(1, a)),
    linked(each(timer(2, 1ms), barrier(timer(2, 1ms)))),
    linked(forward(3, j)),
    linked(read_shared(4, a)),
    forward(5, j),
  ])

  deliver(edit ring, a, framed(1, "b"))
  expect collect(edit ring) == [done(1, :ok, 3, 0)] and ring.give_back(0)
  ring.advance_to(1ms)
  expect collect(edit ring) == [done(2, :ok), done(3, :ok, 3), done(4, :ok, 3, 0), done(5, :ok, 3)]
  expect drain(edit ring, j) == framed(1, "a") + framed(1, "b")
}

test "a freed buffer is offered after requests that can start, and before a descriptor goes on" {
  var ring = new_ring(shared_buffers: 2, journal_size: 4)
  deliver(edit ring, j, "full")
  deliver(edit ring, a, framed(0) + framed(0))
  deliver(edit ring, b, framed(0))
  submit(edit ring, [
    linked(read_shared(1, a)),
    linked(forward(2, j)),
    nop(3),
    linked(read_shared(4, a)),
    forward(5, j),
    read_shared(6, b),
  ])

  expect collect(edit ring).size == 2 and ring.give_back(0) and ring.give_back(1)
  expect drain(edit ring, j) == "full"
  expect collect(edit ring) == [done(2, :ok, 2), done(3, :ok), done(6, :ok, 2, 0), done(5, :ok, 2)]
}

test "a new read doesn't pass those that are waiting, though a buffer has just been freed" {
  var ring = new_ring(shared_buffers: 1)
  for pipe in [a, b, c] { deliver(edit ring, pipe, framed(0)) }
  submit(edit ring, [
    linked(read_shared(1, a)),
    linked(timer(2, 1s)),
    forward(3, j),
    read_shared(4, b),
  ])
  expect collect(edit ring) == [done(1, :ok, 2, 0)] and ring.give_back(0)

  submit(edit ring, [cancel(5, 3), read_shared(6, c)])
  expect collect(edit ring) == [done(3, :canceled), done(5, :ok), done(4, :ok, 2, 0)]
  expect ring.give_back(0) and collect(edit ring) == [done(6, :ok, 2, 0)]
}

test "the reads behind one that waited for a buffer go on once it has had its message" {
  var ring = new_ring(shared_buffers: 1)
  deliver(edit ring, a, framed(0) + framed(1, "a") + "xy")
  submit(edit ring, [read_shared(1, a), read_shared(2, a), read_some(3, a, 16, 8)])
  expect collect(edit ring) == [done(1, :ok, 2, 0)] and ring.give_back(0)
  expect collect(edit ring) == [done(2, :ok, 3, 0), done(3, :ok, 2)]
}

test "a forward of a later read doesn't keep a shared buffer" {
  var ring = new_ring(shared_buffers: 1)
  deliver(edit ring, a, framed(0) + framed(0))
  between = List.filled(each(0..4), linked(nop(0)))
  submit(
    edit ring,
    [linked(read_shared(1, a))] + between + [linked(read_some(2, b, 16, 8)), forward(3, j)],
  )
  submit(edit ring, [read_shared(4, a)])
  expect collect(edit ring).first() == done(1, :ok, 2, 0) and ring.give_back(0)
  expect collect(edit ring) == [done(4, :ok, 2, 0)]
}

test "a request's own buffer may point into the shared ones" {
  var ring = new_ring(shared_buffers: 1)
  deliver(edit ring, a, framed(1, "a") + "xyz")
  submit(edit ring, [read_shared(1, a), read_some(2, a, 0, 8)])
  expect collect(edit ring) == [done(1, :ok, 3, 0), done(2, :ok, 3)] and ring.memory()[..3] == "xyz"
}

test "a truck that goes silent within a message keeps its buffer until its read ends" {
  var ring = new_ring(shared_buffers: 1)
  submit(edit ring, [read_shared(1, a), with_timeout(read_shared(2, b), 1s)])
  deliver(edit ring, a, [4])
  deliver(edit ring, b, framed(1, "B"))
  ring.advance_to(1s)
  expect collect(edit ring) == [done(2, :timed_out)] and ring.give_back_all() == 0

  expect ring.cancel(1) and collect(edit ring) == [done(1, :canceled, 1, 0)]
  expect drain(edit ring, b) == framed(1, "B")
}
