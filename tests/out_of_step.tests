import sysring { Delay, Request }
import ./helpers {
  a, b, c, cancel, collect, deliver, done, drain, forward, j, linked, new_ring, read_exact,
  read_message, read_shared, read_some, submit, timer, with_timeout, write,
}

// A shared read with this tag, and its forward to the journal with the next.
fn chain(
  tag: u64,
  uplink: u32,
  read_timeout: Delay? = none,
  forward_timeout: Delay? = none,
) -> List<Request> {
  [
    Request { ..linked(read_shared(tag, uplink)), timeout: read_timeout },
    Request { ..forward(tag + 1, j), timeout: forward_timeout },
  ]
}

test "the rest of a message that's too long isn't journaled as a report" {
  var ring = new_ring(shared_buffers: 3)
  submit(edit ring, chain(1, a) + chain(3, a))
  deliver(edit ring, a, [7, 0, 0, 0, 1, 2, 3, 4, 5])
  expect collect(edit ring)
    == [done(1, :too_long, 2, 0), done(2, :canceled), done(3, :out_of_step), done(4, :canceled)]
  expect drain(edit ring, j) == [] and drain(edit ring, a) == [0, 0, 1, 2, 3, 4, 5]
}

test "the rest of a message can be skipped as soon as its read's failure has been collected" {
  var ring = new_ring(shared_buffers: 3)
  submit(edit ring, chain(1, a, read_timeout: 1ms))
  deliver(edit ring, a, [4, 0, 9])
  ring.advance_to(1ms)
  deliver(edit ring, a, [3, 0, 7, 2, 0, 5, 6])
  submit(edit ring, chain(3, a))
  expect ring.next_completion() == done(1, :timed_out, 3, 0)

  submit(edit ring, [linked(read_exact(5, a, 32, 3))] + chain(6, a))
  expect collect(edit ring) == [
    done(2, :canceled),
    done(3, :out_of_step),
    done(4, :canceled),
    done(5, :ok, 3),
    done(6, :ok, 4, 1),
    done(7, :ok, 4),
  ]
  expect drain(edit ring, j) == [2, 0, 5, 6]
}

test "no report is written into the middle of one whose forward timed out" {
  var ring = new_ring(shared_buffers: 3, journal_size: 4)
  submit(edit ring, chain(1, a, forward_timeout: 1ms) + chain(3, b) + chain(5, c))
  deliver(edit ring, a, [4, 0, 1, 2, 3, 4])
  deliver(edit ring, b, [1, 0, 9])
  ring.advance_to(1ms)
  expect ring.pending() == 2 and drain(edit ring, j) == [4, 0, 1, 2]

  deliver(edit ring, c, [1, 0, 8])
  expect collect(edit ring) == [
    done(1, :ok, 6, 0),
    done(3, :ok, 3, 1),
    done(2, :timed_out, 4),
    done(4, :out_of_step),
    done(5, :ok, 3, 2),
    done(6, :out_of_step),
  ]
  expect drain(edit ring, j) == []

  submit(edit ring, [write(7, j, 4, 2)])
  expect collect(edit ring) == [done(7, :ok, 2)] and drain(edit ring, j) == [3, 4]
}

test "a read that's canceled partway stops neither a write nor a read of no bytes" {
  var ring = new_ring(shared_buffers: 3)
  ring.memory()[40..42].copy_from("hi")
  submit(edit ring, [read_exact(1, a, 32, 4)])
  deliver(edit ring, a, [1, 2])
  submit(edit ring, [
    cancel(2, 1),
    write(3, a, 40, 2),
    read_some(4, a, 48, 4),
    read_some(5, a, 56, 0),
  ])
  expect collect(edit ring)
    == [done(1, :canceled, 2), done(2, :ok), done(3, :ok, 2), done(4, :out_of_step), done(5, :ok)]
  expect drain(edit ring, a) == "hi"
}

test "neither a failure that moved nothing nor the end of the stream stops the next read" {
  var ring = new_ring(shared_buffers: 3)
  submit(edit ring, [
    with_timeout(read_exact(1, a, 32, 4), 1ms),
    read_exact(2, a, 40, 4),
    read_exact(3, a, 48, 4),
  ])
  ring.advance_to(1ms)
  deliver(edit ring, a, [1, 2])
  expect ring.interrupt((edit pipes) => pipes.close(a))
  expect collect(edit ring) == [done(1, :timed_out), done(2, :closed, 2), done(3, :closed)]
}

test "only a request that would try the same descriptor is out of step" {
  var ring = new_ring(shared_buffers: 1)
  submit(edit ring, [read_exact(1, a, 32, 4)])
  deliver(edit ring, a, [1, 2])
  expect ring.cancel(1)

  submit(edit ring, [
    read_some(2, a, 62, 4),
    read_message(3, a, 40, 1),
    read_shared(4, a),
    with_timeout(read_some(5, b, 40, 4), 0s),
  ])
  expect collect(edit ring) == [
    done(1, :canceled, 2),
    done(2, :bad_address),
    done(3, :too_long),
    done(4, :out_of_step),
    done(5, :timed_out),
  ]
}

test "the reads behind one that fails while it's being served end before a write goes on" {
  var ring = new_ring(shared_buffers: 1, journal_size: 4)
  deliver(edit ring, j, [9])
  submit(edit ring, [read_message(1, j, 16, 8), read_some(2, j, 24, 4), write(3, j, 32, 5)])
  expect collect(edit ring) == [done(1, :too_long, 2), done(2, :out_of_step), done(3, :ok, 5)]
  expect drain(edit ring, j) == [0, 0, 0, 0]
}

test "a read that starts after the failure was collected isn't stopped, though submitted before" {
  var ring = new_ring(shared_buffers: 1)
  submit(edit ring, [read_message(1, a, 16, 4), linked(timer(2, 1ms)), read_message(3, a, 24, 8)])
  deliver(edit ring, a, [3, 0, 1, 0, 7])
  expect collect(edit ring) == [done(1, :too_long, 2)]

  ring.advance_to(1ms)
  expect collect(edit ring) == [done(2, :ok), done(3, :ok, 3)]
}
