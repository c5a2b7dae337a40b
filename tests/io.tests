import sysring { Counters, Limits, Ring }
import ../pipes { Pipes }
import ./helpers {
  collect, deliver, done, drain, new_ring, nop, read_exact, read_some, submit, write,
}

test "what can finish at once does, and the rest is parked" {
  var ring = new_ring(pipe_size: 8)
  ring.memory()[..2].copy_from("hi")
  submit(edit ring, [read_some(1, 0, 8, 4), write(2, 1, 0, 2), nop(3)])
  expect collect(edit ring) == [done(2, :ok, 2), done(3, :ok)]
  expect drain(edit ring, 1) == "hi" and ring.pending() == 1

  deliver(edit ring, 0, "abc")
  expect collect(edit ring) == [done(1, :ok, 3)]
  expect ring.memory()[8..11] == "abc" and ring.pending() == 0
  expect ring.counters == Counters { crossings: 1, accepted: 3, parked: 1, completed: 3 }
  expect ring.counters.crossings_saved() == 2
}

test "an exact read gathers pieces, and a later read waits its turn" {
  var ring = new_ring(pipe_size: 8)
  submit(edit ring, [read_exact(1, 0, 0, 4), read_some(2, 0, 4, 4)])
  deliver(edit ring, 0, "ab")
  expect collect(edit ring) == []

  deliver(edit ring, 0, "cde")
  expect collect(edit ring) == [done(1, :ok, 4), done(2, :ok, 1)]
  expect ring.memory()[..5] == "abcde"
}

test "writes that are larger than a pipe aren't interleaved" {
  var ring = new_ring(pipe_size: 8)
  ring.memory()[..14].copy_from("0123456789abcd")
  submit(edit ring, [write(1, 0, 0, 10), write(2, 0, 10, 4)])
  expect collect(edit ring) == []
  expect drain(edit ring, 0) == "01234567"
  expect collect(edit ring) == [done(1, :ok, 10), done(2, :ok, 4)]
  expect drain(edit ring, 0) == "89abcd"
}

test "a read and a write of one pipe wake each other within a crossing" {
  var ring = new_ring(pipe_size: 8)
  ring.memory()[..20].copy_from("twenty bytes of text")
  submit(edit ring, [read_exact(1, 0, 32, 20), write(2, 0, 0, 20)])
  expect collect(edit ring) == [done(2, :ok, 20), done(1, :ok, 20)]
  expect ring.memory()[32..52] == "twenty bytes of text" and ring.counters.parked == 0
}

test "closing a pipe ends its parked requests, which say how far they got" {
  var ring = new_ring(pipe_size: 8)
  submit(edit ring, [read_exact(1, 0, 0, 4), read_some(2, 0, 4, 4), write(3, 1, 0, 10)])
  deliver(edit ring, 0, "ab")
  expect ring.interrupt((edit pipes) => pipes.close(0) and pipes.close(1))
  expect collect(edit ring) == [done(1, :closed, 2), done(2, :closed), done(3, :closed, 8)]
}

test "a bad buffer or descriptor fails only its own request" {
  var ring = new_ring(pipe_size: 8)
  submit(edit ring, [
    write(1, 0, 61, 4),
    read_some(2, 0, 0xffff_ffff, 0xffff_ffff),
    write(3, 0xffff_ffff, 0, 1),
    write(4, 0, 60, 4),
    read_some(5, 1, 64, 0),
  ])

  expect collect(edit ring) == [
    done(1, :bad_address),
    done(2, :bad_address),
    done(3, :bad_descriptor),
    done(4, :ok, 4),
    done(5, :ok),
  ]
}

test "a pipe that's opened in an interrupt can be read" {
  var pipes = Pipes.new()
  _ = pipes.open(64)
  var ring = Ring.new(pipes, Limits { pool: 8, completions: 8, memory: 64 })
  expect ring.interrupt((edit devices) => devices.open(64)) == 1

  submit(edit ring, [read_some(1, 1, 0, 8)])
  deliver(edit ring, 1, "ping")
  expect collect(edit ring) == [done(1, :ok, 4)] and ring.memory().starts_with("ping")
}
