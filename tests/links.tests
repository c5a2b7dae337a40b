import sysring { Limits, Ring }
import ../pipes { Pipes }
import ./helpers {
  collect, deliver, done, drain, linked, new_ring, nop, read_exact, submit, timer, with_timeout,
  write,
}

test "a linked write waits for its read, and other requests don't" {
  var ring = new_ring()
  submit(edit ring, [linked(read_exact(1, 0, 0, 4)), write(2, 1, 0, 4), nop(3)])
  deliver(edit ring, 0, "pi")
  expect collect(edit ring) == [done(3, :ok)] and drain(edit ring, 1) == ""

  deliver(edit ring, 0, "ng")
  expect collect(edit ring) == [done(1, :ok, 4), done(2, :ok, 4)]
  expect drain(edit ring, 1) == "ping"
}

test "a failure during submission cancels the rest of its chain, and no more" {
  var ring = new_ring()
  submit(edit ring, [
    linked(nop(1)),
    linked(write(2, 9, 0, 1)),
    linked(write(3, 0, 0, 1)),
    nop(4),
    nop(5),
  ])

  expect collect(edit ring) == [
    done(1, :ok),
    done(2, :bad_descriptor),
    done(3, :canceled),
    done(4, :canceled),
    done(5, :ok),
  ]
  expect drain(edit ring, 0) == ""
}

test "a later failure cancels the rest of its chain, and not the chain after it" {
  var ring = new_ring()
  submit(edit ring, [
    linked(read_exact(1, 0, 0, 4)),
    linked(write(2, 2, 0, 4)),
    nop(3),
    linked(read_exact(4, 1, 4, 4)),
    nop(5),
  ])

  expect ring.interrupt((edit pipes) => pipes.close(0))
  expect collect(edit ring) == [done(1, :closed), done(2, :canceled), done(3, :canceled)]
  expect drain(edit ring, 2) == "" and ring.pending() == 2
}

test "a chain can't be left open for the next batch" {
  var ring = new_ring()
  expect submit(edit ring, [nop(1), linked(nop(2))]) fails :malformed(1)
  expect collect(edit ring) == []
}

test "a very long chain runs, or is canceled, without recursion" {
  length = 100_000
  var ring = new_ring(length, length), chain = List.filled(length, linked(nop(2)))
  chain[0] = linked(read_exact(1, 0, 0, 1))
  chain[length - 1] = nop(2)
  submit(edit ring, chain)

  arrives = each(true, false)
  if arrives {
    deliver(edit ring, 0, "a")
  } else {
    _ = ring.interrupt((edit pipes) => pipes.close(0))
  }

  rest = done(2, if arrives { :ok } else { :canceled })
  expect collect(edit ring).count(completion => completion == rest) == length - 1
}

test "a linked request may have a large buffer and a long timeout" {
  size = u32(each(65_535, 65_536, 200_000))
  timeout = each((1 << 31) - 1, 1 << 31, 1 << 59) * 1us
  var pipes = Pipes.new()
  pipe = pipes.open(size - 1)
  var ring = Ring.new(pipes, Limits { pool: 3, completions: 3, memory: size })
  large = with_timeout(write(2, pipe, 0, size), timeout)
  submit(edit ring, [linked(timer(1, 1us)), linked(large), nop(3)])

  ring.advance_to(timeout)
  expect collect(edit ring) == [done(1, :ok)]
  ring.advance_to(timeout + 1us)
  expect collect(edit ring) == [done(2, :timed_out, size - 1), done(3, :canceled)]
}
