import sysring { Batch, Limits, Ring }
import ../pipes { Pipes }
import ./helpers {
  a, b, barrier, c, collect, deliver, done, drain, forward, framed, j, linked, new_ring, nop,
  read_exact, read_message, read_some, submit, timer, write,
}

test "whole messages are journaled as they're finished" {
  var ring = new_ring()
  from_b = [linked(read_message(3, b, 32, 16)), forward(4, j)]
  submit(edit ring, [linked(read_message(1, a, 16, 16)), forward(2, j), from_b[0], from_b[1]])
  deliver(edit ring, a, framed(3, "a"))
  deliver(edit ring, b, framed(2, "xy") + framed(0))
  deliver(edit ring, a, "bc")
  expect collect(edit ring) == [done(3, :ok, 4), done(4, :ok, 4), done(1, :ok, 5), done(2, :ok, 5)]
  expect ring.counters.crossings == 1 and drain(edit ring, j) == framed(2, "xy") + framed(3, "abc")

  submit(edit ring, from_b)
  expect collect(edit ring) == [done(3, :ok, 2), done(4, :ok, 2)]
}

test "a message that's too long isn't forwarded" {
  var ring = new_ring()
  deliver(edit ring, a, framed(7, "abcdefg"))
  deliver(edit ring, b, framed(6, "abcdef"))
  submit(edit ring, [
    linked(read_message(1, a, 16, 8)),
    forward(2, j),
    read_message(3, b, 24, 0),
    read_message(4, b, 32, 8),
  ])

  expect collect(edit ring)
    == [done(1, :too_long, 2), done(2, :canceled), done(3, :too_long), done(4, :ok, 8)]
  expect drain(edit ring, a) == "abcdefg"
}

test "a short read is forwarded twice, after a timer" {
  var ring = new_ring()
  deliver(edit ring, a, "hi")
  submit(edit ring, [
    linked(read_some(1, a, 16, 8)),
    linked(timer(2, 1ms)),
    linked(forward(3, j)),
    forward(4, b),
  ])

  ring.advance_to(1ms)
  expect collect(edit ring) == [done(1, :ok, 2), done(2, :ok), done(3, :ok, 2), done(4, :ok, 2)]
  expect drain(edit ring, j) == "hi" and drain(edit ring, b) == "hi"
}

test "a forward with no read before it in its chain is malformed" {
  var ring = new_ring()
  first = each(linked(nop(1)), linked(write(1, a, 16, 8)), read_some(1, a, 16, 8))
  expect submit(edit ring, [first, forward(2, j)]) fails :malformed(1)
  expect submit(edit ring, [forward(1, j), linked(nop(2))]) fails :malformed(0)
  expect submit(edit ring, [
    linked(read_some(1, a, 16, 8)),
    nop(2),
    forward(3, j),
  ]) fails :malformed(2)
  expect ring.pending() == 0 and collect(edit ring) == []
}

test "each forward takes the nearest read, whatever comes before and between" {
  var ring = new_ring()
  between = List.filled(each(0..4), linked(each(nop(0), barrier(nop(0)), timer(0, 1ms))))
  is_early = each(true, false)
  if is_early { deliver(edit ring, a, "abcdef") }
  submit(
    edit ring,
    between
      + [linked(read_exact(1, a, 16, 1)), linked(read_exact(2, a, 20, 2))]
      + between
      + [linked(forward(3, j)), linked(read_some(4, a, 24, 8))]
      + between
      + [forward(5, c)],
  )

  if not is_early { deliver(edit ring, a, "abcdef") }
  ring.advance_to(1s)
  expect drain(edit ring, j) == "bc" and drain(edit ring, c) == "def" and ring.pending() == 0
}

test "a forward of no bytes succeeds without looking at its descriptor" {
  var ring = new_ring()
  submit(edit ring, [linked(read_some(1, a, 64, 0)), forward(2, 99)])
  expect collect(edit ring) == [done(1, :ok), done(2, :ok)]
}

test "a forward takes turns with its descriptor's writes" {
  var ring = new_ring()
  ring.memory()[32..36].copy_from("WXYZ")
  deliver(edit ring, j, List.filled(63, u8(0)))
  deliver(edit ring, a, "hi")
  submit(edit ring, [
    write(1, j, 32, 2),
    linked(read_some(2, a, 16, 8)),
    forward(3, j),
    write(4, j, 34, 2),
  ])

  _ = drain(edit ring, j, 63)
  expect drain(edit ring, j) == "WXhiYZ"
}

test "a forward ignores its operand" {
  var ring = new_ring()
  var packed = Batch.of([linked(read_some(1, a, 16, 8)), forward(2, j)]).packed
  packed.store_le64(48, u64.max_value())
  ring.submit(packed)
  deliver(edit ring, a, "hi")
  expect drain(edit ring, j) == "hi"
}

test "a forward can send more than a message could hold" {
  var pipes = Pipes.new()
  (source, sink) = (pipes.open(70_000), pipes.open(70_000))
  var ring = Ring.new(pipes, Limits { pool: 2, completions: 2, memory: 70_000 })
  submit(edit ring, [linked(read_some(1, source, 0, 70_000)), forward(2, sink)])
  bytes = List.filled_by(69_999, i => u8(i % 251))
  deliver(edit ring, source, bytes)
  expect drain(edit ring, sink, 70_000) == bytes
}
