import sysring { Limits, Ring }
import ../pipes { Pipes }
import ./helpers {
  a, b, barrier, collect, deliver, done, drain, framed, linked, new_ring, nop, read_message,
  read_some, submit, timer, with_timeout,
}

test "a message read takes its own message and no more, wherever the bytes are split" {
  var ring = new_ring()
  submit(edit ring, [read_message(1, a, 16, 16), read_message(2, a, 32, 16)])

  bytes = framed(3, "abc") + framed(0) + framed(1, "z")
  cut = each(1..bytes.size)
  deliver(edit ring, a, bytes[..cut])
  expect ring.pending() == Int(cut < 5) + Int(cut < 7)

  deliver(edit ring, a, bytes[cut..])
  expect collect(edit ring) == [done(1, :ok, 5), done(2, :ok, 2)]
  expect ring.memory()[16..22] == framed(3, "abc") + [0]
  expect drain(edit ring, a) == framed(1, "z")
}

test "a message that doesn't fit leaves all but its length in the pipe" {
  var ring = new_ring()
  deliver(edit ring, a, framed(7, "abcdefg"))
  submit(edit ring, [linked(read_message(1, a, 16, 8)), nop(2)])
  expect collect(edit ring) == [done(1, :too_long, 2), done(2, :canceled)]
  expect ring.memory()[16..18] == framed(7) and drain(edit ring, a) == "abcdefg"
}

test "a buffer with no room for a length fails at once, even behind another read" {
  var ring = new_ring()
  size = each(u32(0), 1)
  submit(edit ring, [read_some(1, a, 16, 4), read_message(2, a, 64 - size, size)])
  submit(edit ring, [read_message(3, a, 65 - size, size), read_message(4, a, 63, 2)])
  expect collect(edit ring) == [done(2, :too_long), done(3, :bad_address), done(4, :bad_address)]
}

test "a message read that fails partway says how many bytes it took" {
  var ring = new_ring()
  submit(edit ring, [with_timeout(read_message(1, a, 16, 16), 1ms), read_message(2, b, 32, 16)])
  submit(edit ring, [read_message(3, 99, 48, 16)])
  deliver(edit ring, a, framed(4, "ab"))
  deliver(edit ring, b, [4])
  ring.advance_to(1ms)
  expect ring.interrupt((edit pipes) => pipes.close(b))
  expect collect(edit ring)
    == [done(3, :bad_descriptor), done(1, :timed_out, 4), done(2, :closed, 1)]
}

test "overwriting the buffer doesn't move the end of the message" {
  var ring = new_ring()
  submit(edit ring, [read_message(1, a, 16, 16)])
  for byte in framed(3, "abc") {
    expect ring.pending() == 1
    ring.memory().fill(each(u8(0), 9))
    deliver(edit ring, a, [byte])
  }

  expect collect(edit ring) == [done(1, :ok, 5)]
}

test "a message read keeps its turn among other requests" {
  var ring = new_ring()
  deliver(edit ring, a, framed(1, "a") + framed(1, "b") + framed(1, "c"))
  submit(edit ring, [nop(1), linked(read_message(2, a, 16, 8)), nop(3), read_some(4, a, 24, 3)])
  submit(edit ring, [barrier(timer(5, 1ms)), read_message(6, a, 32, 8)])
  expect collect(edit ring) == [done(1, :ok), done(2, :ok, 3), done(3, :ok), done(4, :ok, 3)]
  expect ring.counters.parked == 2

  ring.advance_to(1ms)
  expect collect(edit ring) == [done(5, :ok), done(6, :ok, 3)]
  expect ring.memory()[32..35] == framed(1, "c")
}

test "the longest message needs 65,537 bytes" {
  var pipes = Pipes.new()
  pipe = pipes.open(70_000)
  var ring = Ring.new(pipes, Limits { pool: 1, completions: 1, memory: 70_000 })
  size = each(u32(65_536), 65_537, 70_000)
  submit(edit ring, [read_message(1, pipe, 0, size)])
  deliver(edit ring, pipe, List.filled(70_000, u8(255)))
  expect collect(edit ring)
    == [if size == 65_536 { done(1, :too_long, 2) } else { done(1, :ok, 65_537) }]
}
