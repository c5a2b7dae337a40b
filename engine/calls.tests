import ./wire { Io, Request }

test "the scheduler reads a request as it was packed" (request: Request) {
  packed = wire.pack(request)
  call = call_of(packed)
  io = Io { descriptor: call.descriptor, address: call.address(), size: call.size() }
  expect request.op == match kind_of(packed) {
    :nop => :nop
    :read => :read(io)
    :read_exact => :read_exact(io)
    :write => :write(io)
    :timer => :timer(Int(call.operand) * 1us)
    :cancel => :cancel(call.operand)
    :read_message => :read_message(io)
    :forward => :forward(call.descriptor)
    :read_shared => :read_shared(call.descriptor)
    :short_timer | :absent => panic("no opcode has this kind")
  }

  expect call.tag == request.tag and call.moved == 0
  expect call.expiry == (request.timeout?.micros() else no_expiry)
  expect links_next(packed) == request.links_next and is_barrier(packed) == request.is_barrier
}

test "only the reads are reads, and only the writes are writes" {
  expect Kind.all.filter(kind => kind.is_read())
    == [:read, :read_exact, :read_message, :read_shared]
  expect Kind.all.filter(kind => kind.is_write()) == [:write, :forward]
}
