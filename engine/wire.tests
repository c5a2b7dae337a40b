import codec

fn hex_of(request: Request) -> Text { codec.hex(pack(request)) }

test "a request is laid out as documented" {
  io = Io { descriptor: 0x0a0b_0c0d, address: 0x1122_3344, size: 0x5566_7788 }
  expect hex_of(Request {
    tag: 0x0102_0304_0506_0708,
    op: :write(io),
    timeout: 258us,
    links_next: true,
  }) == "030003000d0c0b0a" + "0807060504030201" + "4433221188776655" + "0201000000000000"

  expect hex_of(Request { tag: 0, op: :nop }).starts_with("00000000")
  expect hex_of(Request { tag: 0, op: :nop, is_barrier: true }).starts_with("00000400")
  expect hex_of(Request { tag: 0, op: :read(io) }).starts_with("0100")
  expect hex_of(Request { tag: 0, op: :read_exact(io) }).starts_with("0200")
  expect hex_of(Request { tag: 0, op: :timer(255us) })[..34] == "04" + "00".repeat(15) + "ff"
  expect hex_of(Request { tag: 0, op: :cancel(254) })[..34] == "05" + "00".repeat(15) + "fe"
  expect hex_of(Request { tag: 0, op: :read_message(io) }).starts_with("060000000d0c0b0a")
  expect hex_of(Request { tag: 0, op: :forward(0x0a0b_0c0d) }).starts_with("070000000d0c0b0a")
  expect hex_of(Request { tag: 0, op: :read_shared(0x0a0b_0c0d) }).starts_with("080000000d0c0b0a")
}

test "an unknown opcode or flag isn't unpacked" {
  var packed = pack(Request { tag: 1, op: :nop })
  packed[each(0..4)] = 0x80
  expect unpack(packed) is none
}

test "opcodes from 9 aren't unpacked" {
  var packed = pack(Request { tag: 1, op: :nop })
  packed.store_le16(0, each(9, 10, 16, 256, 65_535))
  expect unpack(packed) is none and first_malformed(packed) == 0
}

test "a time has to fit in a Duration" {
  var packed = pack(Request { tag: 1, op: :timer(1s), timeout: 1s })
  field = each(16, 24)
  packed.store_le64(field, 1 << 60)
  expect unpack(packed) is not none
  packed.store_le64(field, each((1 << 60) + 1, u64.max_value()))
  expect unpack(packed) is none
}

test "a batch holds its requests in order" (requests: List<Request>) {
  var batch = Batch.of(requests)
  expect batch.size() == requests.size
  expect batch.packed.chunks(request_size).filter_map(packed => unpack(packed)) == requests

  batch.clear()
  expect batch.size() == 0
}

test "the quick format check agrees with the plain one, whichever byte is changed" {
  io = Io { descriptor: 1, address: 2, size: 3 }
  first = Request { tag: 1, op: each(Op.timer(1s), :write(io)), timeout: 1s, links_next: true }
  valid = Batch.of([first, Request { tag: 2, op: :cancel(1) }]).packed
  expect is_plainly_valid(valid)
  for at in 0..valid.size {
    expect first_malformed(valid[..at]) == plain_first_malformed(valid[..at])
    for byte in [u8(0), 1, 2, 3, 4, 5, 6, 7, 8, 9, 0x0f, 0x10, 0x11, 0x80, 0xfe, 0xff] {
      var batch = copy valid
      batch[at] = byte
      expect first_malformed(batch) == plain_first_malformed(batch)
    }
  }
}
