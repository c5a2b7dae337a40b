// A forward is a write whose buffer is filled in when the read before it succeeds.

part of scheduler

// Completes a segment's request, which has succeeded, and may be a read that has forwards.
fn Kernel.finish_and_aim(edit self, slot: Slot) {
  Segment { call, kind, .. } = @pool.segments[slot]
  buffer = @finish_head(slot, :ok)
  if kind.is_read() { @aim_forwards(slot, call.first_bytes(call.moved), buffer) }
}

// Gives the bytes of a read that has just succeeded to the forwards between it and the next read of
// its chain. A forward always begins a segment, so they're all in later ones.
fn Kernel.aim_forwards(edit self, first: Slot, bytes: u64, shared: Buffer?) {
  var slot = first
  while not @pool.segments[slot].is_followed_by_a_read() {
    slot = @pool.joint(slot).successor else return
    kind = @pool.segments[slot].kind
    if kind.is_read() { return }
    if kind is :forward {
      @set_buffer(slot, bytes)
      if shared is some(buffer) { @shared.keep_for(slot, buffer) }
    }
  }
}
