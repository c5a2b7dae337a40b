// A forward is a write whose buffer is filled in when the read before it succeeds.

part of scheduler

// Gives the bytes of a read that has just succeeded to the forwards between it and the next read of
// its chain. A forward always begins a segment, so they're all in later ones.
fn Kernel.aim_forwards(edit self, first: Slot, bytes: u64, shared: Buffer?) {
  var slot = first
  while not @pool.segments[slot].is_followed_by_a_read() {
    slot = @pool.joint(slot).successor else return
    kind = @pool.segments[slot].kind
    if kind.is_read() { return }
    if kind is :forward {
      @set_buffer(slot, bytes)
      if shared is some(buffer) { @shared.keep_for(slot, buffer) }
    }
  }
}
