// This file is only here for its proof, and the package's users can't import it.

import ./pipes { Pipes }
import ./sysring { Ring }

// Makes each call that does a ring's work. The claim isn't on the methods themselves, because there
// it would also forbid a user's own devices to allocate.
pub fn use_ring(edit ring: Ring<Pipes>, packed: [u8], tag: u64, time: Duration) {
  require time >= ring.now()

  claim never allocates

  ring.submit(packed)
  ring.advance_to(time)
  _ = ring.submit_and_wait(packed, 1, time)
  _ = ring.wait(1, time)
  _ = ring.cancel(tag)
  _ = ring.interrupt((edit pipes) => pipes.write(0, packed))
  _ = ring.next_completion()
}
