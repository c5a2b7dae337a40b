// A user's program that makes every call of Pipes, and of a ring that has them.

import sysring { Limits, Ring }
import ../../pipes { Pipes }
import ./every_call { make_every_call }

fn main() {
  var pipes = Pipes.new()
  pipe = pipes.open(64)
  var ring = Ring.new(pipes, Limits {
    pool: 8,
    completions: 16,
    memory: 4,
    shared_buffers: 1,
    shared_size: 4,
  })

  make_every_call(edit ring)
  _ = ring.interrupt((edit devices) => devices.close(pipe))
}
