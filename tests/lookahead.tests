import sysring { Batch, Devices, Limits, Ring, Transfer }
import ../pipes { Pipes }
import ./helpers { done, read_exact }

type Guess = right | nothing | unknown_descriptor | wrong_descriptor

data Guessing { pipes: Pipes, guess: Guess }

Guessing is Devices {
  fn read(edit self, descriptor: u32, edit buffer: [u8]) -> Transfer {
    @pipes.read(descriptor, edit buffer)
  }

  fn write(edit self, descriptor: u32, buffer: [u8]) -> Transfer {
    @pipes.write(descriptor, buffer)
  }

  fn next_ready(edit self) -> u32? { @pipes.next_ready() }

  fn upcoming_ready(self, ahead: Size) -> u32? {
    match @guess {
      :right => @pipes.upcoming_ready(ahead)
      :nothing => none
      :unknown_descriptor => u32.max_value() - u32(ahead)
      :wrong_descriptor => u32(ahead)
    }
  }
}

test "a large ring serves descriptors in order, whatever its devices guess" {
  count: u32 = 5000
  var pipes = Pipes.new(), batch = Batch.new()
  for _ in 0..count {
    pipe = pipes.open(4)
    batch.add(read_exact(pipe, pipe, 4 * pipe, 4))
  }

  limits = Limits { pool: count, completions: count, memory: 4 * count }
  var ring = Ring.new(Guessing { pipes, guess: each(Guess.all) }, limits)
  ring.submit(batch.packed)
  ring.interrupt((edit devices) => {
    for pipe in reverse 0..count { _ = devices.write(pipe, pipe.le_bytes()) }
  })

  for pipe in reverse 0..count {
    expect ring.next_completion() == done(pipe, :ok, 4)
    expect ring.memory().load_le32(4 * pipe) == pipe
  }
}
