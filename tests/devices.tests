// A ring believes a device's count of bytes only if it fits what was left of the buffer.

import runtime
import sim
import sysring { Batch, Completion, Devices, Limits, Request, Ring, Transfer }
import tasks
import ./helpers { done, linked, read_exact, read_some, timer, write }

// Gives these answers in order, whatever it's asked. Descriptor 0 is ready after each block.
data Scripted { answers: List<Transfer>, is_ready: Bool = false }

fn Scripted.answer(edit self) -> Transfer {
  answer = @answers.remove(0)
  @is_ready = answer is :would_block
  answer
}

Scripted is Devices {
  fn read(edit self, _descriptor: u32, edit _buffer: [u8]) -> Transfer { @answer() }

  fn write(edit self, _descriptor: u32, _buffer: [u8]) -> Transfer { @answer() }

  fn next_ready(edit self) -> u32? {
    if replace(edit @is_ready, false) { 0 } else { none }
  }
}

// Each is a different way for the scheduler to reach the device.
type Route = at_once | after_blocking | behind_a_link

// Returns the request's completion, or none if the ring panicked at the device's count.
fn outcome(request: Request, route: Route, answers: List<Transfer>) -> Completion? {
  script = if route is :after_blocking { [Transfer.would_block] + answers } else { answers }
  batch =
    Batch.of(if route is :behind_a_link { [linked(timer(0, 1us)), request] } else { [request] })

  sim.allow_panics(1)
  tasks.isolated(() => {
    var ring =
      Ring.new(Scripted { answers: script }, Limits { pool: 2, completions: 2, memory: 16 })
    expect ring.submit_and_wait(batch.packed, batch.size(), 1us)
    if route is :behind_a_link { expect ring.next_completion() == done(0, :ok) }
    some(ring.next_completion() else panic("it was just waited for"))
  }) catch _ {
    expect runtime.last_stop()?.message == "a device reported an impossible count of bytes"
    none
  }
}

test "a device may report a full buffer, but not a byte more, or none" {
  request = each(read_some(1, 0, 2, 4), read_exact(1, 0, 2, 4), write(1, 0, 2, 4))
  route = each(Route.all)
  expect outcome(request, route, [:moved(4)]) == done(1, :ok, 4)
  expect outcome(request, route, [:moved(each(0, 5, 1 << 32, (1 << 32) + 4))]) is none
}

test "a device's counts can't add up to more than the buffer" {
  request = each(read_exact(1, 0, 2, 4), write(1, 0, 2, 4))
  route = each(Route.all)
  start: List<Transfer> = if each(true, false) { [:moved(3)] } else { [:moved(3), :would_block] }
  expect outcome(request, route, start + [:moved(1)]) == done(1, :ok, 4)
  expect outcome(request, route, start + [:moved(2)]) is none
}
