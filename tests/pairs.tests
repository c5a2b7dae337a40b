// A ring beside the plain kernel. Each method makes one call on both, and expects the same answer.

import sysring { Batch, Completion, Devices, Limits, Refusal, Request, Ring }
import ./model { Model }

pub data Pair<RingDevices: Devices + Owned, ModelDevices: Devices + Owned> {
  ring: Ring<RingDevices>,
  model: Model<ModelDevices>,
}

// The two sets of devices have to behave alike.
pub fn Pair.new(
  take ring_devices: RingDevices,
  take model_devices: ModelDevices,
  limits: Limits,
  take memory: List<u8>,
) -> Pair<RingDevices, ModelDevices> {
  var ring = Ring.new(ring_devices, limits)
  ring.memory().copy_from(memory)
  Pair { ring, model: Model { limits, memory, devices: model_devices } }
}

pub fn Pair.submit(edit self, requests: [Request]) -> Refusal? {
  var refusal: Refusal? = none
  @ring.submit(Batch.of(requests).packed) catch reason { refusal = reason }
  expect refusal == @model.submit(requests)
  refusal
}

pub fn Pair.next_completion(edit self) -> Completion? {
  completion = @ring.next_completion()
  expect completion == @model.next_completion()
  completion
}

pub fn Pair.cancel(edit self, tag: u64) { expect @ring.cancel(tag) == @model.cancel(tag) }

pub fn Pair.wait(edit self, count: Size, until: Duration) {
  expect @ring.wait(count, until) == @model.wait(count, until)
}

pub fn Pair.give_back(edit self, number: Int) -> Bool {
  was_held = @ring.give_back(number)
  expect was_held == @model.give_back(number)
  was_held
}

pub fn Pair.give_back_all(edit self) { expect @ring.give_back_all() == @model.give_back_all() }

// The ring takes all the steps at once.
pub fn Pair.pass_time(edit self, steps: Size, step: Duration = 1us) {
  for _ in 0..steps { @model.tick(step) }
  @ring.advance_to(@model.now)
}

pub fn Pair.expect_same_state(self) {
  expect @ring.counters == @model.counters and @ring.now() == @model.now
  expect @ring.pending() == @model.pending().size and @ring.memory() == @model.memory
}

// The outside world does the same thing to both. This needs their devices to be of one type.
pub fn interrupt<D: Devices + Owned>(edit pair: Pair<D, D>, event: fn(edit D)) {
  pair.ring.interrupt((edit devices) => event(edit devices))
  event(edit pair.model.devices)
  pair.model.settle()
}
