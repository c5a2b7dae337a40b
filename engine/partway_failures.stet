// The requests that have failed partway, and whose completions are still in the queue. Each one's
// line is out of step. The line is kept under its completion's place, so there's always room for
// it.

import ./lines { Line }
import ./queues { Queues }

// Such failures are usually few, and would touch more and more pages of a larger table.
const hash_bits = 10

pub type PartwayFailures {
  queues: Queues,
  count: Int = 0,

  // By a descriptor's low byte, whether one like it has been added since the count was last 0.
  // Most reads and writes look no further.
  is_suspect: [Bool; 256] = [false; 256],

  pub readonly by_place: ProofOnly<List<Line?>>,
}
  claim @by_place.size == @queues.capacity() <= 1 << 32
  claim @count == @by_place.count(line => line is not none)
  claim are_indexed(@by_place, @queues, @is_suspect)

spec fn are_indexed(by_place: [Line?], queues: Queues, is_suspect: [Bool; 256]) -> Bool {
  opaque

  queues.are_single() and every place, entry in by_place {
    if entry is some(line) {
      queues.key_of(place) == line.key() and is_suspect[u8.wrap(line.descriptor)]
    } else {
      queues.key_of(place) is none
    }
  }
}

pub fn PartwayFailures.new(capacity: Size) -> PartwayFailures {
  require 1 <= capacity <= 1 << 32

  claim result.by_place.size == capacity and every line in result.by_place { line is none }

  PartwayFailures {
    queues: Queues.new(capacity, hash_bits),
    by_place: proof_only(List<Line?>.filled(capacity, none)),
  }
}

pub inline fn PartwayFailures.has(self, line: Line) -> Bool {
  claim result == any failed in @by_place { failed == line }

  @is_suspect[u8.wrap(line.descriptor)] and @queues.first(line.key()) is not none
}

pub fn PartwayFailures.add(edit self, place: Size, line: Line) {
  proved require place < @by_place.size and @by_place[place] is none

  claim @by_place == (old @by_place).with_item_at(place, line)

  if @has(line) {
    panic("only the first request in a line can have moved bytes")
  }

  prove every other in 0..@by_place.size { @queues.key_of(other) != line.key() }
  @queues.push(line.key(), u32(place))
  @count += 1
  @is_suspect[u8.wrap(line.descriptor)] = true
  @by_place = proof_only(@by_place.with_item_at(place, line))
}

pub fn PartwayFailures.remove(edit self, place: Size) {
  proved require place < @by_place.size and @by_place[place] is not none

  claim @by_place == (old @by_place).with_item_at(place, none)

  @queues.remove(u32(place))
  @count -= 1
  if @count == 0 { @is_suspect = [false; 256] }
  @by_place = proof_only(@by_place.with_item_at(place, none))
}
