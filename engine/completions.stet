// The queue in which completions wait for the task. A place is reserved for each request as it's
// accepted, so posting a completion can't fail.

pub type Status =
  | ok
  | canceled  // By a cancel, or because a request before it in its chain failed.
  | timed_out
  | not_found    // A cancel had nothing to cancel, perhaps because its target finished first.
  | closed       // A read found the end of the stream, or a write found nobody to take its bytes.
  | bad_address  // The buffer isn't inside the task's memory.
  | bad_descriptor
  | io_error

pub data Completion {
  tag: u64,
  status: Status,

  // How many bytes were read or written. A request that failed partway has moved some too.
  moved: u32 = 0,
}

pub type CompletionQueue {
  entries: List<Completion>,
  front: Size = 0,
  pub readonly posted: Size = 0,
  pub readonly reserved: Size = 0,
}
  claim @front < @entries.size
  claim @posted + @reserved <= @entries.size

pub fn CompletionQueue.new(capacity: Size) -> CompletionQueue {
  require capacity > 0

  claim result.room() == capacity and result.posted == 0 and result.reserved == 0

  CompletionQueue { entries: List.filled(capacity, Completion { tag: 0, status: :ok }) }
}

// How many more places can be reserved.
pub fn CompletionQueue.room(self) -> Size { @entries.size - @posted - @reserved }

// Reserves all of the places, or else none of them.
pub fn CompletionQueue.reserve(edit self, count: Size) -> Bool {
  claim result == (count <= (old self).room())
  claim @reserved == old @reserved + if result { count } else { 0 }
  claim @posted == old @posted and every i in 0..@posted { @unread(i) == (old self).unread(i) }

  if count > @room() { return false }
  @reserved += count
  true
}

pub fn CompletionQueue.post(edit self, completion: Completion) {
  require @reserved > 0

  claim @posted == old @posted + 1 and @reserved == old @reserved - 1
  claim @unread(old @posted) == completion

  // No completion is overwritten before the task has taken it.
  claim every i in 0..old @posted { @unread(i) == (old self).unread(i) }

  back = @front + @posted
  @entries[if back < @entries.size { back } else { back - @entries.size }] = completion
  @posted += 1
  @reserved -= 1
}

pub fn CompletionQueue.pop(edit self) -> Completion? {
  claim if old @posted == 0 {
    result is none and @posted == 0
  } else {
    result == (old self).unread(0) and @posted == old @posted - 1
  }

  claim @reserved == old @reserved
  claim every i in 0..@posted { @unread(i) == (old self).unread(i + 1) }

  if @posted == 0 { return none }
  completion = @entries[@front]
  @front = if @front + 1 < @entries.size { @front + 1 } else { 0 }
  @posted -= 1
  completion
}

// The completion that has i others ahead of it.
pub spec fn CompletionQueue.unread(self, i: Int) -> Completion {
  @entries[(@front + i).floor_mod(@entries.size)]
}
