// The completion queue, with a record for the proofs of which request each completion answers.
// Requests are numbered from 0 in the order that they're accepted. A build keeps only the queue,
// the lines that are out of step, and how many requests there have been.

import ./completions { Completion, CompletionQueue, Status, failed_partway }
import ./partway_failures { PartwayFailures }
import ./lines { Line }
import ./wire { Request }

pub spec data Posting { id: Int, completion: Completion }

// How a request ended, and how many had ended before it.
pub spec data Outcome { status: Status, turn: Int }

pub type Ledger {
  queue: CompletionQueue,
  failures: PartwayFailures,
  accepted: Int = 0,
  pub readonly requests: ProofOnly<List<Request>> = proof_only([]),
  pub readonly outcomes: ProofOnly<List<Outcome?>> = proof_only([]),  // By request.
  pub readonly history: ProofOnly<List<Posting>> = proof_only([]),    // All that has been posted.
}
  claim @outcomes.size == @requests.size == @accepted

  // Each completion answers one request, and each request that has ended has one completion.
  claim every turn, posting in @history {
    @outcomes.get(posting.id) == some(some(Outcome { status: posting.completion.status, turn }))
      and can_answer(posting.completion, @requests[posting.id])
  }
  claim every id, outcome in @outcomes {
    if outcome is some(ended) { @history.get(ended.turn)?.id == id }
  }

  // A linked request ends as canceled, unless the one before it had already succeeded.
  claim every id, outcome in @outcomes {
    if outcome is some(ended) and ended.status is not :canceled and is_linked(@requests, id) {
      @outcomes[id - 1] is some(earlier) and earlier.status is :ok and earlier.turn < ended.turn
    }
  }

  // Each other request has a place reserved.
  claim @queue.reserved() == @outcomes.count(outcome => outcome is none)
  claim @queue.reserved() == @requests.size - @history.size

  // The queue holds the latest completions, in order.
  claim @queue.posted() <= @history.size
  claim every i in 0..@queue.posted() {
    @queue.unread(i) == @history[@history.size - @queue.posted() + i].completion
  }

  // A line is out of step for just as long as its failure is in the queue.
  claim @failures.by_place.size == @queue.room() + @queue.reserved() + @queue.posted()
  claim are_the_failures(@failures.by_place, @queue, @requests, @history)

spec fn are_the_failures(
  by_place: [Line?],
  queue: CompletionQueue,
  requests: [Request],
  history: [Posting],
) -> Bool {
  opaque

  every place, line in by_place {
    line == failed_line_at(requests, history, history.size - queue.posted() + queue.ahead_of(place))
  }
}

// A completion has its request's tag, and reports no more bytes than its buffer has.
pub spec fn can_answer(completion: Completion, request: Request) -> Bool {
  completion.tag == request.tag and completion.moved <= buffer_size(request)
}

// A request that doesn't name its buffer is given the largest that it could have.
pub spec fn buffer_size(request: Request) -> Int {
  match request.op {
    :read(io) | :read_exact(io) | :write(io) | :read_message(io) => io.size
    :read_shared(_) => 2 + 65_535
    :forward(_) => u32.max_value()
    :nop | :timer(_) | :cancel(_) => 0
  }
}

pub spec fn Ledger.is_pending(self, id: Int) -> Bool {
  0 <= id < @outcomes.size and @outcomes[id] is none
}

// Whether the request before this one links to it.
pub spec fn is_linked(requests: [Request], id: Int) -> Bool {
  requests.get(id - 1)?.links_next == true
}

// How a request ended, if it has.
pub spec fn Ledger.status(self, id: Int) -> Status? {
  if @outcomes.get(id) is some(some(outcome)) { outcome.status } else { none }
}

// Whether its chain lets a request start.
pub spec fn Ledger.may_start(self, id: Int) -> Bool {
  not is_linked(@requests, id) or @status(id - 1) == :ok
}

// How many completions the task has taken.
pub spec fn Ledger.taken(self) -> Int { @history.size - @posted() }

// Whether a request has failed partway on this descriptor, in this direction, and the task hasn't
// taken its completion.
pub spec fn Ledger.has_partway_failure(self, line: Line) -> Bool {
  has_failed_since(@requests, @history, @taken(), line)
}

// A request ends as :out_of_step only if its own line is out of step.
pub spec fn Ledger.may_end_as(self, id: Int, status: Status?) -> Bool {
  if status == :out_of_step {
    @requests.get(id) is some(request)
      and line_for(request) is some(line)
      and @has_partway_failure(line)
  }
}

spec fn has_failed_since(requests: [Request], history: [Posting], taken: Int, line: Line) -> Bool {
  opaque

  any turn in taken..history.size { failed_line_at(requests, history, turn) == line }
}

// The line of the request that ended at this turn, if it failed partway.
spec fn failed_line_at(requests: [Request], history: [Posting], turn: Int) -> Line? {
  Posting { id, completion } = try history.get(turn)
  if completion.moved == 0 or completion.status is :ok | :closed { return none }
  line_for(try requests.get(id))
}

pub spec fn line_for(request: Request) -> Line? {
  match request.op {
    :read(io) | :read_exact(io) | :read_message(io) => Line {
      descriptor: io.descriptor,
      is_for_writes: false,
    }
    :read_shared(descriptor) => Line { descriptor, is_for_writes: false }
    :write(io) => Line { descriptor: io.descriptor, is_for_writes: true }
    :forward(descriptor) => Line { descriptor, is_for_writes: true }
    :nop | :timer(_) | :cancel(_) => none
  }
}

pub spec fn Ledger.capacity(self) -> Int { @room() + @reserved() + @posted() }

// Whether nothing has happened since then, except that completions were posted.
pub spec fn Ledger.follows(self, before: Ledger) -> Bool {
  @requests == before.requests
    and before.history.is_prefix_of(@history)
    and @taken() == before.taken()
    and @capacity() == before.capacity()
}

pub fn Ledger.new(capacity: Size) -> Ledger {
  require 1 <= capacity <= 1 << 32

  claim result.requests.is_empty() and result.history.is_empty() and result.room() == capacity

  Ledger { queue: CompletionQueue.new(capacity), failures: PartwayFailures.new(capacity) }
}

pub fn Ledger.posted(self) -> Size { @queue.posted() }

pub fn Ledger.reserved(self) -> Size { @queue.reserved() }

pub fn Ledger.room(self) -> Size { @queue.room() }

// How many completions have ever been posted.
pub fn Ledger.completed(self) -> Int {
  claim result == @history.size

  @accepted - @reserved()
}

pub fn Ledger.collected(self) -> Int {
  claim result == @taken()

  @completed() - @posted()
}

pub inline fn Ledger.is_out_of_step(self, line: Line) -> Bool {
  claim result == @has_partway_failure(line)

  prove every turn in @taken()..@history.size {
    @failures.by_place[@queue.place_of(turn - @taken())]
      == failed_line_at(@requests, @history, turn)
  }

  @failures.has(line)
}

// Reserves a place for each of the requests, or else for none of them.
pub inline fn Ledger.reserve(edit self, count: Size, requests: ProofOnly<List<Request>>) -> Bool {
  proved require requests.size == count and @requests.size <= 1 << 56

  claim result == (count <= (old self).room())
  claim @requests == if result { old @requests + requests } else { old @requests }
  claim (old @outcomes).is_prefix_of(@outcomes)
  claim every id in old @requests.size..@requests.size { @is_pending(id) }
  claim @history == old @history
    and @taken() == (old self).taken()
    and @capacity() == (old self).capacity()

  if not @queue.reserve(count) { return false }

  @accepted += count
  @requests = proof_only(@requests + requests)
  @outcomes = proof_only(@outcomes + List<Outcome?>.filled(count, none))
  true
}

// The request's line is only needed if it may have failed partway.
pub inline fn Ledger.post(
  edit self,
  id: ProofOnly<Int>,
  completion: Completion,
  line: Line? = none,
) {
  proved require @is_pending(id) and can_answer(completion, @requests[id])
  proved require completion.status is :canceled or @may_start(id)
  proved require @may_end_as(id, completion.status)
  proved require if failed_partway(completion) { line == line_for(@requests[id]) }

  claim @follows(old self) and @history == old @history + [Posting { id, completion }]
  claim @outcomes == (old @outcomes).with_item_at(id, Outcome {
    status: completion.status,
    turn: old @history.size,
  })

  if failed_partway(completion) and line is some(failed) {
    @failures.add(@queue.place_of(@queue.posted()), failed)
  }

  @queue.post(completion)
  @outcomes = proof_only(
    @outcomes.with_item_at(id, Outcome { status: completion.status, turn: @history.size })
  )
  @history = proof_only(@history + [Posting { id, completion }])
}

pub inline fn Ledger.pop(edit self) -> Completion? {
  claim result == @history.get((old self).taken())?.completion
  claim @taken() == (old self).taken() + Int(result is not none)
    and @capacity() == (old self).capacity()

  completion = try @queue.pop()
  if failed_partway(completion) { @failures.remove(@queue.last_popped()) }
  completion
}

// Counts what the type's claims say by position.
pub proof fn answered_once(ledger: Ledger, id: Int) {
  require 0 <= id < ledger.requests.size

  claim ledger.history.count(posting => posting.id == id)
    == if ledger.is_pending(id) { 0 } else { 1 }
}
