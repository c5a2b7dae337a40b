// The kernel's side of a ring: starting requests, parking them and completing them.
//
// A request that finishes during its own submission never enters the pool. Any other leaves it by
// `retire`, which also takes it out of everything that could wake it. That's why it can complete
// only once, whichever event gets to it first.
//
// The pool keeps its requests in the order of submission, so a chain's requests are neighbors
// there, and need no links of their own.

part of sysring

fn line_of(op: Op) -> Line? {
  match op {
    :read(io) | :read_exact(io) => Line { descriptor: io.descriptor, is_for_writes: false }
    :write(io) => Line { descriptor: io.descriptor, is_for_writes: true }
    :nop | :timer(_) | :cancel(_) => none
  }
}

inline fn Ring.first_in(self, line: Line) -> Slot? {
  @blocked.first(line, slot => line_of(@pool.at(slot).request.op) else panic("it's in a line"))
}

// How long a request can stay parked, and how it ends if it's still parked then.
data Expiry { after: Delay, status: Status }

fn expiry_of(request: Request) -> Expiry? {
  if request.op is :timer(delay) and delay <= (request.timeout else delay) {
    return Expiry { after: delay, status: :ok }
  }

  Expiry { after: try request.timeout, status: :timed_out }
}

// Runs a batch that has been admitted.
fn Ring.run_batch(edit self, packed: [u8]) {
  var is_chain_broken = false
  for position in 0..packed.size / request_size {
    request = wire.unpack(wire.packed_at(packed, position)) else panic("the batch was checked")
    var pending = Pending { request, sequence: @counters.accepted }
    @counters.accepted += 1

    if is_chain_broken {
      @post(pending, :canceled)
      is_chain_broken = request.links_next
    } else if request.is_barrier or @first_held is not none or @is_barrier_oldest() {
      slot = @enter_pool(pending)
      if @first_held is none { @first_held = slot }
    } else if @links_onward(@pool.newest) {
      _ = @enter_pool(pending)
    } else if @attempt(edit pending) is some(status) {
      @post(pending, status)
      is_chain_broken = request.links_next and status is not :ok
    } else {
      @park(@enter_pool(pending))
    }
  }

  @settle()
  @batch_start = @counters.accepted
}

fn Ring.enter_pool(edit self, pending: Pending) -> Slot {
  @counters.parked += 1
  slot = @pool.add(pending)
  @pool.at(slot).place = @by_tag.add(pending.request.tag, slot)
  slot
}

// Whether there's a request in this slot that the next one has to wait for.
fn Ring.links_onward(self, slot: Slot?) -> Bool {
  slot is some(found) and @pool.at(found).request.links_next
}

// A barrier starts only when it's the oldest request, so this finds any that's running.
fn Ring.is_barrier_oldest(self) -> Bool {
  @pool.oldest is some(oldest) and @pool.at(oldest).request.is_barrier
}

fn Ring.is_held(self, slot: Slot) -> Bool {
  @first_held is some(first) and @pool.at(slot).sequence >= @pool.at(first).sequence
}

// Whether barriers no longer stand in the way of the first request that's held.
fn Ring.can_release(self, slot: Slot) -> Bool {
  @pool.oldest == slot or not (@pool.at(slot).request.is_barrier or @is_barrier_oldest())
}

// Starts a request that has been waiting in the pool.
fn Ring.start(edit self, slot: Slot) {
  var pending = copy @pool.at(slot)
  ending = @attempt(edit pending)
  @pool.at(slot).moved = pending.moved
  if ending is some(status) { @finish(slot, status) } else { @park(slot) }
}

// Starts a request. Returns how it ended, or none if it has to be parked.
inline fn Ring.attempt(edit self, edit pending: Pending) -> Status? {
  match pending.request.op {
    :nop => :ok
    :timer(delay) => if delay == 0s { :ok } else { none }
    :cancel(tag) => if @cancel_oldest(tag, pending.sequence) { :ok } else { :not_found }
    :read(io) | :read_exact(io) => @attempt_io(edit pending, io, false)
    :write(io) => @attempt_io(edit pending, io, true)
  }
}

// Only looks at sequence numbers below the limit, so a cancel can't hit itself or its own chain.
fn Ring.cancel_oldest(edit self, tag: u64, limit: Size) -> Bool {
  var oldest: Slot? = none, sequence = limit
  @by_tag.visit_candidates(tag, slot => {
    pending = @pool.at(slot)
    if pending.request.tag == tag and pending.sequence < sequence {
      (oldest, sequence) = (slot, pending.sequence)
    }
  })

  target = oldest else return false

  // If the target is in the middle of a chain, the requests before it carry on without it.
  if @pool.older(target) is some(older) { @pool.at(older).request.links_next = false }
  @finish(target, :canceled)
  true
}

fn Ring.attempt_io(edit self, edit pending: Pending, io: Io, is_for_writes: Bool) -> Status? {
  if Int(io.address) + io.size > @task_memory.size { return :bad_address }
  if io.size == 0 { return :ok }

  // To pass a request that's parked would mix its bytes with this one's.
  if @first_in(Line { descriptor: io.descriptor, is_for_writes }) is not none { return none }
  transfer(edit @devices, edit @task_memory, edit pending)
}

// Moves what it can of a read's or a write's bytes. Returns how the request ended, or none if the
// device would block.
fn transfer<D: Devices>(edit devices: D, edit memory: [u8], edit pending: Pending) -> Status? {
  op = pending.request.op
  io = match op {
    :read(io) | :read_exact(io) | :write(io) => io
    :nop | :timer(_) | :cancel(_) => panic("only reads and writes use a device")
  }

  loop {
    edit rest = memory[Int(io.address) + pending.moved..Int(io.address) + io.size]
    answer = if op is :write(_) {
      devices.write(io.descriptor, rest)
    } else {
      devices.read(io.descriptor, edit rest)
    }

    match answer {
      :moved(count) => {
        if not 1 <= count <= rest.size { panic("a device reported an impossible count of bytes") }
        pending.moved += u32(count)
        if pending.moved == io.size or op is :read(_) { return :ok }
      }
      :would_block => return none
      :closed => return :closed
      :bad_descriptor => return :bad_descriptor
      :io_error => return :io_error
    }
  }
}

// Has a request that can't finish yet wait for what it needs.
fn Ring.park(edit self, slot: Slot) {
  pending = @pool.at(slot)
  if line_of(pending.request.op) is some(line) {
    @pool.at(slot).standing = @blocked.push(line, slot)
  }

  if expiry_of(pending.request) is some(expiry) {
    @deadlines.add(slot, @deadlines.now + expiry.after.micros())
  }
}

// Does everything that can be done at this instant. Deadlines come last, so that a request whose
// bytes are there doesn't time out.
fn Ring.settle(edit self) {
  loop {
    @start_unblocked()
    if @devices.next_ready() is some(descriptor) {
      @resume(Line { descriptor, is_for_writes: false })
      @resume(Line { descriptor, is_for_writes: true })
    } else if @deadlines.due() is some(slot) {
      expiry = expiry_of(@pool.at(slot).request) else panic("it was given a deadline")
      @finish(slot, expiry.status)
    } else {
      return
    }
  }
}

// Retries the requests in one line, in order, until one of them blocks.
fn Ring.resume(edit self, line: Line) {
  while @first_in(line) is some(slot) {
    status = transfer(edit @devices, edit @task_memory, edit @pool.at(slot)) else return
    @finish(slot, status)
    @start_unblocked()
  }
}

// Starts the requests that were only waiting for others to complete, oldest first. It's a loop,
// and isn't part of `finish`, so that a long chain can't use up the stack.
fn Ring.start_unblocked(edit self) {
  loop {
    if @successor.take() is some(slot) {
      if not @is_held(slot) { @start(slot) }
    } else if @first_held is some(slot) and @can_release(slot) {
      @first_held = @pool.newer(slot)
      if not @links_onward(@pool.older(slot)) { @start(slot) }
    } else {
      return
    }
  }
}

// Completes a request that's in the pool, and lets its chain go on or cancels the rest of it.
fn Ring.finish(edit self, slot: Slot, status: Status) {
  var next = @retire(slot, status)
  if status is :ok {
    @successor = next
  } else {
    while next is some(linked) { next = @retire(linked, :canceled) }
  }
}

// Completes one request, and returns the next in its chain.
fn Ring.retire(edit self, slot: Slot, status: Status) -> Slot? {
  next = if @links_onward(slot) { @pool.newer(slot) } else { none }
  @post(@pool.at(slot), status)

  // It doesn't count as parked after all, if its own submission is still under way.
  if @pool.at(slot).sequence >= @batch_start { @counters.parked -= 1 }

  if @first_held == slot { @first_held = @pool.newer(slot) }
  if line_of(@pool.at(slot).request.op) is some(line) {
    @blocked.remove(line, slot, @pool.at(slot).standing)
  }

  @by_tag.remove(@pool.at(slot).request.tag, slot, @pool.at(slot).place)
  @deadlines.remove(slot)
  @pool.remove(slot)
  next
}

fn Ring.post(edit self, pending: Pending, status: Status) {
  @completions.post(Completion { tag: pending.request.tag, status, moved: pending.moved })
  @counters.completed += 1
}
