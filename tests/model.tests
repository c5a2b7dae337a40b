// A slow, plain kernel, written from the rules. It keeps one list, and searches it for everything.
// It shares only data types with the package.

import sysring { Completion, Counters, Devices, Io, Limits, Refusal, Request, Status }
import ./helpers { end }

pub data Job {
  request: Request,
  chain: Int,
  started: (Duration, Int)? = none,  // When it started, and how many had started before it.
  is_done: Bool = false,
  has_failed_partway: Bool = false,
  io: Io? = none,  // What it reads or writes, once it has started.
  moved: u32 = 0,
  shared: u16? = none,   // The shared buffer that it took.
  heard: List<u8> = [],  // What its device has given it.
}

pub data Model<D: Devices + Owned> {
  limits: Limits,
  memory: List<u8>,
  devices: D,
  jobs: List<Job> = [],  // Every request that was ever accepted.
  completions: List<Completion> = [],
  now: Duration = 0s,
  counters: Counters = Counters {},
  held: List<u16> = [],        // The shared buffers that the task has collected and not given back.
  given_back: List<u16> = [],  // Those that it has given back, until they're free.
  freed: List<u16> = [],
  waiting: List<Int> = [],      // The reads that are waiting for a buffer.
  unblocked: List<Int> = [],    // Those that were next when it ended, or when any failed partway.
  uncollected: List<Int> = [],  // The job that each of the completions is for.
}

pub fn Model.pending(self) -> List<Int> {
  List.filled_by(@jobs.size, id => id).filter(id => not @jobs[id].is_done)
}

pub fn Model.submit(edit self, requests: [Request]) -> Refusal? {
  @counters.crossings += 1
  if @refusal(requests) is some(refusal) {
    @counters.refused_batches += 1
    return refusal
  }

  first = @jobs.size
  var chain = first
  for request in requests {
    @jobs.push(Job { request, chain })
    if not request.links_next { chain = @jobs.size }
  }

  @settle()
  @counters.accepted += requests.size
  @counters.parked += @pending().count(id => id >= first)
  none
}

fn Model.refusal(self, requests: [Request]) -> Refusal? {
  pending = @pending().size + requests.size
  for position, request in requests {
    if request.op is :forward(_) and nearest_read(requests[..position]) is none {
      return :malformed(position)
    }
  }

  if requests.last() is some(last) and last.links_next { return :malformed(requests.size - 1) }
  if pending > @limits.pool { return :pool_full }
  if pending + @completions.size > @limits.completions { :completions_full } else { none }
}

// The position of the last read in the chain that would lead to a request after these.
pub fn nearest_read(earlier: [Request]) -> Int? {
  for position, request in reverse earlier {
    if not request.links_next { return none }
    if is_read(request.op) { return position }
  }

  none
}

pub fn Model.cancel(edit self, tag: u64) -> Bool {
  @counters.crossings += 1
  was_found = @cancel_before(@jobs.size, tag)
  @settle()
  was_found
}

fn Model.cancel_before(edit self, limit: Int, tag: u64) -> Bool {
  targets = @pending().filter(id => id < limit and @jobs[id].request.tag == tag)
  @complete(targets.first() else return false, :canceled)
  true
}

pub fn Model.next_completion(edit self) -> Completion? {
  if @completions.is_empty() { return none }

  @uncollected.remove(0)
  completion = @completions.remove(0)
  if completion.buffer is some(buffer) { @held.push(buffer) }
  completion
}

pub fn Model.give_back(edit self, number: Int) -> Bool {
  at = @held.find_where(buffer => buffer == number) else return false
  @given_back.push(@held.remove(at))
  if @free_unused() and not @waiting.is_empty() {
    @counters.crossings += 1
    @settle()
  }

  true
}

pub fn Model.give_back_all(edit self) -> Int {
  buffers = replace(edit @held, []).sorted()
  var has_freed = false
  for buffer in reverse buffers {
    @given_back.push(buffer)
    if @free_unused() { has_freed = true }
  }

  if has_freed and not @waiting.is_empty() {
    @counters.crossings += 1
    @settle()
  }

  buffers.size
}

// Returns whether it freed a buffer.
fn Model.free_unused(edit self) -> Bool {
  at = @given_back.find_where(buffer => not @is_being_forwarded(buffer)) else return false
  @freed.push(@given_back.remove(at))
  true
}

fn Model.is_being_forwarded(self, buffer: u16) -> Bool {
  @pending()
    .any(id => @jobs[id].request.op is :forward(_) and @jobs[@source_of(id)].shared == buffer)
}

// The one that was freed last, or else the lowest that has never been used.
fn Model.free_buffer(self) -> u16? {
  unused = List
    .filled_by(@limits.shared_buffers, number => u16(number))
    .filter(number => not @jobs.any(job => job.shared == number))
  if @freed.is_empty() { try unused.first() } else { try @freed.last() }
}

// Every delay and timeout has to be a multiple of the step.
pub fn Model.tick(edit self, step: Duration = 1us) {
  @now += step
  @settle()
}

pub fn Model.wait(edit self, count: Int, until: Duration) -> Bool {
  if @completions.size < count { @counters.crossings += 1 }
  while @completions.size < count and @now < until {
    if until == end and not @pending().any(id => @can_expire(id)) { break }
    @tick()
  }

  @completions.size >= count
}

// Whether it has a timer or a timeout running that the clock can reach.
fn Model.can_expire(self, id: Int) -> Bool {
  request = @jobs[id].request
  (start, _) = @jobs[id].started else return false
  (request.op is :timer(delay) and delay <= end - start)
    or (request.timeout is some(timeout) and timeout <= end - start)
}

// At one instant, requests start, then free buffers are offered, then ready descriptors are served,
// and then deadlines pass.
pub fn Model.settle(edit self) {
  loop {
    @start_and_offer()
    if not @unblocked.is_empty() {
      job = @jobs[@unblocked.remove(0)]
      @serve(job.buffer().descriptor, job.is_write())
    } else if @devices.next_ready() is some(descriptor) {
      @serve(descriptor, false)
      @serve(descriptor, true)
    } else if @first_due() is some(id) {
      @complete(id, @expiry(id) else panic("it was just found"))
    } else {
      return
    }
  }
}

fn Model.first_due(self) -> Int? {
  due = @pending().filter(id => @expiry(id) is not none)
  try due.min_by(id => (@jobs[id].started else panic("it's due")).1)
}

fn Model.expiry(self, id: Int) -> Status? {
  request = @jobs[id].request
  (start, _) = try @jobs[id].started
  if request.op is :timer(delay) and @now - start == delay { return :ok }
  if @now - start == try request.timeout { :timed_out } else { none }
}

fn Model.start_and_offer(edit self) {
  @start_all()
  while @free_buffer() is not none and @waiting.first() is some(id) {
    @move_bytes(id)
    @waiting.retain(other => other != id)
    @start_all()
  }
}

fn Model.start_all(edit self) {
  while @pending().filter(id => @may_start(id)).first() is some(id) {
    @jobs[id].started = (@now, @jobs.count(job => job.started is not none))
    match @jobs[id].request.op {
      :nop => @complete(id, :ok)
      :timer(delay) => if delay == 0s { @complete(id, :ok) }
      :cancel(tag) => {
        was_found = @cancel_before(id, tag)
        @complete(id, if was_found { :ok } else { :not_found })
      }
      :read(io) | :read_exact(io) | :write(io) | :read_message(io) => @start_io(id, io)
      :read_shared(descriptor) => if @limits.shared_buffers == 0 {
        @complete(id, :bad_address)
      } else {
        @start_io(id, Io { descriptor, address: 0, size: u32(@limits.shared_size) })
      }
      :forward(descriptor) => {
        source = @jobs[@source_of(id)]
        @start_io(id, Io { descriptor, address: source.buffer().address, size: source.moved })
      }
    }
  }
}

fn Model.may_start(self, id: Int) -> Bool {
  job = @jobs[id]
  job.started is none and @jobs[..id].all(earlier => {
    earlier.is_done
      or not (earlier.chain == job.chain or earlier.request.is_barrier or job.request.is_barrier)
  })
}

fn Model.source_of(self, forward: Int) -> Int {
  first = @jobs[forward].chain
  earlier = @jobs[first..forward].map(job => job.request)
  first + (nearest_read(earlier) else panic("it would have been refused"))
}

fn Model.start_io(edit self, id: Int, io: Io) {
  @jobs[id].io = io
  is_write = not is_read(@jobs[id].request.op)
  if Int(io.address) + io.size > @memory.size {
    @complete(id, :bad_address)
  } else if io.size < 2 and is_message(@jobs[id].request.op) {
    @complete(id, :too_long)
  } else if io.size == 0 {
    @complete(id, :ok)
  } else if @first_in_line(io.descriptor, is_write) == id {
    @try_descriptor(id)
  }
}

fn Model.serve(edit self, descriptor: u32, is_write: Bool) {
  while @first_in_line(descriptor, is_write) is some(id) {
    if @waiting.has(id) or @unblocked.has(id) { return }

    @try_descriptor(id)
    if not @jobs[id].is_done { return }
    @start_and_offer()
  }
}

fn Model.try_descriptor(edit self, id: Int) {
  if @is_out_of_step(@jobs[id]) {
    @complete(id, :out_of_step)
  } else if @jobs[id].wants_a_buffer() and (@free_buffer() is none or not @waiting.is_empty()) {
    @waiting.push(id)
  } else {
    @move_bytes(id)
  }
}

fn Model.is_out_of_step(self, job: Job) -> Bool {
  @uncollected.any(id => {
    other = @jobs[id]
    other.has_failed_partway
      and other.buffer().descriptor == job.buffer().descriptor
      and other.is_write() == job.is_write()
  })
}

fn Job.is_write(self) -> Bool { @request.op is :write(_) | :forward(_) }

fn Job.wants_a_buffer(self) -> Bool { @request.op is :read_shared(_) and @moved == 0 }

fn Model.first_in_line(self, descriptor: u32, is_write: Bool) -> Int? {
  line = @pending().filter_map(id => {
    op = @jobs[id].request.op
    (_, turn) = try @jobs[id].started
    if (try @jobs[id].io).descriptor == descriptor and is_read(op) != is_write {
      some((turn, id))
    } else {
      none
    }
  })

  (try line.min()).1
}

fn Job.buffer(self) -> Io {
  @io else panic("it isn't a read or a write that has started")
}

fn is_read(op: sysring.Op) -> Bool { op is :read(_) | :read_exact(_) or is_message(op) }

fn is_message(op: sysring.Op) -> Bool { op is :read_message(_) | :read_shared(_) }

// How many bytes it's after, as far as it knows.
fn Job.goal(self, io: Io) -> Int {
  if is_message(@request.op) { 2 + Int(@heard.le16(0) else 0) } else { io.size }
}

fn Model.move_bytes(edit self, id: Int) {
  op = @jobs[id].request.op
  offered = if @jobs[id].wants_a_buffer() { @free_buffer() } else { none }
  if offered is some(number) {
    @jobs[id].io = Io { ..@jobs[id].buffer(), address: u32(number * @limits.shared_size) }
  }

  io = @jobs[id].buffer()
  while @jobs[id].moved < @jobs[id].goal(io) {
    if @jobs[id].goal(io) > io.size { return @complete(id, :too_long) }

    (from, to) = (io.address + @jobs[id].moved, io.address + @jobs[id].goal(io))
    answer = if not is_read(op) {
      @devices.write(io.descriptor, @memory[from..to])
    } else {
      @devices.read(io.descriptor, edit @memory[from..to])
    }

    match answer {
      :moved(count) => {
        if @jobs[id].wants_a_buffer() {
          @jobs[id].shared = offered
          _ = @freed.pop()
        }

        @jobs[id].moved += u32(count)
        @jobs[id].heard.extend(@memory[from..from + count])
      }
      :would_block => return
      :closed => return @complete(id, :closed)
      :bad_descriptor => return @complete(id, :bad_descriptor)
      :io_error => return @complete(id, :io_error)
    }

    if op is :read(_) { break }
  }

  @complete(id, :ok)
}

fn Model.complete(edit self, id: Int, status: Status) {
  @jobs[id].is_done = true
  @jobs[id].has_failed_partway = @jobs[id].moved > 0 and status is not :ok | :closed
  @uncollected.push(id)
  job = @jobs[id]
  @completions.push(Completion {
    tag: job.request.tag,
    status,
    moved: job.moved,
    buffer: job.shared,
  })

  @counters.completed += 1
  _ = @free_unused()

  // After any other failure partway, its descriptor is being served already.
  was_interrupted = job.has_failed_partway and status is :timed_out | :canceled
  if @waiting.has(id) or @unblocked.has(id) or was_interrupted {
    @waiting.retain(other => other != id)
    @unblocked.retain(other => other != id)
    if @first_in_line(job.buffer().descriptor, job.is_write()) is some(next) {
      @unblocked.push(next)
    }
  }

  if status is not :ok and @jobs.get(id + 1) is some(next) and next.chain == job.chain {
    if not next.is_done { @complete(id + 1, :canceled) }
  }
}
