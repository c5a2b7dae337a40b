# sysring
sysring is a Stet package of batched asynchronous system calls, in the style of Linux's io_uring. It's for simulating a server that would otherwise spend its time entering the kernel for tiny reads and writes.

Your program plays the *task*, which hands a whole batch of reads, writes, timers and cancels to a *ring* in one *crossing* into the kernel. The kernel finishes what it can at once, and parks the rest in a fixed pool, with no threads. Each request gets one *completion* that carries your tag, and you collect those without crossing again. Time is simulated, so every run is repeatable. The package needs no permissions.

## Run a tracking server
With this package in a folder named sysring, make a program beside it:

```sh
stet new tracker tool empty
cd tracker
stet add ../sysring local/sysring
```

Save the server below as src/main.stet, and run it:

```sh
stet run src/main.stet
```

Each truck has a chain of three requests, which reads a report, copies it to a journal, and then acknowledges it. On each tick, the server submits its new chains, lets 10 ms pass, and handles what has completed. One truck connects after the first tick, and the other goes silent and times out.

```stet
import local/sysring { Batch, Completion, Io, Limits, Request, Ring }
import local/sysring/pipes { Pipes }

// The task's memory has one buffer that all the trucks share, and then the reply "OK".
const buffer_size = 32

// A tag says which truck a request is for, and which step of its chain.
type Step = receive | record | acknowledge

fn tag_of(truck: Int, step: Step) -> u64 { u64(truck * Step.all.size + Int(step)) }

data Connection { uplink: u32, downlink: u32 }

data Server {
  ring: Ring<Pipes>,
  journal: u32,
  trucks: List<Connection> = [],
  batch: Batch = Batch.new(),
}

fn Server.new() -> Server {
  var pipes = Pipes.new()
  journal = pipes.open(1024)
  var ring = Ring.new(pipes, Limits {
    pool: 16,
    completions: 16,
    memory: buffer_size + 2,
    shared_buffers: 1,
    shared_size: buffer_size,
  })

  ring.memory()[buffer_size..].copy_from("OK")
  Server { ring, journal }
}

// The ring owns the pipes by now, so a new truck's are opened in an interrupt.
fn Server.connect(edit self) -> Connection {
  connection = @ring.interrupt((edit pipes) => {
    Connection { uplink: pipes.open(64), downlink: pipes.open(64) }
  })

  @trucks.push(connection)
  @expect_report(@trucks.size - 1)
  connection
}

// Each of these requests starts only once the one before it has succeeded.
fn Server.expect_report(edit self, truck: Int) {
  Connection { uplink, downlink } = @trucks[truck]
  reply = Io { descriptor: downlink, address: buffer_size, size: 2 }
  @batch.add(Request {
    tag: tag_of(truck, :receive),
    op: :read_shared(uplink),
    timeout: 15ms,
    links_next: true,
  })

  @batch.add(Request { tag: tag_of(truck, :record), op: :forward(@journal), links_next: true })
  @batch.add(Request { tag: tag_of(truck, :acknowledge), op: :write(reply), timeout: 15ms })
}

fn Server.tick(edit self) {
  @ring.submit(@batch.packed)
  @batch.clear()
  @ring.advance_to(@ring.now() + 10ms)

  // Giving the buffers back lets more reports in, so go on until there's none to give back.
  loop {
    while @ring.next_completion() is some(done) { @handle(done) }
    if @ring.give_back_all() == 0 { break }
  }
}

fn Server.handle(edit self, done: Completion) {
  (truck, step) = (Int(done.tag) / Step.all.size, Step.all[Int(done.tag) % Step.all.size])
  if done.status is not :ok | :canceled {
    // The request may have stopped within a message, so this connection isn't used again.
    Console.print("{@ring.now()}: truck {truck} is dropped ({done.status})")
    @ring.interrupt((edit pipes) => {
      _ = pipes.close(@trucks[truck].uplink)
      _ = pipes.close(@trucks[truck].downlink)
    })
  } else if done.status is :ok and done.buffer is some(number) {
    start = Int(number) * buffer_size
    report = @ring.memory()[start + 2..start + done.moved]
    Console.print("{@ring.now()}: truck {truck} is at {report.utf8_lossy()}")
  } else if done.status is :ok and step is :acknowledge {
    @expect_report(truck)
  }
}

// This stands for a truck. A report is a two-byte length, and then that many bytes.
fn send(edit ring: Ring<Pipes>, connection: Connection, place: Str) {
  report = concat([u16(place.size).le_bytes(), place])
  _ = ring.interrupt((edit pipes) => pipes.write(connection.uplink, report))
}

fn main() {
  var server = Server.new()
  early = server.connect()
  send(edit server.ring, early, "the depot")
  server.tick()

  late = server.connect()
  send(edit server.ring, early, "the tunnel")
  send(edit server.ring, late, "the harbor")
  server.tick()

  // The first truck goes silent.
  for place in ["the bridge", "the market"] {
    send(edit server.ring, late, place)
    server.tick()
  }

  counters = server.ring.counters
  Console.print("{counters.accepted} requests took {counters.crossings} crossings")
}
```
```text
10ms: truck 0 is at the depot
20ms: truck 0 is at the tunnel
20ms: truck 1 is at the harbor
30ms: truck 1 is at the bridge
40ms: truck 1 is at the market
40ms: truck 0 is dropped (timed_out)
18 requests took 5 crossings
```

A longer run would also have to empty the journal and the downlinks, since a write waits while its pipe is full.

The package has a larger demo, in which 100 trucks make 15,221 requests in 51 crossings. Run it from the package's folder:

```sh
stet run demo/main.stet
```

## Mistakes to avoid
- **One `give_back_all` lets through only about one report for each buffer.** Collect and call it again until it returns 0, as the tick above does.
- **Only a forward keeps a shared buffer.** Don't give one back while your own `write` is sending it, or that may send another truck's report.
- **A truck that goes silent within a message keeps its buffer,** so shared reads need timeouts. Without them, as many silent trucks as there are buffers will stop the whole fleet.
- **A forward that's a barrier, or behind one, can keep the buffer that an earlier read is waiting for.** Each then waits for the other, until the read times out or you cancel one of them.
- **The ring doesn't stop an `Io` from pointing into the shared buffers,** so keep your own reads clear of them.
- **A short `read` succeeds, and its chain goes on.** A linked `write` then sends its whole buffer, including the old bytes that the read didn't replace. Use `forward` or `read_exact` to avoid this.
- **A request that fails partway leaves its stream in the middle of a message.** Deal with that as soon as you collect the failure, as [described below](#when-a-request-fails-partway).
- **`wait` doesn't notice by itself that a device has become ready, but `interrupt` does.** So change a device inside an interrupt, or call `interrupt` after it has changed.
- **Whether a device blocks mustn't depend on the size asked for.** If it does, a small write that would fit can stay parked after the large one ahead of it has timed out.
- **After `Ring.new`, your `pipes` is a copy,** and the ring doesn't see what you do to it. Open later pipes in an interrupt, as `connect` does above.

## What's proved
These rules are proved of the code that runs, for any batches, any order of calls and any answers from the devices. rules.stet states the first three.

- **Each request completes once.** Between calls, each accepted request has exactly one completion or is still pending, and `pending()` counts those that are. Every completion answers an accepted request and has its tag. If the request names a buffer, `moved` is no more than its size. `next_completion` gives each out once, in order.
- **A linked request starts only after the one before it has succeeded.** Otherwise it can only end as `:canceled`. By the time that you can collect a failure, the rest of its chain has been canceled.
- **Neither the pool nor the completions ever overflow.** A batch is accepted exactly when it's well formed and has no more requests than `room()`, which is all the room that your limits leave. A refused batch changes nothing but the counters.
- **A request starts as you wrote it,** with the operation, buffer and timeout that you gave its `Batch`. `:malformed` names the first request that breaks the format. A device is asked to read or write only for a pending request whose turn in its chain has come.
- **A message read takes no more bytes than its own copy of the length gives.** Once it's reading, it succeeds exactly when it has them all, and is `:too_long` exactly when they won't fit, with only the length moved.
- **No byte moves after a request fails partway,** on that descriptor in that direction, until you collect its completion. A request ends as `:out_of_step` only during that time, and only if that's its own descriptor and direction.
- **No shared buffer is lost or lent twice.** Each is free, being filled by one read, lent to you by a completion, or kept for a pending forward. A shared read fills only its own buffer or a free one. `give_back` returns true exactly when you hold the buffer, and otherwise changes nothing.
- **`give_back_all` gives back just the buffers that you hold,** returns how many, and is at most one crossing. It frees no buffer that's being filled, is kept for a forward, or has a completion that you haven't collected.
- **No deadline fires early, and no call returns with one overdue.** A request that has to wait gets a deadline at its delay or its timeout, whichever is first. A timer ends as it starts only if its delay is zero.
- **A wait returns true exactly when enough completions are ready.** One with a limit doesn't give up before it or run past it. One with no limit gives up only when no deadline that the clock can reach is left, and leaves the clock where it was or at a deadline that fired.
- **No index, sum or conversion can fail** in the ring or in `Pipes`, whatever bytes you submit, apart from 64-bit counters.
- **Looking up a tag or a descriptor passes at most 64 others** in a hash table, however they collide.
- **The loops end, if your devices' calls return and they report each event once.** The loop that asks them what's ready relies on that. Each pass of the loops in `submit`, `wait` and `advance_to` uses up a request or moves the clock, and every other loop ends.
- **A ring with `Pipes` never allocates** to submit, wait, cancel, pass time, collect or give back.
- **Pipes reuse their memory.** A shelf of buffers is added only when every shelf with that size of buffer is full.
- **A pipe's read or write of no bytes never blocks,** and changes nothing.

## What's only tested
The tests compare random histories with a slow, plain kernel and plain pipes, and check the rules directly on other histories. They also fill a pool of a million requests, and run a fleet of 100,000 trucks. The rules below rest on those tests alone.

- **The right bytes move.** The ring hands a device the request's descriptor and the right part of its buffer, which the proved rules rely on. No byte is lost or reordered, and a forward sends just the bytes that its read moved.
- **A pending request goes on when it should,** which is when its bytes come, a shared buffer is freed for it, or a barrier lets it go.
- **Nothing passes a barrier, and a cancel finds the right request.**
- **A message read's copy of the length is the length that was sent,** and a shared read can use all of `shared_size`.
- **A request that's out of step reports no bytes and no buffer,** and those that were already waiting end within the call.
- **A completion's `buffer` is the one that has its bytes,** and it's kept for every forward of them. `give_back_all` leaves no read waiting while a buffer is free.
- **A deadline stays where it was set, and its request ends when it fires.** A wait stops as soon as its completions are ready.
- **Requests are served in the right order,** and shared buffers are freed and offered in the right order.
- **The rest of what's reported is right.** That covers a completion's status, which limit a batch is refused for, which calls are a crossing, and the counters other than `accepted` and `completed`.
- **Pipes take the memory that this page says.** That covers how large the shelves are, when they're freed, and how much is resident.

## What's checked as the ring runs
The ring panics if one of these doesn't hold.

- Your shared buffers have to fit in the memory, and `advance_to` mustn't go backward. A device's count of bytes has to be at least 1, and fit what's left of the buffer.
- No more than 2^56 requests are accepted, and no more than 2^32 pipes are opened.
- The ring itself gives no forward two shared buffers, never has two uncollected requests that failed partway on one descriptor in one direction, and never lowers `counters.parked`.

`stet add` counts about 200 guards and 16 loops as unproved, because it doesn't use the claims. The guards stay in the build, though proved.stet shows that they can't fail. The first `stet release` of a program that uses a ring proves the scheduler again for its own devices, which takes a few minutes.

## Requests
An `Io` names a descriptor, and a buffer by its address and size in the task's memory.

| `op` | Succeeds when |
|-|-|
| `:read(io)` | Any bytes have been read |
| `:read_exact(io)` | The buffer is full |
| `:read_message(io)` | A whole message has been read |
| `:read_shared(descriptor)` | A whole message has been read into a shared buffer |
| `:write(io)` | The whole buffer has been written |
| `:forward(descriptor)` | The bytes that its chain last read have been written |
| `:timer(delay)` | The delay has passed |
| `:cancel(tag)` | It has canceled the oldest earlier request with that tag. If none is pending, it ends as `:not_found` |
| `:nop` | It starts |

Any request can also have:
- **`timeout`,** after which it ends as `:timed_out`.
- **`links_next`,** so that the next request starts only after this one succeeds. If it fails, the rest of the chain ends as `:canceled`.
- **`is_barrier`,** so that it starts after all earlier requests have completed, and later ones wait for it.

A completion has the `tag`, a `status`, the bytes `moved`, which count even if the request then timed out or was canceled, and any shared `buffer` that it took. A `Batch` packs each request into 32 bytes, whose layout is in engine/wire.stet.

Here one chain echoes four bytes.

```stet
import local/sysring { Batch, Io, Limits, Request, Ring }
import local/sysring/pipes { Pipes }

fn main() {
  var pipes = Pipes.new()
  inbox = pipes.open(64)
  outbox = pipes.open(64)
  var ring = Ring.new(pipes, Limits { pool: 8, completions: 16, memory: 1024 })

  // Read four bytes, giving up after 50 ms, and echo them only if that succeeds.
  buffer = Io { descriptor: inbox, address: 0, size: 4 }
  batch = Batch.of([
    Request { tag: 1, op: :read_exact(buffer), timeout: 50ms, links_next: true },
    Request { tag: 2, op: :write(Io { ..buffer, descriptor: outbox }) },
  ])

  ring.submit(batch.packed)  // One crossing. Nothing has arrived, so the chain is parked.
  _ = ring.interrupt((edit devices) => devices.write(inbox, "ping"))

  while ring.next_completion() is some(done) {
    Console.print("{done.tag}: {done.status}, {done.moved} bytes")
  }

  Console.print("crossings saved: {ring.counters.crossings_saved()}")
}
```
```text
1: ok, 4 bytes
2: ok, 4 bytes
crossings saved: 1
```

## Messages, forwards and shared buffers
These three requests work with links, barriers, timeouts and cancels, and take turns with their descriptor's other reads or writes.

**`read_message(io)`,** opcode 6, reads a two-byte little-endian length, and then exactly that many bytes, perhaps none. The length goes in the buffer too, and counts in `moved`. The ring keeps its own copy, so overwriting the buffer can't change where the message ends. The read fails as `read_exact` does, or else as `:too_long`:
- having moved only the length, if the message won't fit;
- at once, if the buffer's address is good but its size is 0 or 1.

After a failure in the middle of a message, the rest of it is still to be read. See [When a request fails partway](#when-a-request-fails-partway).

**`forward(descriptor)`,** opcode 7, writes just the bytes that the nearest earlier read of its chain moved, from that read's buffer. Any kind of read counts, and other requests may come between. With no such read, the forward is `:malformed`. As with a write, leave the buffer alone until the forward completes.

**`read_shared(descriptor)`,** opcode 8, is a `read_message` into a shared buffer. The limits `shared_buffers`, at most 65,535, and `shared_size` are both 0 by default. Buffer k is at address k × `shared_size`, and `Ring.new` panics unless they all fit in `memory`. If the ring has none, the read ends as `:bad_address`.
- With its first byte, it takes a buffer: the free one that was freed last, or else the lowest never used.
- Its completion's `buffer` gives that number, however it ended. Completions that took no buffer give none.
- `give_back(number)` returns true if you've collected that completion and haven't since given the buffer back. Otherwise it returns false and does nothing.
- A buffer is free again once you've given it back and no pending forward uses it.
- If a shared read would try its descriptor for a first byte while no buffer is free, or others are waiting for one, it waits for one instead. Its timeout keeps running. Reads behind it on its descriptor wait until it ends, and then go on.
- Freed buffers are offered to such reads in the order that they began waiting, after requests that can start and before ready descriptors. One that finds no bytes takes nothing, and waits for bytes again.
- `give_back` is a crossing only if it frees a buffer while a read is waiting for one. That read goes on within the call.

**`give_back_all()`** gives back every buffer that you hold, however its read ended, and returns how many.
- **It leaves out a buffer whose completion you haven't collected,** so no report is overwritten before you've seen it. A read that's partway through its message keeps its buffer too, as does one that takes a buffer during the call.
- A buffer that you've already given back isn't counted again, and afterward `give_back` is false for those that were counted. One that a pending forward uses is counted, and is free once its forwards have ended.
- Buffers are freed from the highest number to the lowest, so the lowest is the next one taken. Only then are they offered to waiting reads, within the call. When it returns, no read is waiting for a buffer while one is free.
- It's one crossing if it frees a buffer while a read is waiting for one, and otherwise none. With nothing to give back, it returns 0 and does nothing.

## When a request fails partway
A read or a write of any kind *fails partway* if it has moved some bytes, and ends as anything but `:ok` or `:closed`.

Until you collect that completion, every other request on the same descriptor in the same direction ends as **`:out_of_step`** when it would try the descriptor. It moves nothing, and neither takes nor waits for a shared buffer. Those that are already waiting end within the same call, in order. A read or a write of no bytes doesn't try its descriptor, so it still succeeds.

**The protection ends as soon as you collect the completion.** The descriptor then works as before, though it's still in the middle of a message. A message read would take the rest for a new message, and a write would put its bytes inside the unfinished one. That includes a request submitted earlier, if a link or a barrier has delayed it until then. So do one of these first, before you submit anything else, give a buffer back, cancel, or let time or the outside world go on:
- **Skip the rest of a message that you were reading,** with a `read_exact` of 2 + its length − `moved` bytes. If `moved` is 1, read the length's other byte first.
- **Finish what you were writing,** with a `write` of the rest, which starts `moved` bytes into the buffer. For a forward, that's its read's buffer. So if you want this choice, don't give a shared buffer back until its forward, or this write, has succeeded.
- **Close the descriptor,** as with `ring.interrupt((edit devices) => devices.close(descriptor))`. A closed pipe still gives up what it holds, so empty it in that same interrupt if any read of it may follow.

Here a report that's too long is skipped.

```stet
import local/sysring { Batch, Io, Limits, Request, Ring }
import local/sysring/pipes { Pipes }

fn main() {
  var pipes = Pipes.new()
  uplink = pipes.open(64)
  var ring = Ring.new(pipes, Limits { pool: 8, completions: 8, memory: 8 + 65_535 })
  report = Io { descriptor: uplink, address: 0, size: 8 }
  receive = Request { tag: 1, op: :read_message(report) }

  ring.submit(Batch.of([receive, receive]).packed)
  sent = concat([[9, 0], "northeast", [4, 0], "west"])
  _ = ring.interrupt((edit devices) => devices.write(uplink, sent))

  while ring.next_completion() is some(done) {
    Console.print("{done.tag}: {done.status}, {done.moved} bytes")
    if done.status is :too_long {
      // Read the rest of the message into scratch memory, and only then the next one.
      left = 2 + u32(ring.memory().load_le16(report.address)) - done.moved
      rest = Io { descriptor: uplink, address: 8, size: left }
      skip = Request { tag: 2, op: :read_exact(rest), links_next: true }
      ring.submit(Batch.of([skip, receive]).packed)
    }
  }

  Console.print("the last report was {ring.memory()[2..6].utf8_lossy()}")
}
```
```text
1: too_long, 2 bytes
1: out_of_step, 0 bytes
2: ok, 9 bytes
1: ok, 6 bytes
the last report was west
```

## The ring
| Call | What it does | Crossings |
|-|-|-|
| `submit(packed)` | Accepts the whole batch, or fails with `:malformed`, `:pool_full` or `:completions_full` and runs none of it | 1 |
| `wait(count, until)` | Runs the clock until `count` completions are ready, or the time is `until` | 1, or 0 if they're ready |
| `submit_and_wait(packed, count, until)` | Both of those | 1 |
| `cancel(tag)` | Cancels a request, even if the ring is full or a barrier is waiting | 1 |
| `next_completion()` | Takes the oldest completion, which frees its space | 0 |
| `give_back(number)` | Gives back a shared buffer | 1 if a waiting read is offered it, or else 0 |
| `give_back_all()` | Gives back all the shared buffers that you hold, and returns how many | 1 if any waiting read is offered one, or else 0 |
| `memory()` | The task's memory, which an `Io`'s address points into | 0 |
| `room()`, `pending()`, `now()`, `counters` | The largest batch that would fit, the requests in the pool, the time, and the totals | 0 |
| `interrupt(event)`, `advance_to(time)` | The outside world acts on the devices, or time passes | 0 |

The clock ends at END, the longest `Duration`, which is `(1 << 60) * 1us`. **A deadline beyond END never fires.** One at exactly END does, so leave a `timeout` out if you want none.

**For `wait` and `submit_and_wait`, a limit of END means no limit.** The wait fires deadlines in order, and returns true as soon as enough completions are ready. Once no running timer or timeout is left that can fire, it returns false. The clock is then at the last deadline that fired during the wait, or where it was if none did. A deadline whose request has already ended doesn't move the clock, and nor does one beyond END.

`counters.crossings_saved()` is the requests accepted, less the crossings made.

## Pipes and other devices
`Pipes` is a ready-made set of devices. `open(capacity)` returns the descriptor of a bounded stream of bytes, which both the task and the outside world can `read` and `write`. After `close`, writes fail, and so do reads once they've taken what's left. Descriptors are never reused, so a leftover request can't reach a newer connection.

When the outside world reads or writes no bytes, the answer is `:moved(0)`, even from an empty pipe or a full one, and nothing changes. It's `:closed` or `:bad_descriptor` where a longer call would be. A ring never makes such a call, and panics if a device answers it with `:moved(0)`.

To put your own sockets or disks behind the descriptors in place of `Pipes`, implement the three required methods of `sysring.Devices`. Its `next_ready` has to report each event once, or the ring's calls never return. Its two optional ones are hints that let a large ring load its requests into the cache early.

## Speed
These times are from a shared, virtual Xeon, and vary by up to a half between runs. To measure them yourself, run this from the package's folder:

```sh
stet build bench/fleet.stet -o tmp/fleet
tmp/fleet 100000 6000
tmp/fleet 1000 6000 100
stet build bench/main.stet -o tmp/bench
tmp/bench
```

bench/fleet.stet is a tracking server in which every truck has a chain of three requests parked, and one truck in a hundred sends in each tick. Each load below is 18 million requests, and includes the server's own work and the pipes.

| Load | Time | Peak memory |
|-|-:|-:|
| 100,000 trucks | 1.2 s | 32 MB, or about 42 MB if Linux merges its pages into huge ones |
| 1,000 trucks | 0.8 s | 1.7 MB |

bench/main.stet gives these nanoseconds per request. The larger pool is slower because it doesn't fit in the cache.

| Load | Batches of 256 | Batches of 1,048,576 |
|-|-:|-:|
| Nops | 6 | 13 |
| Writes and reads of 16 bytes that don't block | 14 | 20 |
| Parked reads with timeouts, linked to writes | 40 | 110 |
| Timers of random lengths | 80 | 240 |
| Parked reads and their cancels | 35 | 95 |

## Memory
A ring or a pipe sets its memory aside when it's made, but the system may provide the pages only as they're first used.

A ring sets aside 60 KB, and about 305 bytes for each request that its limits allow. In a large ring, most of that is never touched: a parked chain of up to three requests takes one slot of 96 bytes, and a few more in the indexes. A `read_message`, a `read_shared` or a `forward` begins a new slot.

An empty pipe takes 4 bytes, and borrows a buffer only while it holds something. Buffers of one size are allocated together, as a *shelf*. A closed pipe keeps its 4 bytes. Add 4 if there are over 255 shelves, and 4 if the pipes have over eight capacities. Opening a pipe sets its buffer aside, so that reading and writing never allocate, but the buffer takes resident memory only once it's used. So 100,000 new pipes of 65,536 bytes take 1 MB, or 4 MB with every capacity up to that. Opening and closing one takes about 30 ns, however many are open. bench/connections.stet measures both.

**These limits remain.** The figures are from Linux, and depend on Stet's allocator.
- Every open pipe takes address space for its whole buffer, so the system has to allow overcommitting. Don't copy a large `Pipes`, as by using it after `Ring.new`, since the copy is all resident.
- Only the first eight capacities that you use get buffers of their exact size. Later ones are rounded up to a power of two, though a pipe still holds just its own capacity.
- Shelves under 128 KB are always resident, which comes to about 256 KB for each size of buffer. Once a program has some 450 larger allocations of any kind, new ones of up to 32 MB are resident too, and so are those that the allocator has reused. That can cost about 100 MB for each size.
- Pipes of under 512 bytes never have shelves over 32 MB. Beyond about three million of them, each new one may take its whole capacity.
- A page that has been used stays resident until its shelf is freed, which is when all of the shelf's pipes are closed and empty. A shelf can be as large as all the earlier ones of its size, up to 1 GB.
- Each size keeps its small shelves and one other for later pipes. Once all of its pipes have gone, that's about 1 MB, or one buffer if that's larger.

## Changing the package
NOTES.md has the rules that a change has to keep. AGENTS.md says where everything is, and which checks to run.
