# sysring
Batched asynchronous system calls for a simulated task, in the style of Linux's io_uring. The task submits reads, writes, timers and cancels in one crossing into the kernel. The kernel finishes what it can at once, parks the rest in a fixed pool with no threads, and posts one completion for each request, with the caller's tag. Time is simulated, so every run is repeatable.

Add it to a program with `stet add PATH/TO/THIS/FOLDER local/sysring`. It needs no permissions.

```stet
import local/sysring { Batch, Io, Limits, Request, Ring }
import local/sysring/pipes { Pipes }

fn main() {
  var pipes = Pipes.new()
  inbox = pipes.open(64)
  outbox = pipes.open(64)
  var ring = Ring.new(pipes, Limits { pool: 8, completions: 16, memory: 1024 })

  // Read four bytes, giving up after 50 ms, and echo them only if that succeeds.
  buffer = Io { descriptor: inbox, address: 0, size: 4 }
  batch = Batch.of([
    Request { tag: 1, op: :read_exact(buffer), timeout: 50ms, links_next: true },
    Request { tag: 2, op: :write(Io { ..buffer, descriptor: outbox }) },
  ])

  ring.submit(batch.packed)  // One crossing. Nothing has arrived, so the chain is parked.
  _ = ring.interrupt((edit devices) => devices.write(inbox, "ping"))

  while ring.next_completion() is some(done) {
    Console.print("{done.tag}: {done.status}, {done.moved} bytes")
  }

  Console.print("crossings saved: {ring.counters.crossings_saved()}")
}
```
```text
1: ok, 4 bytes
2: ok, 4 bytes
crossings saved: 1
```

demo/main.stet is a tracking server for 100 trucks, which makes 15,221 requests in 51 crossings. Run it with `stet build demo/main.stet -o tmp/demo && tmp/demo`.

## Requests
| `op` | Succeeds when |
|-|-|
| `:read(io)` | Any bytes have been read |
| `:read_exact(io)` | The buffer is full |
| `:read_message(io)` | A whole message has been read |
| `:read_shared(descriptor)` | A whole message has been read into a shared buffer |
| `:write(io)` | The whole buffer has been written |
| `:forward(descriptor)` | The bytes that its chain last read have been written |
| `:timer(delay)` | The delay has passed |
| `:cancel(tag)` | It has canceled the oldest earlier request with that tag. If none is pending, it ends as `:not_found` |
| `:nop` | It starts |

**A short `read` succeeds, and its chain goes on.** A linked `write` then sends its whole buffer, including the old bytes that the read didn't replace. Use `forward` or `read_exact` to avoid this.

Any request can also have:
- **`timeout`,** after which it ends as `:timed_out`.
- **`links_next`,** so that the next request starts only after this one succeeds. If it fails, the rest of the chain ends as `:canceled`.
- **`is_barrier`,** so that it starts after all earlier requests have completed, and later ones wait for it.

A completion has the `tag`, a `status`, the bytes `moved`, which count even if the request then timed out or was canceled, and any shared `buffer` that it took. A `Batch` packs each request into 32 bytes, whose layout is in engine/wire.stet.

## Messages, forwards and shared buffers
One chain can read, journal and acknowledge a report of any length, and hold a buffer only once bytes come. Here two trucks share one buffer.

```stet
import local/sysring { Batch, Io, Limits, Request, Ring }
import local/sysring/pipes { Pipes }

fn main() {
  var pipes = Pipes.new(), batch = Batch.new()
  journal = pipes.open(64)
  uplinks = [pipes.open(64), pipes.open(64)]
  downlinks = [pipes.open(64), pipes.open(64)]

  // The shared buffer is at address 0, and the acknowledgement comes after it.
  limits = Limits { pool: 8, completions: 8, memory: 18, shared_buffers: 1, shared_size: 16 }
  var ring = Ring.new(pipes, limits)
  ring.memory()[16..].copy_from("OK")

  for truck in 0..2 {
    tag = u64(10 * truck)
    reply = Io { descriptor: downlinks[truck], address: 16, size: 2 }
    batch.add(Request { tag: tag + 1, op: :read_shared(uplinks[truck]), links_next: true })
    batch.add(Request { tag: tag + 2, op: :forward(journal), links_next: true })
    batch.add(Request { tag: tag + 3, op: :write(reply) })
  }

  ring.submit(batch.packed)
  _ = ring.interrupt((edit devices) => devices.write(uplinks[1], concat([[5, 0], "north"])))
  _ = ring.interrupt((edit devices) => devices.write(uplinks[0], concat([[4, 0], "east"])))

  while ring.next_completion() is some(done) {
    Console.print("{done.tag}: {done.status}, {done.moved} bytes")
    if done.buffer is some(number) {
      start = number * limits.shared_size
      if done.status is :ok {
        report = ring.memory()[start + 2..start + done.moved]
        Console.print("  buffer {number} has {report.utf8_lossy()}")
      }

      _ = ring.give_back(number)  // Even after a failure. This lets the other truck's read go on.
    }
  }

  Console.print("crossings: {ring.counters.crossings}")
}
```
```text
11: ok, 7 bytes
  buffer 0 has north
12: ok, 7 bytes
13: ok, 2 bytes
1: ok, 6 bytes
  buffer 0 has east
2: ok, 6 bytes
3: ok, 2 bytes
crossings: 2
```

These three requests work with links, barriers, timeouts and cancels, and take turns with their descriptor's other reads or writes.

**`read_message(io)`,** opcode 6, reads a two-byte little-endian length, and then exactly that many bytes, perhaps none. The length goes in the buffer too, and counts in `moved`. It fails as `read_exact` does, or else as `:too_long`:
- having moved only the length, if the message won't fit;
- at once, if the buffer's address is good but its size is 0 or 1.

After a failure in the middle of a message, the rest of it is still to be read. See [When a request fails partway](#when-a-request-fails-partway).

**`forward(descriptor)`,** opcode 7, writes just the bytes that the nearest earlier read of its chain moved, from that read's buffer. Any kind of read counts, and other requests may come between. With no such read, the forward is `:malformed`. As with a write, leave the buffer alone until the forward completes.

**`read_shared(descriptor)`,** opcode 8, is a `read_message` into a shared buffer. The limits `shared_buffers`, at most 65,535, and `shared_size` are both 0 by default. Buffer k is at address k × `shared_size`, and `Ring.new` panics unless they all fit in `memory`. If the ring has none, the read ends as `:bad_address`.
- With its first byte, it takes a buffer: the free one that was freed last, or else the lowest never used.
- Its completion's `buffer` gives that number, however it ended. Completions that took no buffer give none.
- `give_back(number)` returns true if you've collected that completion and haven't since given the buffer back. Otherwise it returns false and does nothing.
- A buffer is free again once you've given it back and no pending forward uses it.
- If a shared read would try its descriptor for a first byte while no buffer is free, or others are waiting for one, it waits for one instead. Its timeout keeps running. Reads behind it on its descriptor wait until it ends, and then go on.
- Freed buffers are offered to such reads in the order that they began waiting, after requests that can start and before ready descriptors. One that finds no bytes takes nothing, and waits for bytes again.
- `give_back` is a crossing only if it frees a buffer while a read is waiting for one. That read goes on within the call.

**`give_back_all()`** gives back every buffer that you hold, however its read ended, and returns how many. So a tick can collect its completions, use their bytes, and end with this one call.
- **It leaves out a buffer whose completion you haven't collected,** so no report is overwritten before you've seen it. A read that's partway through its message keeps its buffer too, as does one that takes a buffer during the call.
- A buffer that you've already given back isn't counted again, and afterward `give_back` is false for those that were counted. One that a pending forward uses is counted, and is free once its forwards have ended.
- Buffers are freed from the highest number to the lowest, so the lowest is the next one taken. Only then are they offered to waiting reads, within the call. When it returns, no read is waiting for a buffer while one is free.
- It's one crossing if it frees a buffer while a read is waiting for one, and otherwise none. With nothing to give back, it returns 0 and does nothing.

**Keep your own reads' buffers clear of the shared ones.** The ring doesn't stop an `Io` from pointing into them.

## When a request fails partway
A read or a write of any kind *fails partway* if it has moved some bytes, and ends as anything but `:ok` or `:closed`.

Until you collect that completion, every other request on the same descriptor in the same direction ends as **`:out_of_step`** when it would try the descriptor. It moves nothing, and neither takes nor waits for a shared buffer. Those that are already waiting end within the same call, in order. A read or a write of no bytes doesn't try its descriptor, so it still succeeds.

**The protection ends as soon as you collect the completion.** The descriptor then works as before, though it's still in the middle of a message. A message read would take the rest for a new message, and a write would put its bytes inside the unfinished one. That includes a request submitted earlier, if a link or a barrier has held it back until then. So do one of these first, before you submit anything else, give a buffer back, cancel, or let time or the outside world go on:
- **Skip the rest of a message that you were reading,** with a `read_exact` of 2 + its length − `moved` bytes. If `moved` is 1, read the length's other byte first.
- **Finish what you were writing,** with a `write` of the rest, which starts `moved` bytes into the buffer. For a forward, that's its read's buffer. So if you want this choice, don't give a shared buffer back until its forward, or this write, has succeeded.
- **Close the descriptor,** as with `ring.interrupt((edit devices) => devices.close(descriptor))`. A closed pipe still gives up what it holds, so empty it in that same interrupt if any read of it may follow.

Here a report that's too long is skipped.

```stet
import local/sysring { Batch, Io, Limits, Request, Ring }
import local/sysring/pipes { Pipes }

fn main() {
  var pipes = Pipes.new()
  uplink = pipes.open(64)
  var ring = Ring.new(pipes, Limits { pool: 8, completions: 8, memory: 8 + 65_535 })
  report = Io { descriptor: uplink, address: 0, size: 8 }
  receive = Request { tag: 1, op: :read_message(report) }

  ring.submit(Batch.of([receive, receive]).packed)
  sent = concat([[9, 0], "northeast", [4, 0], "west"])
  _ = ring.interrupt((edit devices) => devices.write(uplink, sent))

  while ring.next_completion() is some(done) {
    Console.print("{done.tag}: {done.status}, {done.moved} bytes")
    if done.status is :too_long {
      // Read the rest of the message into scratch memory, and only then the next one.
      left = 2 + u32(ring.memory().load_le16(report.address)) - done.moved
      rest = Io { descriptor: uplink, address: 8, size: left }
      skip = Request { tag: 2, op: :read_exact(rest), links_next: true }
      ring.submit(Batch.of([skip, receive]).packed)
    }
  }

  Console.print("the last report was {ring.memory()[2..6].utf8_lossy()}")
}
```
```text
1: too_long, 2 bytes
1: out_of_step, 0 bytes
2: ok, 9 bytes
1: ok, 6 bytes
the last report was west
```

## The ring
| Call | What it does | Crossings |
|-|-|-|
| `submit(packed)` | Accepts the whole batch, or fails with `:malformed`, `:pool_full` or `:completions_full` and runs none of it | 1 |
| `wait(count, until)` | Runs the clock until `count` completions are ready, or the time is `until` | 1, or 0 if they're ready |
| `submit_and_wait(packed, count, until)` | Both of those | 1 |
| `cancel(tag)` | Cancels a request, even if the ring is full or a barrier is waiting | 1 |
| `next_completion()` | Takes the oldest completion, which frees its space | 0 |
| `give_back(number)` | Gives back a shared buffer | 1 if a waiting read is offered it, or else 0 |
| `give_back_all()` | Gives back all the shared buffers that you hold, and returns how many | 1 if any waiting read is offered one, or else 0 |
| `memory()` | The task's memory, which an `Io`'s address points into | 0 |
| `room()`, `pending()`, `now()`, `counters` | The largest batch that would fit, the requests in the pool, the time, and the totals | 0 |
| `interrupt(event)`, `advance_to(time)` | The outside world acts on the devices, or time passes | 0 |

The clock ends at END, the longest `Duration`, which is `(1 << 60) * 1us`. **A deadline beyond END never fires.** One at exactly END does, so leave a `timeout` out if you want none.

**For `wait` and `submit_and_wait`, a limit of END means no limit.** The wait fires deadlines in order, and returns true as soon as enough completions are ready. Once no running timer or timeout is left that can fire, it returns false. The clock is then at the last deadline that fired during the wait, or where it was if none did. A deadline whose request has already ended doesn't move the clock, and nor does one beyond END.

`counters.crossings_saved()` is the requests accepted, less the crossings made. To put your own sockets or disks behind the descriptors in place of `Pipes`, implement the three required methods of `sysring.Devices`. Its `next_ready` has to report each event once, or the ring's calls never return. Its two optional ones are hints that let a large ring load its requests into the cache early.

## Pipes
When the outside world reads or writes no bytes, the answer is `:moved(0)`, even from an empty pipe or a full one, and nothing changes. It's `:closed` or `:bad_descriptor` where a longer call would be. A ring never makes such a call, and panics if a device answers it with `:moved(0)`.

An empty pipe takes 4 bytes, and borrows a buffer only while it holds something. Descriptors are never reused, so a closed pipe keeps those bytes. Add 4 if the pipes have over 255 blocks of buffers, and 4 if they have over eight capacities. Opening a pipe sets its buffer aside, so that reading and writing never allocate, but the buffer takes resident memory only once it's used. So 100,000 new pipes of 65,536 bytes take 1 MB, or 4 MB with every capacity up to that. Opening and closing one takes about 30 ns, however many are open. bench/connections.stet measures both.

**These limits remain.** The figures are from Linux, and depend on Stet's allocator.
- Every open pipe takes address space for its whole buffer, so the system has to allow overcommitting. Don't copy a large `Pipes`, as by using it after `Ring.new`, since the copy is all resident.
- Only the first eight capacities that you use get buffers of their exact size. Later ones are rounded up to a power of two, though a pipe still holds just its own capacity.
- Blocks under 128 KB are always resident, which comes to about 256 KB for each size of buffer. Once a program has some 450 larger blocks of any kind, new ones of up to 32 MB are resident too, and so are those that the allocator has reused. That can cost about 100 MB for each size.
- Pipes of under 512 bytes never have blocks over 32 MB. Beyond about three million of them, each new one may take its whole capacity.
- A page that has been used stays resident until its block is freed, which is when all of the block's pipes are closed and empty. A block can be as large as all the earlier ones of its size, up to 1 GB.
- Each size keeps its small blocks and one other for later pipes. Once all of its pipes have gone, that's about 1 MB, or one buffer if that's larger.

## Speed
These times are from a shared, virtual Xeon, and vary by up to a half between runs.

bench/fleet.stet is a tracking server in which every truck has a chain of three requests parked, and one truck in a hundred sends in each tick. Build it with `stet build bench/fleet.stet -o tmp/fleet`. Each load below is 18 million requests, and includes the server's own work and the pipes.

| Load | Command | Time | Peak memory |
|-|-|-:|-:|
| 100,000 trucks | `tmp/fleet 100000 6000` | 1.2 s | 32 MB, or about 42 MB if Linux merges its pages into huge ones |
| 1,000 trucks | `tmp/fleet 1000 6000 100` | 0.8 s | 1.7 MB |

These are nanoseconds per request, from `stet build bench/main.stet -o tmp/bench && tmp/bench`. The larger pool is slower because it doesn't fit in the cache.

| Load | Batches of 256 | Batches of 1,048,576 |
|-|-:|-:|
| Nops | 6 | 13 |
| Writes and reads of 16 bytes that don't block | 14 | 20 |
| Parked reads with timeouts, linked to writes | 40 | 110 |
| Timers of random lengths | 80 | 240 |
| Parked reads and their cancels | 35 | 95 |

A ring sets aside 60 KB, and about 305 bytes for each request that its limits allow. In a large ring, most of that is never touched: a parked chain of up to three requests takes one slot of 96 bytes, and a few more in the indexes. A `read_message`, a `read_shared` or a `forward` begins a new slot.

## What's proved, and what's tested
These are proved of the code that runs, for any batches, any order of calls and any answers from the devices. rules.stet states the first three.

- **One completion each.** Between calls, each accepted request has exactly one completion or is still pending. `pending()` counts those, so when it's 0 they've all completed. Every completion answers an accepted request and has its tag. If the request names a buffer, `moved` is no more than its size. `next_completion` gives each out once, in order.
- **Links.** A linked request starts only after the one before it has succeeded. Otherwise it can only end as `:canceled`. By the time that you can collect a failure, the rest of its chain has been canceled.
- **Room.** A batch is accepted exactly when it's well formed and has no more requests than `room()`, which is all the room that your `pool` and `completions` limits leave. Neither ever overflows. A refused batch changes nothing but the counters.
- **Batches.** A `Batch` holds the requests that you gave it, and each starts with the operation, buffer and timeout that you gave. `:malformed` names the first request that breaks the format in engine/wire.stet. A device is asked to read or write only for a pending request whose turn in its chain has come.
- **Messages.** A message read keeps its own copy of the length, and takes no more bytes than that gives. Once it's reading, it succeeds exactly when it has them all, and is `:too_long` exactly when they won't fit, with only the length moved. That its copy is the length that was sent, and that a shared read can use all of `shared_size`, are only tested.
- **Failing partway.** From when a request fails partway until you collect its completion, no device is asked to move a byte on that descriptor in that direction. A request ends as `:out_of_step` only during that time, and only if that's its own descriptor and direction. That it then reports no bytes and no buffer, and that those already waiting end within the call, are only tested.
- **Shared buffers.** None is lost: each is free, being filled by one read, lent to you by a completion, or kept for a pending forward. A shared read fills only its own buffer or a free one. No completion gives you one that you already hold. `give_back` returns true exactly when you hold the buffer, and otherwise changes nothing. That a buffer is kept for *every* forward of it, and that a completion's `buffer` is the one that has its bytes, are only tested.
- **Giving back all.** `give_back_all` returns how many buffers you held, leaves you with none, and is at most one crossing. It frees no buffer that's being filled, is kept for a forward, or has a completion that you haven't collected. That it leaves no read waiting while a buffer is free is only tested.
- **Deadlines.** A request that has to wait gets a deadline at its delay or its timeout, whichever is first. No deadline fires early, and no call returns with one overdue. A timer ends as it starts only if its delay is zero. That a deadline stays where it was set, and that its request ends when it fires, are only tested.
- **Waiting.** A wait returns true exactly when enough completions are ready. One with a limit doesn't give up before it or run past it. One with no limit gives up only when no deadline up to END is left, and leaves the clock where it was or at a deadline that fired. That a wait stops as soon as the completions are ready is only tested.
- **No bad index or overflow.** Whatever bytes you submit, no index, sum or conversion can fail in the ring or in `Pipes`, apart from 64-bit counters. The checks that can still panic are listed below.
- **No long searches.** However your tags or descriptors collide, looking one up passes at most 64 others in a hash table.
- **Pipes reuse their memory.** A block of buffers is added only when every block with that size of buffer is full. How large the blocks are, when they're freed and how much is resident are only tested.
- **No bytes.** A pipe's read or write of no bytes never blocks, and changes nothing.
- **No allocation.** With `Pipes`, submitting, waiting, canceling, passing time, collecting and giving back never allocate.

**These are only tested too:**
- **That the right bytes move.** The rules above rely on the ring handing a device the request's descriptor and the right part of its buffer. That isn't proved. Nor is it proved that no byte is lost or reordered, or that a forward sends just the bytes that its read moved.
- **That a pending request goes on when it should:** when its bytes come, a shared buffer is freed for it, or a barrier lets it go.
- **Barriers and cancels:** that a barrier holds requests back, and that a cancel finds the right one.
- **Order:** of serving requests, and of freeing and offering shared buffers.
- **What's reported:** a completion's status, beyond the rules above; which limit a batch is refused for; and the counters other than `accepted` and `completed`, including which calls are a crossing.

**These are checked as the ring runs, with a panic otherwise:**
- Your part: the shared buffers fit in the memory, `advance_to` doesn't go backward, and a device's count of bytes is at least 1 and fits what's left of the buffer.
- Limits: no more than 2^56 requests are accepted, and no more than 2^32 pipes are opened.
- The ring's own part: no forward is given two shared buffers, no two uncollected requests have failed partway on one descriptor in one direction, and `counters.parked` doesn't fall.

**A call returns only if your devices' calls do, and they report each event once.** The loop that asks them what's ready relies on that. Each pass of the loops in `submit`, `wait` and `advance_to` is proved to use up a request or move the clock, and every other loop is proved to end.

`stet add` counts about 200 guards and 16 loops as unproved, because it doesn't use the claims. The guards stay in the build, though proved.stet shows that they can't fail. The first `stet release` of a program that uses a ring proves the scheduler again for its own devices, which takes up to about two minutes.

The tests compare random histories with a plain kernel (tests/model.tests) and plain pipes (tests/plain_pipes.tests), and check the rules directly on others (tests/rules.tests, tests/message_rules.tests, tests/give_back_all.tests, tests/out_of_step_rules.tests). They also:
- give impossible counts from a device (tests/devices.tests);
- fill a pool of a million requests (test/full_pool.stet);
- measure the memory of idle pipes, and the time to reconnect (test/connections.sh);
- run 100,000 trucks on 1,000 shared buffers (test/shared_fleet.stet);
- run the benchmark with 1 to 150 trucks (test/fleet_command.sh), and check it with 100,000 against a checksum from before it was tuned (test/full_fleet.stet).

## Changing the package
Run `stet prove --thorough`, `stet test --thorough --scripts` and then **`slow/release.sh`**. A user's release has to find the proofs again, without proofs/found, so it can fail where the first two pass. The script adds the package to five new programs, releases each with `stet release --fresh`, and checks what it prints. Three are the examples above, and the two in slow/users make every call of a ring, with `Pipes` and with devices of their own. It takes about ten minutes, which is why it isn't among the scripts in test/.
