# Reviews

## 2027-01-08, at 434a42a

**I found no bug.**

### What I tried
- A built caller against a separate model in Python, on 30,000 random histories with `Pipes`. They had every kind of request, long chains, barriers, equal tags, tied deadlines from 0 to END, messages of 65,535 bytes, and both ways of giving back. Every completion and answer agreed, as did spot checks of the counters and the memory.
- Eight loads at 100,000 and at a million requests, such as one tag on one descriptor, one long chain, alternating barriers, timeouts that come and go in a full pool, and one shared buffer for everyone. Time grew about in step with size, and none took over 3 seconds.
- The largest buffers: 2^32 bytes of memory, pipes of 2^32 bytes, one shared buffer of 2^32 bytes, and 65,535 of 65,537 bytes. I didn't try a pool much over a million.
- slow/release.sh, and five more programs that import the package. Their devices loop, print, write a file or wrap `Pipes`, and one has `must only panic explicitly`. All were released.

### For the owner to decide
Each of these follows the rules as they're written, but could hurt a user. I ran each one. Bytes are in hex, shared buffers have 8 bytes, and a *chain* is a `read_shared` linked to a `forward` to the journal.

1. **After a read fails in the middle of a message, the journal gets a report that nobody sent.** README.md warns of this, but rule 13 in NOTES.md reads as if it couldn't happen.
   - A truck sends `04 00 09`, and the read times out. The chain is submitted again. The rest comes, `03 00 07`, and then the next report, `02 00 05 06`. Both requests are `ok`, and the journal holds `03 00 07 02 00`.
   - If two chains are already waiting on one uplink, the task has no chance to stop it. `07 00 00 00 01 02 03 04 05` ends the first as `too_long`, and in the same interrupt the second is `ok` and journals `00 00`.
2. **A forward that times out partway spoils the journal for other trucks.** The journal holds 4 bytes. Truck A sends `04 00 01 02 03 04`, and its forward has a timeout of 1 ms. Truck B sends `01 00 09`. A's forward is `timed_out` with 4 moved, and B's is `ok`. The journal gives `04 00 01 02 01 00 09`, so its reader takes B's length for the end of A's report. README.md only warns of this for reads.
3. **`give_back_all` frees a buffer that the task's own `write` is still sending.** There's one buffer, and shared reads of A and B, which send `01 00 41` and `01 00 42`. Collect A's, submit a `write` of its buffer to a full pipe, and end the tick with `give_back_all()`. The write is `ok`, but sends B's `01 00 42`. Only a forward keeps a buffer. README.md's warning about the shared buffers names only reads, and a task that passes a report on after looking at it has to use a `write`.
4. **A truck that sends one byte keeps a buffer for as long as its read has no timeout.** There's one buffer. A sends `04` and goes silent. B sends a whole report, and its read, with a timeout of 1 s, is `timed_out` with nothing moved. So as many silent trucks as there are buffers stop the whole fleet. README.md's example has no timeouts, and adding them leads to 1.
5. **A barrier and a shared buffer can wait for each other forever.** There's one buffer. Submit a `read_shared` of A, and a chain for B whose forward is a barrier. B sends, and then A. Collect B's read, and `give_back_all()` is 1. A's read waits for the buffer, which is kept for the forward, which waits for A's read. `wait(1, END)` is false with 2 pending. A cancel clears it.
6. **A short `read` linked to a `write` sends old bytes.** The buffer held `SECRET!!`, `hi` arrives, and `hiCRET!!` is sent. The owner has settled this, and README.md warns of it.
7. **Opening a pipe is 500 times slower when the others exactly fill their blocks.** With 8,191 or 15,473 pipes of 64 bytes open, opening and closing one more a million times takes 12 to 13 s. With 8,190, 8,192 or 100,000 open, it takes 0.03 s. NOTES.md says that an empty block is freed, but not that it costs this.

I also tried the open question in NOTES.md. `give_back_all()` is 0 before the completion is collected and 1 afterward, and the waiting read then goes on. Nothing is lost.

### What's called proved
With both of these slips planted in a copy, `stet prove` still passed. The tests catch each one. README.md now calls both jobs only tested.
- `Kernel.receive` takes a message's length from address 0, and not from the read's buffer.
- `SharedBuffers.capacity` returns half the buffer, so a message that fits is `too_long`.

## 2027-01-08, at fef0dd3

This review looked where the one above didn't. **I found one bug, in the use of memory,** and no wrong completion or lost byte.

### The bug: 100,000 empty pipes take 6 GB
- **Input.** A released program calls `Pipes.new()`, and then `pipes.open(65_536)` 100,000 times, as for a fleet with long reports. It writes to none of them.
- **The right answer** is a few MB in use. README.md says, "An empty pipe takes 4 bytes, and borrows a buffer only while it holds something."
- **What it did.** It used 6,353 MB, which is nearly every pipe's whole capacity. A smaller trial gives no warning, since the cost only shows once the capacities add up to 50 to 200 MB.

| Empty pipes | Capacity | Peak resident memory |
|-:|-:|-:|
| 100,000 | 1,024 | 2 MB |
| 100,000 | 4,096 | 204 MB |
| 100,000 | 65,536 | 6,353 MB |
| 10,000 | 65,536 | 449 MB |
| 1,000 | 65,536 | 1 MB |
| 2,000,000 | 64 | 112 MB |

NOTES.md promises less: that the system *may* provide a pipe's pages only as they're used. But this system does so, since 200 empty pipes of 16 MB take 1 MB. Turning huge pages off still leaves 6,350 MB.

### What I tried
- **Devices other than `Pipes`,** in a built caller, against a new model in Python, on 40,000 random histories with 24 million calls. The devices moved as little as a byte at a time, failed in mid-message, closed and came back, raised false alarms, gave wrong hints, and spoiled the unused end of a read's buffer. Their descriptors went both ways, collided, and ran up to 2^32 - 1. Every answer, completion and counter agreed, as did a checksum of the bytes written, and spot checks of the memory.
- In those histories: batches packed by hand with junk in their unused fields, empty and cut batches, pools of 1 to 150, another 4,200 timers parked, tags and times on either side of 2^48, and copying a ring while it's busy.
- A pool of 20 million timers with many ties, of which a third were canceled. They completed in order, in 10 s. A ring with a pool of 100 million can be made and used. A `pool` or `completions` of 2^32 runs out of memory at once in `Ring.new`, on a machine with 24 GB.
- The demo, which prints README.md's counts, and the fleet benchmark, which is as fast as before `give_back_all` and has the same checksum.
- The release of one program that has three kinds of devices.

### For the owner to decide
I ran each of these. They follow the rules as they're written, but could hurt a user.

1. **One `give_back_all` in each tick can't keep up with a load like the ticket's.** It lets through only as many reports as there are buffers. I had 100,000 trucks, 300 buffers, and 2,000 ticks of 10 ms, with 1,000 reports in each.
   - Collecting and then calling it once, as README.md suggests, journaled 600,000 of the two million reports, up to 14 s late. The rest were still in their pipes, and nothing failed. With timeouts of 2 s, 406,300 reads timed out, though every truck sent once a second.
   - Collecting and calling it until it returned 0 journaled every report in its own tick, in 8,000 crossings. README.md doesn't mention that loop.
2. **`wait` doesn't notice a real file that has become ready.** README.md invites "your own sockets or disks". Park a read on a device that follows a file, and add `ping` to the file. `wait(1, 1h)` is false, as is a wait with no limit, and the read is still pending after `advance_to(2h)`. Submitting an empty batch then completes it. Only the comment on `wait` says that the outside world has to stand still.
3. **A device that takes only whole records leaves a write stuck.** It has room for 4 bytes. Submit a write of 8 with a timeout of 1 ms, and then a write of 2. The first times out. The second would fit, but a wait with no limit ends with it still pending. The comment on `next_ready` rules such a device out, but README.md's rules for devices don't.
4. **Using `pipes` after `Ring.new(pipes, …)` acts on a copy, with no warning.** `pipes.write(inbox, "ping")` moves 4 bytes, and the ring's read of `inbox` times out. `pipes.open(64)` returns 1, and so does a later `open` in an interrupt, so a read meant for the first truck gets the second's bytes as `ok`. That's how Stet's values work, but README.md doesn't show how to connect a truck later.
