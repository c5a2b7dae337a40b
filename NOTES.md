# Notes

## Rules that must always hold
1. Every request that's accepted gets exactly one completion, with my tag, even if my cancel races with its success.
2. A linked request starts only after the one before it has succeeded, and a failure cancels the rest of the chain.
3. My batch is refused before a completion could be lost for lack of space, and a refused batch does nothing.
4. A drain barrier starts after everything before it has completed, and nothing after it starts until it has completed.
5. A completion tells the truth about my bytes: none is lost, repeated or reordered, and my buffer isn't touched afterward. A forward sends the bytes that its read moved, and no others.
6. A message read takes no byte of the next message, and succeeds only with the whole of its own. But once I've collected a read that failed partway, it's my duty to skip the rest of that message or close the descriptor.
7. After a request fails partway, no other moves a byte on its descriptor in its direction until I've collected its completion, and that's the only reason for a request to end as `:out_of_step`. A request fails partway if it has moved some bytes, and ends as anything but `:ok` or `:closed`.
8. A timer or a timeout fires at its time, never early or late. That includes a deadline at exactly END (2^60 microseconds), even in a wait with no limit.
9. A wait returns true exactly when enough completions are ready. One with a limit neither gives up before it nor runs past it. One with no limit moves the clock only to deadlines that fire.
10. A shared buffer is never lost or lent twice, and the ring gives it to no other read until I've collected it, I've given it back, and its forwards have ended. So `give_back_all` neither gives back nor counts one that I haven't collected, though it counts one that a pending forward uses. Keeping my own reads' buffers clear of the shared ones is my duty.
11. A call of `give_back_all` is at most one crossing, and when it returns, no read is waiting for a buffer while one is free.
12. Parking a request takes no thread and no new memory.
13. I can release a program that imports the package.

## Other rules that a user would notice
Batches and order:
- A batch needs room in the pool for each of its requests, even those that turn out to finish at once.
- A chain ends within its batch. A batch whose last request links to the next is malformed.
- A descriptor serves its reads in the order that they started, and its writes likewise, so one request's bytes are never mixed with another's. Other requests can come between two requests of a chain.
- At one instant, requests that can start do so first, oldest first. Then freed buffers are offered, then descriptors that are ready are served, and last, deadlines fire in the order that their requests started. Starts and offers come first even between two requests of one ready descriptor.
- When a read that was waiting for a buffer ends, its descriptor counts as ready for the reads behind it, ahead of those that the devices report. So it does for the reads or writes behind a request that times out or is canceled partway. If a request fails partway while its descriptor is being served, those behind it are simply next.

Time:
- A timeout begins when its request starts, so time spent behind a link or a barrier doesn't count. A request that's behind a read that never ends waits until it's canceled.
- A timer whose timeout equals its delay succeeds. A timeout of zero still takes bytes that its own batch provides.
- A `wait` whose limit has passed just returns.

Cancels and barriers:
- Canceling a request in the middle of a chain cancels the rest, and leaves those before it running.
- A cancel that ends as `:not_found` has failed, so it cancels the rest of its own chain.
- A cancel request doesn't pass a barrier.
- A barrier waits for earlier requests however they end. One that's canceled no longer delays later requests.

Reads and writes:
- The end of a stream is the failure `:closed`, so it stops a chain.
- A read or a write of no bytes succeeds without looking at its descriptor, unless its address is past the end of the task's memory. So does a forward of a read that moved none. A message read is the exception, since it has no room for a length.
- A request that ends without trying its descriptor, such as one of no bytes or with a bad address, ends the same way while the descriptor is out of step.
- A shared read ends as `:too_long` at once, and takes no buffer, if the ring's shared buffers have 0 or 1 bytes.
- A shared read needs a free buffer to try its descriptor at all, so without one it waits even if the descriptor is closed or unknown.

Memory:
- Each shelf of pipes' buffers is twice as large as the last with that size of buffer. Shelves stop growing at about 512 KB until there are 64 in all, and then go on to 1 GB or 65,536 buffers. A pipe that's closed and empty leaves its place to the next one. So the shelves never have places for twice as many pipes as were in use at once.
