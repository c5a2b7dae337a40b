# Notes

## Open questions about the spec
- **Is a batch that only partly fits accepted in part?** No. It's refused whole, so a chain is never cut in two and the caller has nothing to sort out.
- **Does a short read count as success in a chain?** Yes for `read`, which takes what has arrived. A chain that needs the whole buffer uses `read_exact`.
- **When does a timeout begin?** When its request starts, so time spent behind a link or a barrier doesn't count.
- **May a cancel request pass a drain barrier?** No. A direct call cancels from outside the queue, and works even when the ring is full.

## Rules that must always hold
1. Every request that's accepted gets exactly one completion, with my tag, even if my cancel races with its success.
2. A linked request starts only after the one before it has succeeded, and a failure cancels the rest of the chain.
3. My batch is refused before a completion could be lost for lack of space, and a refused batch does nothing.
4. A drain barrier starts after everything before it has completed, and nothing after it starts until it has completed.
5. A completion tells the truth about my bytes: none is lost, repeated or reordered, and my buffer isn't touched afterward.
6. A timer or a timeout fires at its time, never early or late.
7. Parking a request takes no thread and no new memory.
