# Notes

## Open questions
- **How long is "stays level"?** The spec says "never", so any level ending counts, even one collection, provided that it's longer than every earlier pause of that type. A real leak whose trace ends while the service is idle looks just the same. So such a type is still listed with its chain, but isn't called a steady leak.
- **Which field gets an object that several point at?** The first to reach it in a breadth-first marking, so that back pointers don't look like owners. If two containers both keep the same objects, the second shows up only once the first is mended.

## Rules that must always hold
1. The totals by type add up exactly to the live bytes at each collection.
2. An object is live exactly when a root leads to it, and it's counted once.
3. A type that rises once and then stays level is never called a steady leak.
4. A type that gains the same amount at every collection is called one, given enough collections.
5. Every link in a reported chain existed in the heap, and the chain runs unbroken from the type to a root.
6. A trace with a mistake is refused with its line number, and never gets a report.

## Other rules
- Only a `gc` line collects. Lines after the last one are checked, but don't affect the report.
- A type that has no bytes at the last collection isn't reported, so a trace should stop before the service shuts down.
- With fewer than 6 collections, the report says that it can't judge, and the exit code is 0.
- The second half is only judged alone if it has 12 collections, and ends above every floor of the first half.
- A type that isn't steady is listed only if its whole last stretch is above its whole first one, or it was steady until it leveled off. One array that grows by doubling is usually listed there.
- Each section of the report lists the fastest growth first.
- A chain enters each type once, apart from one loop such as `Node.next`. So a map inside a map of the same type shows as one.
- A root's first use decides whether it's an array. Names have to be printable UTF-8.
- `--summaries` prints as it goes, so the summaries before a mistake in the trace are still printed.
