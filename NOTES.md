# Notes

## Open questions
- **How long is "stays level"?** The spec says "never", so any level ending counts, even one collection, provided that it's longer than every earlier pause of that type. A real leak whose trace ends while the service is idle looks just the same. So such a type is still listed with its chain, but isn't called a steady leak.
- **Which field gets an object that several point at?** The first to reach it in a breadth-first marking, so that back pointers don't look like owners. If two containers both keep the same objects, the second shows up only once the first is mended.

## Rules that must always hold
1. The totals by type add up exactly to the live bytes at each collection.
2. An object is live exactly when a root leads to it, and it's counted once.
3. A type that rises once and then stays level is never called a steady leak.
4. A type that gains the same amount at every collection is called one, given enough collections.
5. Every link in a reported chain existed in the heap, and the chain runs unbroken from the type to a root.
6. A trace with a mistake is refused with its line number, and never gets a report.
