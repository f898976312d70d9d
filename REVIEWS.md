# Reviews

## 2027-01-07, at 094b554

### What was tried
- Odd input: CRLF, a BOM, hex ids, 2^56 bytes, odd names, a 300 MB line, a trace twice over, cut short, behind a link or replaced in use, the report piped back in, a full disk, and edge values of each option. Nothing was wrong.
- 20,000 random heaps, some with objects of no bytes or huge ones. None crashed, each collection's live bytes matched a separate model, and `--until` matched the trace cut by hand.
- 3,000 services with one leak, made of eight kinds of list, map, tree and queue, nested, and beside level, filling or churning neighbors. Each leak that was called steady had the right holder and level. 144 weren't called steady, and those that I looked at were small leaks under a neighbor's churn.
- Shared objects, passing pointers, and scale: 4 million objects, 50,000 collections, 20,000 types and a million roots.

### Bugs
**1. Clearing an unrelated root hides a leaking holder, with exit code 0.** Two roots point at one list, which gains 100 bytes at every collection. A cache of the same type shrinks once, so the type's total can't show the leak.

    awk 'BEGIN { print "type List items[]\ntype Text\ntype Loader\nnew 1 Loader 16\nnew 2 List 16\nnew 3 Text 1000000"
      print "root loader 1\nroot cache 3\nroot producer 2\nroot consumer 2"
      for (c = 1; c <= 100; c++) {
        print "new", 100+c, "Text 100\nset 2 items[" c "]", 100+c
        if (c == 70) print "new 4 Text 1000\nroot cache 4"
        if (c == 80) print "root loader null"
        print "gc" } }' | tmp/main --library List

- Right: `root producer` (or `root consumer`) leaks 100 a collection, and the exit code is 1. That's the answer without the line `root loader null`, whose object has nothing to do with the list. README.md says that `--holders` finds a leak behind a step in another holder (and see rule 12). Its limit on shared objects is about a nearer, passing pointer, and here neither pointer ever changes.
- Seen: `No leaking holders.`, `No steady leaks.` and exit code 0. `--summaries` shows the list's bytes going over to `root consumer` at collection 80.

**2. A copy that exists for only the last collection is blamed for the leak.** `Svc.log` gains an Event at each of 50 collections. At the last one, a request that's in flight has a copy of the list.

    awk 'BEGIN { print "type App svc\ntype Svc log\ntype Request copy\ntype List items[]\ntype Event"
      print "new 1 App 16\nnew 2 Svc 16\nnew 3 List 16\nroot app 1\nset 1 svc 2\nset 2 log 3"
      for (c = 1; c <= 50; c++) {
        print "new", 100+c, "Event 100\nset 3 items[" c "]", 100+c
        if (c == 50) { print "new 4 Request 16\nnew 5 List 16\nroot req 4\nset 4 copy 5"
          for (i = 1; i <= c; i++) print "set 5 items[" i "]", 100+i }
        print "gc" } }' | tmp/main

- Right: the container is `Svc.log`, as it is with `--until 49`. It's the one container that leaks (rules 6 and 10), and mending the request would change nothing. Crediting the nearest pointer explains the last collection's totals, but README.md's limits on a type's chain don't allow for this.
- Seen: `Request.copy  CONTAINER: the List here`, under `root req`, with the List marked `growing`. `Svc.log` isn't mentioned, even as a `see also`. Likewise, a `root stack[0]` that's on the log itself at the last collection is named in its place.

**3. One linked list of many types gets chains of thousands of lines, and can take over a minute.** Each node is of one of `k` types, as in a queue of events that inherit a `next`.

    awk -v k=40 -v n=2000 'BEGIN { print "type App next\nnew 0 App 16\nroot app 0"; s = 1
      for (i = 0; i < k; i++) print "type E" i, "next"
      for (i = 1; i <= n; i++) { s = s * 16807 % 2147483647
        print "new", i, "E" s % k, "40\nset", i-1, "next", i; if (i % (n/20) == 0) print "gc" } }' | tmp/main

- Right: short chains to `App.next`, in seconds. README.md says that a linked list is one container, whose repeating fields are shown once around, and that only a short list is shown in full.
- Seen: the container is right, but the report has 16,705 lines, and its longest chain has 431, with `E25.next` 19 times. With `k=200` and `n=20000`, it has 570,952 lines. With `k=1000` and `n=100000`, a 4 MB trace takes 77 seconds and 691 MB, and the report is 264 MB. That list of one type takes 0.07 seconds.

### For the owner to decide
Each of these was tried, and could hurt a user. All follow what README.md or NOTES.md says, but for the new root for each object, which neither mentions.

A real leak exits with 0. Each gains 100 bytes a collection.
- **A step or a dip in the same type.** A megabyte that's added or freed at collection 700 of 1,000 hides it. So does a megabyte cache that's empty for just one collection, the 100th or the 116th of 120. After the freeing, or the later dip, the type isn't even listed.
- **A late start,** in the last 300 of 1,000 collections, even with `--holders`.
- **One level collection at the end,** even with `--holders`. `--until` cures it, but the report doesn't suggest that. It also happens if another holder frees just 100 bytes of the type then.

A heading or a verdict misleads.
- **A rate can be far too high.** If that cache is empty at the 71st of 120, the heading says `gaining 22,322 a collection from collection 71`. A warm-up counts too: the shop's String is headed 1,045, but only about 440 of that leaks.
- **A passing pointer hides a holder's leak.** A root that's on the leaking list at one collection in ten, or partway along a linked list at the last one, gives `No leaking holders.` The type is still reported.
- **A false alarm exits with 1.** A cache that's full for the last 7 of 120 collections, but jitters by a byte, is a steady leak. A list that objects only move into is a leaking holder if their type jitters by a byte elsewhere.

A chain leads to the wrong place, with no warning.
- **More than 32 ways to a holder.** Beside 40 larger lists that are level, the chain of `List.items[]` leads to one of those.
- **More than 32 links from a root.** A type's chain leads to a list where another type leaks faster, and where it has just one object.
- **A new root for each leaked object,** as `root handle1`, `root handle2` and so on. `root handle46` is called the container though it never grew, and no holder leaks.

And NOTES.md's open question stands: a last line that's cut off gets no report, even with `--until` well before it.
