# Reviews
Each review describes the program as it was then. The first one's three bugs and the second's bugs 1 and 2 have since been fixed, and the question about `--until` is settled. The other findings stand.

## 2027-01-07, at 094b554

### What was tried
- Odd input: CRLF, a BOM, hex ids, 2^56 bytes, odd names, a 300 MB line, a trace twice over, cut short, behind a link or replaced in use, the report piped back in, a full disk, and edge values of each option. Nothing was wrong.
- 20,000 random heaps, some with objects of no bytes or huge ones. None crashed, each collection's live bytes matched a separate model, and `--until` matched the trace cut by hand.
- 3,000 services with one leak, made of eight kinds of list, map, tree and queue, nested, and beside level, filling or churning neighbors. Each leak that was called steady had the right holder and level. 144 weren't called steady, and those that I looked at were small leaks under a neighbor's churn.
- Shared objects, passing pointers, and scale: 4 million objects, 50,000 collections, 20,000 types and a million roots.

### Bugs
**1. Clearing an unrelated root hides a leaking holder, with exit code 0.** Two roots point at one list, which gains 100 bytes at every collection. A cache of the same type shrinks once, so the type's total can't show the leak.

    awk 'BEGIN { print "type List items[]\ntype Text\ntype Loader\nnew 1 Loader 16\nnew 2 List 16\nnew 3 Text 1000000"
      print "root loader 1\nroot cache 3\nroot producer 2\nroot consumer 2"
      for (c = 1; c <= 100; c++) {
        print "new", 100+c, "Text 100\nset 2 items[" c "]", 100+c
        if (c == 70) print "new 4 Text 1000\nroot cache 4"
        if (c == 80) print "root loader null"
        print "gc" } }' | tmp/main --library List

- Right: `root producer` (or `root consumer`) leaks 100 a collection, and the exit code is 1. That's the answer without the line `root loader null`, whose object has nothing to do with the list. README.md says that `--holders` finds a leak behind a step in another holder (and see rule 12). Its limit on shared objects is about a nearer, passing pointer, and here neither pointer ever changes.
- Seen: `No leaking holders.`, `No steady leaks.` and exit code 0. `--summaries` shows the list's bytes going over to `root consumer` at collection 80.

**2. A copy that exists for only the last collection is blamed for the leak.** `Svc.log` gains an Event at each of 50 collections. At the last one, a request that's in flight has a copy of the list.

    awk 'BEGIN { print "type App svc\ntype Svc log\ntype Request copy\ntype List items[]\ntype Event"
      print "new 1 App 16\nnew 2 Svc 16\nnew 3 List 16\nroot app 1\nset 1 svc 2\nset 2 log 3"
      for (c = 1; c <= 50; c++) {
        print "new", 100+c, "Event 100\nset 3 items[" c "]", 100+c
        if (c == 50) { print "new 4 Request 16\nnew 5 List 16\nroot req 4\nset 4 copy 5"
          for (i = 1; i <= c; i++) print "set 5 items[" i "]", 100+i }
        print "gc" } }' | tmp/main

- Right: the container is `Svc.log`, as it is with `--until 49`. It's the one container that leaks (rules 6 and 10), and mending the request would change nothing. Crediting the nearest pointer explains the last collection's totals, but README.md's limits on a type's chain don't allow for this.
- Seen: `Request.copy  CONTAINER: the List here`, under `root req`, with the List marked `growing`. `Svc.log` isn't mentioned, even as a `see also`. Likewise, a `root stack[0]` that's on the log itself at the last collection is named in its place.

**3. One linked list of many types gets chains of thousands of lines, and can take over a minute.** Each node is of one of `k` types, as in a queue of events that inherit a `next`.

    awk -v k=40 -v n=2000 'BEGIN { print "type App next\nnew 0 App 16\nroot app 0"; s = 1
      for (i = 0; i < k; i++) print "type E" i, "next"
      for (i = 1; i <= n; i++) { s = s * 16807 % 2147483647
        print "new", i, "E" s % k, "40\nset", i-1, "next", i; if (i % (n/20) == 0) print "gc" } }' | tmp/main

- Right: short chains to `App.next`, in seconds. README.md says that a linked list is one container, whose repeating fields are shown once around, and that only a short list is shown in full.
- Seen: the container is right, but the report has 16,705 lines, and its longest chain has 431, with `E25.next` 19 times. With `k=200` and `n=20000`, it has 570,952 lines. With `k=1000` and `n=100000`, a 4 MB trace takes 77 seconds and 691 MB, and the report is 264 MB. That list of one type takes 0.07 seconds.

### For the owner to decide
Each of these was tried, and could hurt a user. All follow what README.md or NOTES.md says, but for the new root for each object, which neither mentions.

A real leak exits with 0. Each gains 100 bytes a collection.
- **A step or a dip in the same type.** A megabyte that's added or freed at collection 700 of 1,000 hides it. So does a megabyte cache that's empty for just one collection, the 100th or the 116th of 120. After the freeing, or the later dip, the type isn't even listed.
- **A late start,** in the last 300 of 1,000 collections, even with `--holders`.
- **One level collection at the end,** even with `--holders`. `--until` cures it, but the report doesn't suggest that. It also happens if another holder frees just 100 bytes of the type then.

A heading or a verdict misleads.
- **A rate can be far too high.** If that cache is empty at the 71st of 120, the heading says `gaining 22,322 a collection from collection 71`. A warm-up counts too: the shop's String is headed 1,045, but only about 440 of that leaks.
- **A passing pointer hides a holder's leak.** A root that's on the leaking list at one collection in ten, or partway along a linked list at the last one, gives `No leaking holders.` The type is still reported.
- **A false alarm exits with 1.** A cache that's full for the last 7 of 120 collections, but jitters by a byte, is a steady leak. A list that objects only move into is a leaking holder if their type jitters by a byte elsewhere.

A chain leads to the wrong place, with no warning.
- **More than 32 ways to a holder.** Beside 40 larger lists that are level, the chain of `List.items[]` leads to one of those.
- **More than 32 links from a root.** A type's chain leads to a list where another type leaks faster, and where it has just one object.
- **A new root for each leaked object,** as `root handle1`, `root handle2` and so on. `root handle46` is called the container though it never grew, and no holder leaks.

And NOTES.md's open question stands: a last line that's cut off gets no report, even with `--until` well before it.

## 2027-01-07, second review, at 406b3b9
The code is as it was for the first review, so its three bugs are still open. This one looked at heaps whose shape changes during the trace.

### What was tried
- Doubly linked lists, rings, linked hash maps, a skip list, a list of blocks and a list for each day. Each chain named a part of the structure that leaked.
- Containers that are empty at times, change type or swap fields, and passing roots above a holder. Those gave bugs 1, 2 and 4.
- 800 services whose leaked sessions also come and go, and change in place. 21 of their 4,619 steady chains blamed something inside a session, as in bug 3.
- 28,000 types that swing but don't grow, a burst of 4 million objects before 20,000 collections, and 40,000 types that all get a chain.
- A named pipe, `<(...)`, `/dev/stdin`, a folder, closed streams, a file name that isn't UTF-8, and numbers such as `+5`, `1_000` and `1e3`. Nothing was wrong.

### Bugs
In each, the verdict and the exit code are right, but a chain sends the reader to the wrong place.

**1. A queue that's nearly always empty is blamed for another list's leak.** `App.log` gains an Event at each of 1,000 collections. `App.work` has one Event at collection 1, is empty from 2 to 994, and takes a batch in the last six.

    awk -v early=1 'BEGIN { print "type App log work\ntype List items[]\ntype Event"
      print "new 1 App 16\nnew 2 List 16\nnew 3 List 16\nroot app 1\nset 1 log 2\nset 1 work 3"
      if (early) print "new 4 Event 100\nset 3 items[0] 4"
      for (c = 1; c <= 1000; c++) {
        print "new", 100+c, "Event 100\nset 2 items[" c "]", 100+c
        if (c > 994) print "new", 2000+c, "Event 50000\nset 3 items[" c "]", 2000+c
        print "gc\nset 3 items[0] null" } }' | tmp/main

- Right: the container is `App.log` (rules 6 and 10), which has all of the heading's `gaining 100 a collection from collection 1`. That's the answer with `early=0`, which only leaves out an Event that's gone by collection 2.
- Seen: `App.work  CONTAINER: the List here; see also App.log`.
- It needs no rising batch. I also gave the queue 1 to 300 Events at random, at the last of 120 collections and at 1 in 20 of the others. It was blamed in 51 of 300 traces, and in 27 at 1 in 10. README.md puts such chance at 1 or 2 in 100, mostly in a dozen collections or fewer.

**2. One passing root sends a holder's chain to a list that never changed.** `Shop.log` leaks, and `App.pages` is larger but level. At collection 95 of 100, and no other, a stack root points at the Shop.

    awk -v at=95 'BEGIN { print "type App shop pages\ntype Shop log\ntype List items[]\ntype Event\ntype Page"
      print "new 1 App 16\nnew 2 Shop 16\nnew 3 List 16\nnew 4 List 16\nnew 5 Page 50000"
      print "root app 1\nset 1 shop 2\nset 2 log 3\nset 1 pages 4\nset 4 items[0] 5"
      for (c = 1; c <= 100; c++) {
        print "new", 100+c, "Event 100\nset 3 items[" c "]", 100+c
        print "root stack", (c == at ? 2 : "null") "\ngc" } }' | tmp/main --holders

- Right: `List.items[]` leads to `Shop.log`, as it does with `at=0`. README.md says that the chain takes the way on which the holder gains most, if there are no more than 32. Here there are two lists, and the passing root takes no bytes from the holder.
- Seen: `List.items[]` leads to `App.pages`, under `Event: 10,000, growing`, though that list never had an Event. Event's own chain is right. It's the same with any `at` from 92 to 100, or with the root there at one collection in ten.

**3. A string that changes by a byte is called the container, in a list that leaks.** `App.sessions` gains a Session at each collection. Every other one has a name, though none of the last three does. The first one's name is 100 or 101 bytes by turns.

    awk -v jitter=1 'BEGIN { print "type App sessions\ntype List items[]\ntype Session name\ntype Text"
      print "new 1 App 16\nnew 2 List 16\nroot app 1\nset 1 sessions 2"
      for (c = 1; c <= 100; c++) {
        print "new", 100+c, "Session 64\nset 2 items[" c "]", 100+c
        if (c % 2 && c < 99) print "new", 300+c, "Text 100\nset", 100+c, "name", 300+c
        print "new", 500+c, "Text", 100 + jitter * (c % 2) "\nset 101 name", 500+c "\ngc" } }' | tmp/main

- Right: Text's container is `App.sessions`, as Session's is, and as Text's is with `jitter=0`. Rule 6 promises that whatever hangs from the container, and no Text is ever over 101 bytes. README.md does let a step be blamed if what hangs from it "keeps changing", but as a sign of growth of its own, and this has none.
- Seen: `Session.name  CONTAINER: the Text here`. So one leak is reported with two containers.

**4. If a leaking list is replaced by another type of list near the end, its element is called the container.** `App.log` gains an Event at each of 100 collections, and is copied to a BigList at the 97th, as a collection class may be when it outgrows its small form.

    awk -v at=97 'BEGIN { print "type App log\ntype List items[]\ntype BigList items[]\ntype Event"
      print "new 1 App 16\nnew 2 List 16\nroot app 1\nset 1 log 2"; list = 2
      for (c = 1; c <= 100; c++) {
        if (c == at) { list = 3; print "new 3 BigList 16\nset 1 log 3"
          for (i = 1; i < c; i++) print "set 3 items[" i "]", 100+i }
        print "new", 100+c, "Event 100\nset", list, "items[" c "]", 100+c "\ngc" } }' | tmp/main

- Right: `App.log  CONTAINER: the BigList here`, with `BigList.items[]` marked `growing` (rule 6). That's the answer with `at=90`. An Event has no fields and never changes size, so it can't be a container that grows.
- Seen: `BigList.items[]  CONTAINER: the Event here`, and nothing is marked `growing`. It's the same with any `at` from 93 to 100.

### For the owner to decide
- **With many types, a short trace exits with 1 by chance.** Of 2,000 types that only swing at random, 11 were steady leaks in 6 collections, and none in 12. If each swing lasts about five collections, 89 were in 6, 24 in 24, and 2 in 60. README.md says what a short trace may miss, but not that it may raise such alarms.
- **A leaking list that swaps between two fields at each collection,** as a double buffer does, gives `No leaking holders.` with `--library List`. The type is still reported.
- **The report's time can grow as the square of the types that are listed.** I gave each of many types its own List of another type, all loaded at collection 2 of 12. With 4,000 types that takes 0.2 seconds, and with 40,000, a 3 MB trace, it takes 15.
