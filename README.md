# Growing Heap Detective

This command finds slow memory leaks, which are easy to miss among the ordinary rises and falls of a busy service. You give it a *trace*, which records what the service allocated, how it set its pointers, and when it collected its garbage. It replays the trace on a simulated heap, names the types that keep growing, and follows each one back to the container that's responsible.

## Running it
From the top of this project, build the command and give it the trace of a made-up shop. The shop has three hash maps, and one of them is never emptied.

    stet build -o tmp/heap-detective
    examples/shop.sh | tmp/heap-detective

The report begins like this:

    240 collections, ending with 2,837,122 live bytes.

    STEADY LEAKS

    Order: 290,760 bytes, gaining 1,201 a collection from collection 1 (score 100)
      <- Entry.value       growing
      <- Buckets.slots[]   growing
      <- HashMap.table     CONTAINER: the Buckets here
      <- Checkout.pending
      <- Shop.checkout
      <- root shop

So Orders are piling up in the map that `Checkout.pending` points at.

    heap-detective [--summaries] [--holders] [--library NAME]... [--until N] [TRACE]

The command reads standard input if TRACE is missing or `-`. It exits with 0 if it finds no leak, with 1 if it finds one, and with 2 if it can't finish, as after a mistake in the trace.

- `--summaries` also prints each collection's bytes by type and by field.
- `--holders` also reports [the fields and roots that leak](#holders), as well as the types.
- `--library NAME` marks a type as part of a list, a map or a set, and turns on `--holders`.
- `--until N` answers as if the trace had ended with its Nth collection.

### Writing a trace
Each line is one event, and a word that begins with `#` starts a comment. A *root* is a pointer from outside the heap, such as a global or a stack slot. An object is *live* if a root leads to it.

    type Cache name entries[]  # a type and its pointer fields; [] marks an array
    type Text
    new 1 Cache 48             # allocates object 1, of 48 bytes, with null fields
    new 0x2f Text 100
    root cache 1               # a root needs no declaration
    root stack[0] 0x2f         # and can be an array too
    set 1 entries[7] 0x2f      # an index is any number, so it can be a hash key
    set 1 name null
    gc                         # a collection, which frees all that isn't live

Ids and indexes are below 2^64, in decimal or hex. An id can be used again once its object has been collected. The heap can hold 2^56 bytes, which are only counted, and 2^32 objects.

It takes 6 collections to get a verdict. With fewer, the report says so and the exit code is 0. To see a small leak, record a dozen or more of the service's own cycles.

### Leaving out the ending
A trace often ends with a forced collection or a shutdown, and either can hide a leak. So give `--until` the last collection of ordinary work. Both of these commands print the same report as above:

    (examples/shop.sh; echo gc) | tmp/heap-detective --until 240
    (examples/shop.sh; echo root shop null; echo gc) | tmp/heap-detective --until 240

To choose N, look at the report's first line, which counts the collections, or use `--summaries` to see where the live bytes fall. N is a whole number, 1 or more, and it changes nothing if the trace has fewer collections. The summaries stop at N too. The rest of the trace is still read, so a mistake there is refused, and the report comes only when the input ends.

## Reading the report
The types under `STEADY LEAKS` are still growing, and the fastest is first. A second section lists the types that grew but not steadily, such as the shop's cache, which filled up. Those aren't counted as leaks. Each type has a heading and a chain.

### The heading
The heading gives the type's bytes at the last collection. For a steady leak, it also says when the leak began, and how fast it has gained since.

A busy service rises and falls, but only a leak keeps lifting the bottom of the troughs. So the collections are cut into 12 equal *stretches*, or one for each collection if there are fewer. A type's *floor* in a stretch is its lowest total there. Its *score* is the percentage of the pairs of stretches in which the later floor is higher.

A type is a steady leak if it scores 90 or more, over the whole trace or its second half, and is still climbing at the end. If only the second half is steady, the leak may be older than it looks, and the heading says so, as in `from collection 51 or earlier`. [NOTES.md](NOTES.md) has the exact rules.

### The chain
The lines below a heading are its *chain*, which leads from the type to a root. Each line is a *link*, which is a field or a root together with the type that it points at. Each link points at what's on the line above it.

- `growing` means that there are more and more of those pointers.
- `CONTAINER` marks the field that holds the innermost container that grows.
- `see also` names another field that steady growth hangs from, and below which this type grows.

Where a type hangs from several fields, the chain takes one that's still gaining, and of those, the one below which that type gains most. A linked list or a tree is one container, and its repeating fields are shown once around.

Containers often sit inside others of their own type. So on the way down from a root, a new *level* begins wherever a type comes up again, and each level is counted apart. Here a list of sessions is in one level, and each session's list of events is in the next:

    Event: 600 bytes, gaining 100 a collection from collection 1 (score 100)
      <- List.items[]     growing
      <- Session.history  CONTAINER: the List here
      <- List.items[]
      <- Server.sessions
      <- root server

If an inner and an outer container both grow steadily, the inner one is named.

### Shared objects
An object may have several pointers to it, but its bytes are counted once. They're *credited* to the pointer that's nearest a root, and the others are *spare* pointers.

A *passing pointer* is one that takes the credit for a while, as a stack root or a request's copy of a list may. If there are more spares than usual in the trace's last twelfth, on the way to a type that had grown by then, its chain is taken from a collection before that twelfth. So a pointer that first comes that late isn't blamed, as long as the leaking container still has the objects.

### Holders
A type's total mixes all of its uses, so a cache of strings can hide a leak of strings. One leak is also told once for each of its types. `--holders` judges each root and field that holds objects, which is usually the thing to mend.

    examples/shop.sh | tmp/heap-detective --library HashMap --library Buckets --library Entry

The report then has this after its first line:

    LEAKING HOLDERS

    Checkout.pending: 477,604 bytes, gaining 1,954 a collection from collection 1 (score 100)
      Order: 290,760, growing
      String: 105,164, growing
      Entry: 77,536, growing
      Buckets: 4,096
      HashMap: 48
      <- Shop.checkout
      <- root shop

A *library type* is one that `--library` has marked. Each live object has one *holder*, which is decided by the pointer that it's credited to:

- If that's a root, the root is its holder.
- If it's a field of a type that isn't a library type, and the field is an array or the object is of a library type, that field is its holder.
- Otherwise, it has the same holder as the object that points at it.

A field or a root is one holder, however many pointers it has, and its bytes are scored as a type's are. A steady holder leaks, unless objects have only moved into it. They have if every type in it has *stopped*, which means that the type's total over the whole heap ends in its longest *pause* since it first rose. A pause is a run of collections with no change, and a tie doesn't count.

A type is marked `growing` if its bytes in the holder are steady and it hasn't stopped. A line that begins `with the holders inside it` counts all that's reached through the holder, if that's more than its own bytes. The chain leads from an object that has the field to a root, and it looks past passing pointers as a type's does.

The fastest holder is first. But a field of a type that's itself a steady leak comes after the others, since the cause is probably further out, and its heading ends like `, as Session leaks`. With `--summaries`, each collection ends with its holders.

To choose library types, start with `--holders` alone. If a heading names a field inside a list, a map or a set, mark that class **and all of its inner parts,** such as its array, entries and nodes, and try again. The shop's first heading is `Buckets.slots[]`, which is all three of its maps together, and marking HashMap alone doesn't change that. Leave out your own types, or their fields' bytes will go to the holder further out. A final `*` matches any ending, so `--library 'java.util.*'` marks a whole package. A name that matches no declared type is an error.

## Limits
The command keeps only a small *summary* of each collection, with its totals by type and by link. So it can be wrong in the ways below.

### A real leak exits with 0
- **The trace ends with a forced collection or a shutdown.** One last collection with no net gain can be enough, as when something else frees just as much of that type. Use `--until`.
- **The same type takes a large step or dip,** as when a cache is loaded, flushed, or empty for one collection. A step of a megabyte hides a leak of 100 bytes a collection, and after a fall the type may not be listed at all. `--holders` finds the leak if the step is in another holder.
- **The leak began late,** as in the last 300 of 1,000 collections or the last 12 of 23. It's listed as not steady, and `--holders` doesn't help. Record a longer trace.
- **The leak comes in sparse, random bursts.** Up to 6 in 100 of those are listed as not steady.

### Something that doesn't leak exits with 1
- **A cache is still filling** at the last collection that's judged. With `--until 40`, the shop's cache is the first steady leak.
- **A cache has only just filled, and still jitters,** even by a byte. It has to stay full for a twelfth of the trace and at least 6 collections, or for a quarter of the trace if it swings by more than about 2% of its rise.
- **A short trace has many types that swing.** Of 2,000 random ones, 11 were steady by chance in 6 collections, and none in 12. Slower swings need a longer trace.
- **Objects only move into a holder,** but one of their types changes elsewhere in the heap.

### A rate is too high
- **A warm-up or a dip in the same type counts toward it.** The shop's String is headed 1,045, of which about 440 leaks, and a large cache that's empty for one collection can multiply a rate by hundreds. With `--holders`, each holder gets a rate of its own.

### A leaking holder is missed
- **All the objects that have a field are counted together.** So a large step or swing in one of them, or in a plain field below the holder, can hide a leak in another.
- **The credit moves between holders.** A passing pointer that comes often or at the last collection can hide the leak, and so can a list that swaps between two fields. The type is still reported.
- **Other holders free just as much of its types,** so the leak looks like a move. Once, at the last collection, is enough if those totals never paused before.
- **A list of your own is made of plain fields.** Its nodes go to the holder further out, which may be a root. Mark the node type with `--library`.
- **Each leaked object gets a root with a new name.** No holder leaks, and the type's chain blames just one of those roots. Use an array of roots in the trace.

### A chain blames a root or a copy
In each of these, `--until` helps if it's given a collection before the pointer came.

- **A pointer came before the last twelfth, and stayed.** It may be taken for the objects' new home, and it always is if it came before the last quarter.
- **A root is left on a middle node of a doubly linked list.** It may be called the container even if it came as late as collection 46 of 48.
- **The link had spare pointers already.** Spares are counted by link, so a copy may go unseen if it only replaces another as large.
- **A root was on an inner container for a collection,** which lifts all that's below it to an outer level. In a short trace, the container around it may then seem to grow, and be named.

### A chain blames the wrong container
- **The leak moved in the last twelfth while objects were shared.** A chain from before then knows nothing of the move, though its links are all still in the heap.
- **A list was replaced by one of another type** in about the last twelfth. Its element is then called the container, and nothing is marked `growing`. Give `--until` a collection before the change.
- **Something in an old element keeps changing,** even a string by one byte. Its field may be blamed in place of the list that leaks. Marking the list's type with `--library` shows the right holder.
- **Something is added just once** to an element of a growing container. It's put down to that container.
- **New lists are each made longer than the last.** They look like a list that grows, and are named in place of their container.
- **Containers of one type in one level share their counts.** If several grow at once, the chain is only the likeliest one. An inner container that grows inside a growing one is named only while it's the fullest of its level.
- **A queue's batch keeps rising** for the last sixth of the trace or more. It looks like a second leak, and is named if it gains more.
- **A holder's field is reached in more than 32 ways,** as when a hundred maps share `Buckets.slots[]`. Its chain may lead to one that's large and doesn't grow. Mark the class with `--library`.
- **A field's bytes aren't split by type,** so the chain may follow another type's leak. That happens more than 32 different links from a root, and in a list or a tree that has more than 8 types below a field.
- **The trace declares more than 4,096 types.** If two that are 4,096 apart both grow, one's chain may lead to the other's container.
- **A list or a tree of mixed types is still young.** Until its types lead back to one another, one of its nodes may be blamed.
- **Chance looks like growth,** mostly in a dozen collections or fewer. A leak in bursts may lose to a smaller one, a stock that swings may be a `see also`, and ever larger trees or a busy neighbor may be named. In generated caches, that was 1 or 2 chains in 100 beside a busy neighbor, and otherwise under 1 in 50,000.

### A chain has an odd shape
- **Nesting can be confused with a list or a tree.** A short list of several types may be shown in full, and ten lists directly inside one another are shown as a tree.
- **A chain through mixed trees is a sample.** Each link is real and joins the next, but no one object need have that whole path. A chain that's shortened to fit the heap's depth may take a field that has leveled off.
- **A linked list of many types can get long chains.** If the nodes' fields share a name, the list is usually crossed in two or three links, or more if each type has only a few nodes. If the names differ, a chain can run to hundreds of lines.

### It's slow, or takes much memory
The trace is read a line at a time. Memory goes to the objects that haven't been collected, to a number for each type at each collection, to a few recent summaries, and to a few dozen bytes whenever a link or a holder changes.

| Trace | Seconds | MB |
|-|-|-|
| `examples/shop.sh 400 10000`, which has 20 million lines | 15 | 85 |
| A cache of 200,000 objects of 40 types, over 400 collections | 4 | 47 |
| The same, if its trees hold their operands in arrays | 13 | 80 |
| A linked list of 100,000 nodes of 1,000 types | 3 | 350 |

- **The report's time can grow as the square of the types that it lists.** 4,000 types took 0.2 seconds, and 40,000 took 15 to 20.
- **`--holders` adds time:** about a fifth for the large shop, and up to three quarters for deep lists, mixed trees or thousands of roots.
- **A large array that has had an element cleared** is sorted at each collection, which adds about a sixth.
- **Collections after `--until`'s are still replayed,** so even `--until 1` takes about half of the large shop's time.

## What's proved
The proofs cover what happens between reading a line and laying out the report. That every line is read rightly, and that the numbers and chains are printed rightly, is only tested. Unless a rule says that there's no crash, it's about runs that don't crash. With `--until`, the collections in these rules are 1 to N.

- **The heap holds what the trace says.** A line that's accepted declares the type that it names, or makes just that object, or sets just that pointer. A collection leaves just the objects that a root leads to, with their pointers as they were.
- **The totals are exact.** Each live object is counted once, and each type's total is the bytes of its live objects. The totals by type add up to the live bytes, and so do those by field.
- **A type is judged by its own totals,** at every collection and in order. It's listed just when it has bytes at the last one, and the scoring says that those totals have grown.
- **`--until` counts exactly.** Given N, every collection up to the Nth is judged, and no later one is summed up or judged.
- **One rise is never a leak.** A type isn't called steady if its total rises once, in a jump or over consecutive collections, and then stays the same to the byte. Nor is it if the total doesn't change in the last half of the trace, or ends in a pause that's longer than every other.
- **An even gain is always a leak.** A type whose whole total gains the same amount at each of 6 collections or more is called steady, with a score of 100. This doesn't cover an even leak in a type whose other objects come and go.
- **A late leak keeps its true pace.** If a type's total is flat, then gains evenly, and is called steady, its rate is exactly that gain. Its start is the last flat collection, or a later one that's marked "or earlier". This doesn't cover a start after collection 1 but within the trace's first stretch.
- **The report follows the verdicts.** With 6 collections or more, each listed type appears once, and under STEADY LEAKS just if it's steady. When holders are on, each leaking holder appears once too. After a report, the exit code is 1 if there's a steady type or a leaking holder, and otherwise 0. Once a line has been refused, there's no report, and the code is 2.
- **A type's chain is real.** Its links were all pointers in roots or live objects at one collection, the last or one that's kept for [passing pointers](#shared-objects), and they run unbroken from the type to a root. They join by type and level, so no one object need have that whole path. The links in each collection's summary are real too.
- **Every listed type gets a chain.** The search for it always ends, and can't crash.
- **The holders' totals are exact.** They add up to the live bytes. The step that divides the objects among holders follows [the rule](#holders), in all and by type, given which types are marked and which pointer each object is credited to.
- **A holder is judged by the bytes credited to it,** at every collection and in order. It leaks just when it holds something at the last one, the scoring calls its bytes steady, and one of its types hasn't stopped. So an even gain over 6 collections or more is reported unless all of its types have stopped, and a single rise never is. This doesn't cover a leak whose objects are credited to one holder and later to another, as shared ones can be.
- **The chains that are saved for holders are real.** Each link was a pointer at that collection, and they run unbroken to a root. That the report gives a holder one of these, and the right one, is only tested.
- **No line can crash the parser.**

It isn't proved that a chain leads to the container that leaks. The [limits](#limits) have cases in which it doesn't.

## What's only tested
- **Reading a trace is tested against a plain model,** on random traces. That covers whether a line is read as it's written, a correct one is accepted, and a mistake gets the right message and line number.
- **Uneven leaks are tested with examples:** late ones, batched ones, and those under noise or a sawtooth. So are noise, waves, warm-ups and full caches, which mustn't be taken for leaks. Any other leak's start and rate are compared with a plain version of the rule.
- **Credit is tested on random heaps.** The tests check that an object's bytes go to the pointer nearest a root, that spares are counted rightly, and that a pointer changes the holder only of objects that it leads to. They also check each type's bytes below a field.
- **Blame is tested on generated services.** Nests of lists, maps and linked lists are checked for their levels and exact chains. Search trees, hash tables and caches of mixed trees are checked for their container. With several leaks, a type has to be blamed where it gains most, and never where it doesn't grow, and each `see also` is checked.
- **Passing pointers and late batches are tested** by adding late roots and copies to random nests, and by putting a leak beside random queues. It's only tested that an earlier collection's chain still has its links at the last.
- **A chain's shape is tested.** It has to take a gaining field, have its type below each link, and be no longer than that type's deepest object is from a root. It's proved to fit the depth that the summary gives, but not that this depth is right. Lists of up to 1,000 types have to get short chains.
- **A holder's chain and lines are tested.** The chain has to start at an object that holds something by it, be shortened rightly, and go where the holder gains most. The order of holders, their headings, `growing`, `as Session leaks` and the total with the holders inside are checked too.
- **The printed text is tested,** including the order within a section, the numbers, the chains and `--summaries`. Random heaps' reports are compared with the model.
- **The options are tested.** `--until` is compared with traces that are cut by hand, and has to read its number rightly. Tests also cover what turns holders on, which types a `--library` name matches, and the error if it matches none.
- **The history is tested** to be small, and to give back the numbers that were put in it for each link.
- **Apart from the parser and the search for a chain, it's only tested that nothing crashes.** Indexes and sums are proved safe or checked at run time, and are tested with heaps near the limit of 2^56 bytes.
