# Growing Heap Detective

Finds slow leaks in an allocation trace. It replays the trace on a simulated heap, and boils each collection down to a small graph of which types point at which. Then it names the types that keep growing, and follows each back to the container responsible.

    stet build -o tmp/heap-detective
    examples/shop.sh | tmp/heap-detective

The example is a made-up shop with three hash maps, one of which is never emptied. Its report begins:

    240 collections, ending with 2,837,122 live bytes.

    STEADY LEAKS

    Order: 290,760 bytes, gaining 1,201 a collection from collection 1 (score 100)
      <- Entry.value       growing
      <- Buckets.slots[]   growing
      <- HashMap.table     CONTAINER: the Buckets here
      <- Checkout.pending
      <- Shop.checkout
      <- root shop

Each `<-` is a field that points at what's above it. `growing` means that there are more and more of those pointers, and `CONTAINER` marks the field that holds the innermost container that grows. `see also` names another field that steady growth hangs from, and below which this type grows. At each step, a steady leak's chain takes a field that's still gaining over one that has leveled off. A second section lists the types that grew but not steadily, such as the shop's cache, which filled up.

    heap-detective [--summaries] [--holders] [--library NAME]... [--until N] [TRACE]

It reads standard input if TRACE is missing or `-`. `--summaries` also prints each collection's bytes by type and by field. `--holders` and `--library` judge growth by [holder](#holders) too. `--until` judges just [the first N collections](#when-the-ending-hides-a-leak). It exits with 0 if there's no steady leak or leaking holder, 1 if there is one, and 2 if it can't finish, as after a mistake in the trace.

## The trace
Each line is one event, and a word that begins with `#` starts a comment.

    type Cache name entries[]  # a type and its pointer fields; [] marks an array
    type Text
    new 1 Cache 48             # allocates object 1, of 48 bytes, with null fields
    new 0x2f Text 100
    root cache 1               # a root needs no declaration
    root stack[0] 0x2f         # and can be an array too
    set 1 entries[7] 0x2f      # an index is any number, so it can be a hash key
    set 1 name null
    gc                         # collects, and takes a summary

Ids and indexes are below 2^64, in decimal or hex. An id can be used again once its object has been collected. The heap can hold 2^56 bytes, which are only counted, and 2^32 objects.

## How growth is scored
A busy service rises and falls, but only a leak keeps lifting the bottom of the troughs. So the collections are cut into 12 equal stretches (or one for each, if there are fewer), and a type's *floor* in a stretch is its lowest total there. Its score is the percentage of the pairs of stretches in which the later floor is higher. A steady leak:

- scores 90 or more, over the whole trace or over its second half
- is still climbing at the end, at a quarter of its average pace or more
- doesn't end in a level run that's longer than every other since it first rose
- nor in such a *lull* that has lasted a twelfth of the trace, and 6 collections or more. In a lull, the total may fall, but never rises by a quarter of what its floor gains in an average stretch.

A steady leak's heading says when it began, and how fast it has gained since. Its *start* is the last collection, in the span that was judged steady, at which its total was at or below that span's first floor. A start within the trace's first stretch counts as collection 1. If only the second half is steady, and the start is within that half's first stretch, the leak may be older, and the heading says `from collection 51 or earlier`. The rate comes from cutting the collections from the start on into stretches, and comparing the first floor with the last. The fastest leak is listed first, and a rate that rounds to 0.00 reads `under 0.01`.

It takes 6 collections to get a verdict, and a dozen or more of the service's own cycles to see a small leak beneath them. A cache that's full but not level to the byte may be taken for a leak until its lull is that long. If it swings by more than about 2% of its rise, that takes a quarter of the trace. The rule for a lull also moves up to 6 in 100 leaks that come in sparse random bursts to the second section.

A type's totals can't show every leak. These two exit with 0, though `--holders` finds the first if the step is in another holder:

- **One large step can hide a leak,** since it looks like a cache that's loaded or flushed. Take 100 bytes at each of 1,000 collections. If a megabyte of that type is added at collection 700, it's listed as not steady, and if one is freed there, it isn't listed.
- **So can a late beginning.** Only the whole trace and its second half are judged, so a leak in just the last 300 of 1,000 collections, or the last 12 of 23, is listed as not steady.

## When the ending hides a leak
A trace seldom ends where the service's ordinary work does. Either of these endings can turn a plain leak into `No steady leaks.` and exit code 0:

- **One last collection is forced** before the trace is saved, so the leak seems to have leveled off.
- **The recording runs on through a clean shutdown,** which frees what leaked.

`--until N` cures both. It answers as if the trace had ended with its Nth `gc` line, so give it the last collection of ordinary work. After the shop's 240, a forced collection would take Order out of the steady leaks, and a shutdown would hide all of them. But both of these commands print the report at the top of this page:

    (examples/shop.sh; echo gc) | tmp/heap-detective --until 240
    (examples/shop.sh; echo root shop null; echo gc) | tmp/heap-detective --until 240

Without the option, the report's first line says how many collections there are, and `--summaries` shows where the live bytes fall. N is a whole number, 1 or more, and changes nothing if the trace has fewer collections. `--summaries` stops at N too, and a `--library` name has to match a type that's declared by then.

- **A cache that's still filling at N may be called a leak,** even if it levels off later, since growth is judged by collections 1 to N alone. With `--until 40`, the shop's cache of Products is the first steady leak.
- **The rest of the trace is still read and checked.** A mistake after collection N is refused like any other, and the report comes only when the input ends.

## Holders
A type's total mixes all of its uses, so a cache of strings can hide a leak of strings. And one leak is told once for each of its types. `--holders` also judges each root and field that holds objects, which is usually the thing to mend. `--library NAME` implies it, and marks a type as part of a collection class:

    examples/shop.sh | tmp/heap-detective --library HashMap --library Buckets --library Entry

The report then has this after its first line:

    LEAKING HOLDERS

    Checkout.pending: 477,604 bytes, gaining 1,954 a collection from collection 1 (score 100)
      Order: 290,760, growing
      String: 105,164, growing
      Entry: 77,536, growing
      Buckets: 4,096
      HashMap: 48
      <- Shop.checkout
      <- root shop

Each live object has one holder, which is decided by the pointer that `--summaries` credits it to:

- If that's a root, the root is its holder.
- If it's a field of a type that isn't a library type, and the field is an array or the object is of a library type, that field is its holder.
- Otherwise, it has the same holder as the object that points at it.

Between pointers that are equally near a root, the choice depends only on the ways to that object: a root or an element that has long been set comes before a newer one. So no other pointer can change its holder.

A field or a root is one holder, however many pointers it has. Its bytes, which are 0 when it has none, are scored as a type's are. A steady holder leaks, unless objects have only moved into it. They have if every type in it has *stopped*, which means that the type's total over the whole heap ends in a level run that's longer than every other since it first rose.

A type is marked `growing` if its bytes in the holder are steady and it hasn't stopped. `with the holders inside it` counts all that's reached through the holder, if that's more than its own bytes. The chain leads from an object that has the field to a root. The fastest holder is first, but a field of a type that's itself a steady leak comes after the others, and its heading ends like `, as Session leaks`, since the cause is probably further out. With `--summaries`, each collection ends with its holders.

### Choosing library types
Mark the types whose fields you'd never mend: each list, map and set, **and all of its inner parts,** such as its array, entries and nodes. Leave out your own types, even those that are stored in them. A final `*` matches any ending, so `--library 'java.util.*'` marks a whole package. A name that matches no declared type is an error.

Start with `--holders` alone. If a heading names a field inside a collection class, mark that class and try again. The shop's first heading is `Buckets.slots[]`, which is all three of its maps together, and `--library HashMap` alone doesn't change that. If you mark one of your own types, its fields' bytes go to the holder further out.

### Limits
- **All the objects that have a field are counted together.** So a large step or a swing in one of them can hide a leak in another, as in a type's total, and so can one in any plain field below the holder. A late beginning hides a leak here too.
- **A list of your own that's made of plain fields** isn't a holder. Its nodes go to the holder further out, which may be a root. Mark the node type to have the field that points at the list named.
- **Moves are told by totals alone.** A real leak is missed if others free just as much of its types, even at only the last collection if those totals never paused before. And a holder that objects only move into is reported if one of its types changes elsewhere in the heap.
- **A shared object counts once,** for the pointer nearest a root. A passing pointer that's nearer takes it, and all below it, from its usual holder for that collection. If that happens often, or at the last collection, it can hide that holder's leak.
- **A chain is one of the ways to the field.** It takes the one on which the holder gains most, of the 32 on which it holds most. With more, as when a hundred maps share `Buckets.slots[]`, it may lead to one that's large and doesn't grow. It looks past [passing pointers](#passing-pointers) as a type's chain does.

## Several leaks at once
A summary has the bytes of each type below each field. Where several fields are still gaining, a chain takes the one below which its own type gains most. Other types' growth doesn't count, and nor does a stock of the type that stays level. Between equals, it takes the one below which all types together gain most.

To keep summaries small, two kinds of field aren't split by type: one that comes after 32 different links on the way from a root, and one that loops from one type to another in a list or a tree, and has more than 8 types below it. **Such a field is weighed by all the bytes below it,** so a chain may follow another type's leak there. It's a `see also` only for the type that it points at.

Gains are read from floors, so in a dozen collections or so, a leak that comes in bursts may lose to a somewhat smaller one, and a stock that swings may be a `see also` by chance. A queue that's mostly empty gains nothing by its odd uses, and nor by a batch within the last twelfth. But a batch that keeps rising for the last sixth or more looks like a second leak, and is named if it gains more.

## Passing pointers
An object is credited to the pointer nearest a root, which may be a stack root or a request's copy of a list. So the summaries also count each link's *spare* pointers, which lead to an object that's credited to another. If there are more than usual in the trace's last twelfth, on the way to a type that had grown by then, its chain is taken from a collection before that twelfth. So a pointer that first comes that late isn't blamed while the leaking container still has the objects.

- **A pointer that came earlier** and is still there may be taken for the objects' new home, and named. It always is if it came before the last quarter.
- **A copy is told from a move by the spares.** If the container has lost the credit, it's still named only if a link that leads to it has a spare at the last collection, or a link that may lead to the type has more than usual. So a root that the leak has moved to is named, unless something else is shared in that way.
- **Spares are counted by link.** It's usual for them to stay level, or to gain at up to twice their recent pace. So a copy may go unseen if it only replaces another as large.
- **Such a chain knows nothing of the ending,** as when the leak has just gone on to another container. Its links are all still in the heap, though.

## Containers inside containers
A summary counts a container apart from those of its type that it sits inside: on the way down from a root, a new *level* begins wherever a type comes up again. So a chain shows each field on the way, even twice:

    Event: 600 bytes, gaining 100 a collection from collection 1 (score 100)
      <- List.items[]     growing
      <- Session.history  CONTAINER: the List here
      <- List.items[]
      <- Server.sessions
      <- root server

When an inner and an outer container both grow steadily, the inner one is named. Ever more lists, each made longer than the last, look the same, so they're named too.

A linked list or a tree is one container, and its repeating fields are shown once around. Small summaries can't always settle the path, so there are limits:

- **Nesting or a tree?** A field that has only ever pointed at its own type is taken for a list's or a tree's, unless that type is nothing but an array. So are two plain fields of one type that have each pointed at more than 8 types, where they lead to another such type. So are all plain fields of one name, such as an inherited `next`, once a run of them has changed type more than 12 times. Other fields that repeat are taken for nesting until they go more than 9 deep, or reach 3 deep and later go deeper. So a short list of that kind is shown in full, and ten lists directly inside one another are shown as a tree. Containers that each have a holder of a different type, such as a Tenant and a Session, can nest to any depth.
- **Neighbors share their counts.** Containers of one type in the same level are counted together, so if several things grow at once, a chain is the likeliest path and not a certain one. A container that grows inside another that grows is named only while it's the fullest of those neighbors, and only for the types that grow in it.
- **A passing pointer,** such as a root that's on a session for one earlier collection, lifts what's below it to an outer level. Growth that no level then shows by itself is put down to the innermost. In a short trace, the lift can also make the container around it seem to grow, and that one is named.

## Leaks of many types
A container may hold any mix of types and fields, such as a cache of parsed queries, where most links are too rare to show a trend. So a step inside something that multiplies is blamed only if it shows growth of its own: it points at one container that keeps gaining elements, or what hangs from it keeps changing while its pointers stay as many. A chain is never longer than the deepest object of its type was from a root, at the collection that it's taken from. The limits are:

- **A chain through such trees is a sample.** Each link is real and joins the next, but no one object need have that whole path. If it has to be shortened, it may take a field that has leveled off, since the heap's depth wins over a longer way through gaining fields.
- **Something that's added once** to an element of a growing container is put down to that container.
- **A list or a tree of mixed types** is known for one container once its types lead back to one another. Until then, a node in it may be blamed.
- **A list of more than 8 types is crossed by a short way,** usually of two or three links, if its nodes' fields share a name. The way is longer if each type has only a few nodes. If the fields' names differ, a long list of many types is still taken for nesting, and its chains can run to hundreds of lines.
- **Past 4,096 declared types,** those that are 4,096 apart look alike from above. If two of them grow, a chain may lead to the other's container.
- **Chance can look like growth,** mostly in a dozen collections or fewer. Trees that happen to get ever larger may be named, and so may a busy neighbor that holds the same types. In generated caches that was under 1 chain in 50,000 with no neighbor or a quiet one, and 1 or 2 in 100 with a busy one.

## What's proved
The proofs cover what happens between reading a line and laying out the report. That every line is read rightly, and that the numbers and chains are printed rightly, is only tested. Unless a rule says that there's no crash, it's about runs that don't crash. With `--until`, the collections in these rules are 1 to N.

- **The heap holds what the trace says.** A line that's accepted declares the type that it names, or makes just that object, or sets just that pointer. A collection leaves just the objects that a root leads to, with their pointers as they were.
- **The totals are exact.** Each live object is counted once, and each type's total is the bytes of its live objects. The totals by type add up to the live bytes, and so do those by field.
- **A type is judged by its own totals,** at every collection and in order. It's listed just when it has bytes at the last one, and the scoring says that those totals have grown.
- **`--until` counts exactly.** Given N, every collection up to the Nth is judged, and no later one is summed up or judged.
- **One rise is never a leak.** A type isn't called steady if its total rises once, in a jump or over consecutive collections, and then stays level to the byte. Nor is it if the total is level for the last half of the trace, or ends in a level run that's longer than every other.
- **An even gain is always a leak.** A type whose whole total gains the same amount at each of 6 collections or more is called steady, with a score of 100. This doesn't cover an even leak in a type whose other objects come and go.
- **A late leak keeps its true pace.** If a type's total is level, then gains evenly, and is called steady, its rate is exactly that gain. Its start is the last level collection, or a later one that's marked "or earlier". This doesn't cover a start after collection 1 but within the trace's first stretch.
- **The report follows the verdicts.** With 6 collections or more, each listed type appears once, and under STEADY LEAKS just if it's steady. When holders are on, each leaking holder appears once too. After a report, the exit code is 1 if there's a steady type or a leaking holder, and otherwise 0. Once a line has been refused, there's no report, and the code is 2.
- **A type's chain is real.** Its links were all pointers in roots or live objects at one collection, the last or one that's kept for [passing pointers](#passing-pointers), and they run unbroken from the type to a root. They join by type and level, so no one object need have that whole path. The links in each collection's summary are real too.
- **Every listed type gets a chain.** The search for it always ends, and can't crash.
- **The holders' totals are exact.** They add up to the live bytes. The step that divides the objects among holders follows [the rule](#holders), in all and by type, given which types are marked and which pointer each object is credited to.
- **A holder is judged by the bytes credited to it,** at every collection and in order. It leaks just when it holds something at the last one, the scoring calls its bytes steady, and one of its types hasn't stopped. So an even gain over 6 collections or more is reported unless all of its types have stopped, and one rise that stays level never is. This doesn't cover a leak whose objects are credited to one holder and later to another, as shared ones can be.
- **The chains that are saved for holders are real.** Each link was a pointer at that collection, and they run unbroken to a root. That the report gives a holder one of these, and the right one, is only tested.
- **No line can crash the parser.**

It isn't proved that a chain leads to the container that leaks. [REVIEWS.md](REVIEWS.md) has cases in which it doesn't.

## What's only tested
- That the parser reads a line as it's written, that a correct line is accepted, and that a mistake gets the right message and line number. Random traces are compared with a plain model.
- That uneven leaks are found: late ones, batched ones, and those under noise or a sawtooth. Also that noise, waves, warm-ups and full caches that jitter or drain aren't taken for leaks.
- That an object's bytes go to the right field, the one nearest a root. Only the sum over the fields is proved.
- That a pointer changes the holder only of objects that it leads to. Random heaps are checked after each change.
- That a passing pointer or a late batch isn't blamed, that spares are counted rightly, and that an earlier collection's chain still has its links at the last. Random nests are given late roots and copies, for types' and holders' chains, and a leak is put beside random queues.
- That a list of many types gets short chains that repeat no field. Random lists are checked, and one of 1,000 types.
- That each object is put in the right level, and that the chain chosen leads to the right container. Random nests of lists, maps and linked lists are checked for their exact chains, and search trees, hash tables and caches of mixed trees for their container.
- That each type's bytes below a field are right, and that with several leaks, a type is blamed where it gains most and never where it doesn't grow. Random services of lists, maps and linked lists are checked for their containers and each `see also`.
- That a chain takes a gaining field, that each of its links has the type somewhere below it, and that it's no longer than its type's deepest object is from a root. It's proved to fit the depth that the summary gives, but not that this depth is right.
- That the history is small, and gives back the numbers that were put in it for each link.
- The start and the rate of any other leak, which are compared with a plain version of the rule.
- The order within a section, a finding's numbers, how a chain's steps are printed, and the text of `--summaries`. Random heaps' printed totals and chains are compared with the model.
- That `--until` reads its number rightly, and that names declared after collection N don't change the report. Random traces are compared with the same ones cut by hand.
- That the options turn holders on, which types a `--library` name matches, and the error if it matches none.
- A leaking holder's order and its lines: its heading, its chain, `growing`, `as Session leaks` and the total with the holders inside it. That total is compared with the model on random heaps.
- That a holder's chain starts at an object that holds something by it, is shortened rightly, and goes where the holder gains most. Random heaps, nests and services are checked.
- That replaying, finding holders, splitting by type, scoring and weighing the links don't crash. Their indexes and sums are proved safe or checked at run time, and are tested with heaps near the limit of 2^56 bytes.

## Speed
Memory goes to the objects that haven't been collected, to a number for each type at each collection, to about a dozen bytes for each link in each level whenever it changes, and to a few more for each type whose bytes below it change. Up to four recent summaries are kept whole. The trace is read a line at a time. `examples/shop.sh 400 10000` makes 20 million lines (480 MB), which replay in about 15 seconds and 85 MB. A cache of 200,000 objects of 40 types, over 400 collections, takes about 4 seconds and 47 MB. If its trees hold their operands in arrays, far more fields are split by type, and it takes about 13 seconds and 80 MB. Each 64 declared types, up to 4,096, add a quick pass over the live objects at each collection. A linked list of 100,000 nodes of 1,000 types takes about 3 seconds and 350 MB. A large array or set of roots that has had an element cleared is sorted at each collection, which adds about a sixth. If objects are shared, the chains may be worked out twice.

Collections after `--until`'s get no summary, but are still replayed, so even `--until 1` takes about half of the large shop's time.

Holders add about a fifth to the large shop's time, and a few percent to its memory. They add up to three quarters to the time of deep lists, mixed trees or thousands of roots. A holder's history takes a few dozen bytes whenever its bytes change.
