# Notes

## Rules that must always hold
1. An object is live exactly when a root leads to it. At each collection it's counted once, for one type and one holder, so the totals by type and those by holder each add up exactly to the live bytes.
2. A type or a holder that rises once and then stays level is never called a leak.
3. Given 6 collections or more, a type or a holder that gains the same amount at each is called a leak, whatever the others do. The exception is a holder that objects only moved into.
4. A type that's level and then gains evenly, if it's called steady, is headed with exactly that gain, unless its start is within the trace's first stretch.
5. Every link in a reported chain existed in the heap, in a root or a live object. Every reported type gets a chain, which runs unbroken from the type to a root. So does every reported holder but a root, from an object that holds something by it.
6. When one container leaks a type, it's the one named, whether or not it sits inside others of its type, and whatever mix of types and fields hangs from it. The blame never goes to a container in which the type doesn't grow, to a brief pointer or to a late batch. README.md has the limits.
7. Setting or clearing a pointer that doesn't lead to an object never changes that object's holder.
8. A trace with a mistake is refused with its line number, and never gets a report. That goes for a mistake after `--until`'s collection too.
9. With `--until N`, nothing that the service allocates, moves or frees after collection N changes a verdict, a number or a chain.
10. Only small summaries are kept between collections.

## Other rules
README.md explains the words that these use.

### The trace and the options
- Only a `gc` line collects. Lines after the last one are checked, but don't affect the report.
- A root's first use decides whether it's an array. Names have to be printable UTF-8.
- `--until`'s N is written in decimal digits alone, and can be of any size.
- `--summaries` prints as it goes, so the summaries before a mistake in the trace are still printed, and so are all of them if a `--library` name matches nothing.
- A `--library` name may match a type that's declared after the last collection, but not one that's declared after `--until`'s. The error names each one that matches nothing, even under 6 collections, but a mistake in the trace comes first. A `*` that isn't last is an ordinary character.

### Verdicts and headings
- A steady leak is still climbing at the end at a quarter of its average pace or more. It doesn't end in a pause, even of one collection, that's longer than every other since it first rose. Such a type is still listed with its chain, in the second section.
- Nor does a steady leak end in a *lull* that's longer than every other, and has lasted a twelfth of the trace, and 6 collections or more. In a lull, the total may fall, but never rises by a quarter of what its floor gains in an average stretch.
- The second half is only judged alone if it has 12 collections, and ends above every floor of the first half.
- A steady leak's start is the last collection, in the span that was judged steady, at which its total was at or below that span's first floor. A start within the trace's first stretch counts as collection 1, and one within the second half's first stretch is marked `or earlier` if only that half is steady.
- Its rate comes from cutting the collections from the start on into stretches, and comparing the first floor with the last. A rate that rounds to 0.00 reads `under 0.01`.
- A type that isn't steady is listed only if its whole last stretch is above its whole first one, or it was steady until it leveled off. One array that grows by doubling is usually listed there.
- The second section lists the fastest growth first, by its average over the span that was judged.

### Credit and levels
- Between equally near pointers, the first place where their ways part decides. Plain fields come first, as they were declared, and then the root or array element that has gone longest without being null.
- If two containers both keep the same objects, the second shows up only once the first is mended.
- A list's or a tree's field begins no new level. A field is taken for one if it has only ever pointed at its own type, unless that type is nothing but an array. So are two plain fields of one type that have each pointed at more than 8 types, where they lead to another such type. So are all plain fields of one name, once a run of them has changed type more than 12 times.
- Other fields that repeat are taken for nesting until they go more than 9 deep, or reach 3 deep and later go deeper. Containers that each sit in an object of a different type can nest to any depth.

### Which way a chain goes
- A chain in either section goes by its own type's bytes, so other types' growth and a stock that doesn't change don't count. Between equals, it takes the field below which all types together gain most.
- Two kinds of field aren't split by type: one that comes after 32 different links from a root, and one that loops from one type to another with more than 8 types below it. Such a field is weighed by all the bytes below it, and is a `see also` only for the type that it points at.
- If a type grows in several levels, its chain starts in the one that gained most, or the innermost of equals. For a steady leak, one that's still gaining comes first. Growth that no level shows by itself, because a passing pointer lifted it, is put down to the innermost.
- A field counts as still gaining if it has just reached a new height, even by its first pointer. A field that can only ever have one pointer, such as a root, counts only if what hangs from it grows.
- What a type gains below a field is its floor's rise over the whole trace. For a steady leak, that counts for no more than it would have been at the second half's pace, so a warm-up doesn't count. An uneven gain also counts for no more than twice its rise before the last stretch, so a last batch doesn't.
- A type's bytes below a field are still gaining unevenly if their floor tops all those of the first half, and either keeps pace with no longest lull, or the bytes are at a new height. That's as good as steady when a chain chooses, but makes a `see also` only if the bytes of all types there are steady.
- Collections in which a link, a type below it or a way to a holder has nothing are left out of its trend, since a passing pointer may have had the credit. They count as zeros instead if, from some collection on, they outnumber the rest by over a twelfth of the trace, unless it always comes back larger within a sixth of the trace.
- A chain goes once around a loop, such as `Node.next`, if the growth is in that list or hangs from it past its first node. Of a tree's `left` and `right`, one is in the chain and the other is a `see also`. Where several types loop back to one, the chain takes the strongest way out, and needn't go around.
- In a list of more than 8 types, a chain goes as directly as it can to the field that points into the list and gains most, whether or not the links between are gaining. None of the list's own links is a `see also`.

### A chain's marks
- A step inside something that multiplies is the container only if it shows growth of its own: it points at one container that keeps gaining elements, or what hangs from it keeps changing while its pointers stay as many. An inner container is named only for the types that grow in it.
- A hash table whose slots have been level for fewer than 6 collections is still the container, if its buckets' lists have gone on gaining and the slots had at least half of the gain. Otherwise a bucket is named.
- Inside the container, a field is marked `growing` if its pointers to all types together have grown. A rare field there may have no mark.
- From the container on, a field of an outer level is marked `growing` only if it grows steadily, and no other container of that level shares its count.
- In the second section, a `see also` may name a field below which the type has leveled off.

### Passing pointers
- It's usual for a link's spares to stay as many, or to gain at up to twice their recent pace.
- If a container has lost the credit, it's still named only if a link that leads to it has a spare at the last collection, or a link that may lead to the type has more than usual. So a root that the leak has moved to is named, unless something else is shared in that way.
- A chain that's taken from before the last twelfth has its marks, its `see also` and its limit of depth from then too. That goes for the second section as well, if the type had grown by then. A heading's numbers are always the last collection's.

### Holders
- A holder's bytes count as 0 at a collection where it has none.
- A holder's name is sorted as it's printed, with any `root ` and `[]`. Rates are compared before they're rounded.
- A plain field that points at both library and other types is a holder only by its pointers to library types. The others don't count in `with the holders inside it`, or for its chain.
- If a field's owners are reached by several ways from a root, its chain takes one of the 32 on which it holds most. That's the one on which it gains most, of those that are still gaining, or else the one on which it holds most. A tree's own field, such as `Node.children[]`, gets the chain of the tree's top.
