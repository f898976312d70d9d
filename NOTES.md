# Notes

## Rules that must always hold
1. An object is live exactly when a root leads to it. At each collection it's counted once, for one type and one holder, so the totals by type and those by holder each add up exactly to the live bytes.
2. A type or a holder that rises once and then stays level is never called a leak.
3. Given 6 collections or more, a type or a holder that gains the same amount at each is called a leak, whatever the others do. The exception is a holder that objects only moved into.
4. A type that's level and then gains evenly, if it's called steady, is headed with exactly that gain, unless its start is within the trace's first stretch.
5. Every link in a reported chain existed in the heap, in a root or a live object. Every reported type gets a chain, which runs unbroken from the type to a root. So does every reported holder but a root, from an object that holds something by it.
6. When one container leaks a type, it's the one named, whether or not it sits inside others of its type, and whatever mix of types and fields hangs from it. The blame never goes to a container in which the type doesn't grow, to a brief pointer or to a late batch. README.md has the limits.
7. Setting or clearing a pointer that doesn't lead to an object never changes that object's holder.
8. A trace with a mistake is refused with its line number, and never gets a report. That goes for a mistake after `--until`'s collection too.
9. With `--until N`, nothing that the service allocates, moves or frees after collection N changes a verdict, a number or a chain.
10. Only small summaries are kept between collections.

## Other rules
- Only a `gc` line collects. Lines after the last one are checked, but don't affect the report.
- With `--until N`, the last collection in these rules is the Nth, if the trace has that many. N is written in decimal digits alone, and can be of any size.
- A type that has no bytes at the last collection isn't reported, so a trace should stop before the service shuts down, or be judged with `--until`.
- An object that several fields point at is credited to the pointer nearest a root. If two containers both keep the same objects, the second shows up only once the first is mended.
- Between equally near pointers, the first place where their ways part decides. Plain fields come first, as they were declared, and then the root or array element that has gone longest without being null.
- A level ending of even one collection means no steady leak, if it's longer than every earlier pause. So a second `gc` at the very end can hide a leak from the exit code. Such a type is still listed with its chain.
- With fewer than 6 collections, the report says that it can't judge, and the exit code is 0.
- The second half is only judged alone if it has 12 collections, and ends above every floor of the first half.
- A type that isn't steady is listed only if its whole last stretch is above its whole first one, or it was steady until it leveled off. One array that grows by doubling is usually listed there.
- The second section lists the fastest growth first, by its average over the span that was judged.
- A chain goes once around a loop, such as `Node.next`, if the growth is in that list or hangs from it past its first node. Of a tree's `left` and `right`, one is in the chain and the other is a `see also`. Where several types loop back to one, the chain takes the strongest way out, and needn't go around.
- In a list of more than 8 types, a chain goes as directly as it can to the field that points into the list and gains most, whether or not the links between are gaining. None of the list's own links is a `see also`.
- A hash table whose slots have been level for fewer than 6 collections is still the container, if its buckets' lists have gone on gaining and the slots had at least half of the gain. Otherwise a bucket is named.
- A field counts as still gaining if it has just reached a new height, even by its first pointer. A field that can only ever have one pointer, such as a root, counts only if what hangs from it grows.
- Inside the container, a field is marked `growing` if its pointers to all types together have grown. A rare field there may have no mark.
- What a type gains below a field is its floor's rise over the whole trace. For a steady leak, that counts for no more than it would have been at the second half's pace, so a warm-up doesn't count. An uneven gain also counts for no more than twice its rise before the last stretch, so a last batch doesn't.
- Collections in which a link, a type below it or a way to a holder has nothing are left out of its trend, since a passing pointer may have had the credit. They count as zeros instead if, from some collection on, they outnumber the rest by over a twelfth of the trace, unless it always comes back larger within a sixth of the trace.
- A type's bytes below a field are still gaining unevenly if their floor tops all those of the first half, and either keeps pace with no longest lull, or the bytes are at a new height. That's as good as steady when a chain chooses, but makes a `see also` only if the bytes of all types there are steady.
- Chains in the second section go by their own type's bytes too, and there a `see also` may name a field below which the type has leveled off.
- If a type grows in several levels, its chain starts in the one that gained most, or the innermost of equals. For a steady leak, one that's still gaining comes first.
- From the container on, a field of an outer level is marked `growing` only if it grows steadily, and no other container of that level shares its count.
- A chain that's taken from before the last twelfth has its marks and its `see also` from then too. That goes for the second section as well, if the type had grown by then. A heading's numbers are always the last collection's.
- A root's first use decides whether it's an array. Names have to be printable UTF-8.
- `--summaries` prints as it goes, so the summaries before a mistake in the trace are still printed, and so are all of them if a `--library` name matches nothing.
- A `--library` name may match a type that's declared after the last collection, but not one that's declared after `--until`'s. The error names each one that matches nothing, even under 6 collections, but a mistake in the trace comes first. A `*` that isn't last is an ordinary character.
- A holder that has no bytes at the last collection isn't reported.
- A holder's name is sorted as it's printed, with any `root ` and `[]`. Rates are compared before they're rounded.
- A plain field that points at both library and other types is a holder only by its pointers to library types. The others don't count in `with the holders inside it`, or for its chain.
- If a field's owners are reached by several ways from a root, its chain takes the way on which it gains most, of those that are still gaining, or else the one on which it holds most. README.md has the limit. A tree's own field, such as `Node.children[]`, gets the chain of the tree's top.
