# Notes

## Rules that must always hold
1. Two documents under a standing prohibition never share a group. So once a match has been rejected, every merge of its two documents is refused until that prohibition is lifted.
2. A merge is refused only for a standing prohibition between its two groups as they now are, and the refusal names it. Nothing that was withdrawn, lifted or refused counts against it.
3. A prohibition is refused if its documents are already joined, and only then.
4. Every document is in exactly one group, with just the documents that standing matches lead to.
5. Each call takes effect whole and at one moment, or not at all. No answer shows part of a merge, a withdrawal, a rejection or a list, and a rejection that fails changes nothing, not even a chain.
6. The chain between two documents leads from one to the other, by standing matches alone.
7. Threads never deadlock, and a merge asks for no locks outside its own two groups.
8. Trees stay shallow in any order of merges and corrections: each level takes twice the members.
9. `groups()` holds up merges only while it copies the pointers.
10. No document is ever taken for another, however large the collection and whatever the importing program supplies.
11. The time to withdraw, reject, lift, or list matches or prohibitions goes with the groups concerned and any list that's given, and not with the collection.
12. Repeating a match adds no memory.
13. A reader may wait for corrections or listings, but gets its turn while they go on. So does another reviewer's correction.

## Other rules
- A match that joins two groups becomes a link. So there's one chain between two documents, and a later, more direct match doesn't shorten it.
- When matches are withdrawn or rejected, every other link stays a link. Then each remaining match that still bridges a gap becomes one, going by lower number and then by higher.
- A document is together with itself. Merging it with itself returns `:already_together` and leaves no match, keeping it apart from itself is refused, and its chain to itself is empty.
- Repeating a prohibition, in either order, succeeds and changes nothing, so one call still lifts it.
- A refusal names its prohibition with the lower number first. If several are responsible, it names any one of them.
- Of a merge and a prohibition that contradict each other, the one that locks the roots first wins.
- A collection's size is fixed when it's made. A caller that expects more documents can leave spare numbers, which are listed as groups of one.
