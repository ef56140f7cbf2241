# Notes

## Open questions
None.

## Rules that must always hold
1. Two documents declared separate never share a group.
2. A merge is refused only for a prohibition between its two groups, and the refusal names it.
3. A prohibition is refused if its documents are already joined, and only then.
4. Every document is in exactly one group, with just the documents that accepted merges lead to.
5. A listing never shows half a merge: it shows the groups as they were at one moment.
6. The chain between two documents leads from one to the other, by merges that really were accepted.
7. Threads never deadlock, and a merge asks for no locks outside its own two groups.
8. Trees stay shallow in any order of merges: each level takes twice the members and prohibitions.
9. `groups()` holds up merges only while it copies the pointers.
10. However large the collection, no document is ever taken for another.

## Other rules
- Merges and prohibitions are permanent. To undo a mistake, replay the other decisions into a new collection.
- A collection's size is fixed when it's made. A caller that expects more documents can leave spare numbers, which are listed as groups of one.
- A document is together with itself. Merging it with itself returns `:already_together`, keeping it apart from itself is refused, and its chain to itself is empty.
- Repeating a prohibition, in either order, succeeds and changes nothing.
- A refusal names its prohibition with the lower number first. If several are responsible, it names any one of them.
- Only a merge that joined two groups is a link. So there's one chain between two documents, and a later, more direct match doesn't shorten it.
- Of a merge and a prohibition that contradict each other, the one that locks the roots first wins.
- A collection is only in memory, and lasts until its `with` block ends. If it doesn't fit, the program runs out of memory at the `with`, though `new` succeeded.
