# Notes

## Open questions
- **Can a merge or a prohibition be taken back?** SPEC.md doesn't say, so both are permanent. To undo a mistake, replay the other decisions into a new collection.
- **Do documents arrive after work has begun?** SPEC.md doesn't say, so a collection's size is fixed when it's made. A caller that expects more can leave spare numbers, which are listed as groups of one.
- **May programs add the package as `trusted`?** Stet only lets a trusted package use `atomic`, which is what locks two roots in a fixed order and can't be stopped halfway. It's assumed that they may.
- **May unrelated groups share a lock?** SPEC.md asks for a lock per group, but Stet's runtime has 256 for a collection. So merges whose roots differ by a multiple of 256 wait for each other: four threads with such roots took half as long again. It's assumed that they may. The alternative is a handmade lock for each document, which would give up `atomic`'s promise that a merge can't be stopped halfway.
- **Should a collection outlast its `with` block?** SPEC.md doesn't say, so each `with` starts afresh, even if it's given the same value. A program that writes one in each thread gets no error, and its threads don't see each other's prohibitions. The alternative is a handle for each collection, passed to every call.
- **Will thousands of groups all be kept apart from each other?** It's assumed not. The first try at merging two groups copies the lighter one's prohibitions under their locks, so trying every pair of 1,000 such groups takes 4 s, and of 2,000 takes 33 s. The alternative is to file prohibitions by the other group's root, which would make a merge lock third groups.

## Rules that must always hold
1. Two documents declared separate never share a group.
2. A merge is refused only for a prohibition between its two groups, and the refusal names it.
3. A prohibition is refused if its documents are already joined, and only then.
4. Every document is in exactly one group, with just the documents that accepted merges lead to.
5. A listing never shows half a merge: it shows the groups as they were at one moment.
6. The chain between two documents leads from one to the other, by merges that really were accepted.
7. Threads never deadlock, and a merge asks for no locks outside its own two groups.
8. Trees stay shallow in any order of merges: each level takes twice the members and prohibitions.
9. `groups()` holds up merges only while it copies the pointers.

## Other rules
- A document is together with itself. Merging it with itself returns `:already_together`, keeping it apart from itself is refused, and its chain to itself is empty.
- Repeating a prohibition, in either order, succeeds and changes nothing.
- A refusal names its prohibition with the lower number first. If several are responsible, it names any one of them.
- Only a merge that joined two groups is a link. So there's one chain between two documents, and a later, more direct match doesn't shorten it.
- Of a merge and a prohibition that contradict each other, the one that locks the roots first wins.
- A collection is only in memory, and lasts until its `with` block ends. If it doesn't fit, the program runs out of memory at the `with`, though `new` succeeded.
