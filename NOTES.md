# Notes

## Open questions
- **Can a merge or a prohibition be taken back?** SPEC.md doesn't say, so both are permanent. To undo a mistake, replay the other decisions into a new collection.
- **Do documents arrive after work has begun?** SPEC.md doesn't say, so a collection's size is fixed when it's made. A caller that expects more can leave spare numbers, which are listed as groups of one.

## Rules that must always hold
1. Two documents declared separate never share a group.
2. A merge is refused only for a prohibition between its two groups, and the refusal names it.
3. A prohibition is refused if its documents are already joined, and only then.
4. Every document is in exactly one group, with just the documents that accepted merges lead to.
5. A listing never shows half a merge: it shows the groups as they were at one moment.
6. The chain between two documents leads from one to the other, by merges that really were accepted.
7. Threads never deadlock, and a merge locks no other groups than its own two.
