# Notes

## Open questions
None.

## Rules that must always hold
1. Two documents under a standing prohibition never share a group.
2. A merge is refused only for a standing prohibition between its two groups, and the refusal names it.
3. A prohibition is refused if its documents are already joined, and only then.
4. Every document is in exactly one group, with just the documents that standing matches lead to.
5. No answer shows half a merge, half a withdrawal or half a rejection: each call takes effect at one moment.
6. The chain between two documents leads from one to the other, by standing matches alone.
7. Threads never deadlock, and a merge asks for no locks outside its own two groups.
8. Trees stay shallow in any order of merges and corrections: each level takes twice the members.
9. `groups()` holds up merges only while it copies the pointers.
10. No document is ever taken for another, however large the collection and whatever the importing program supplies.
11. The time to withdraw, reject, lift, or list matches or prohibitions goes with the groups concerned and any list that's given, and not with the collection.
12. Repeating a match adds no memory.
13. Once a match has been rejected, every merge of its two documents is refused until that prohibition is lifted.
14. A rejection that fails changes nothing, not even a chain.
15. A list is rejected whole or not at all, and no other call sees part of it.
16. A reader may wait for corrections or listings, but gets its turn while they go on. So does another reviewer's correction.

## Other rules
- Every accepted merge of two different documents is a match, even if they were already together. It counts once, in either order, and stands until it's withdrawn or rejected.
- A withdrawal splits a group unless other standing matches lead from one of its documents to the other. Each prohibition goes with the document that it names.
- A rejection withdraws a match and declares its two documents separate. The prohibition is an ordinary one. Lifting it doesn't bring the match back, but the match may then be reported again.
- Rejecting a match whose pair has another route fails as already together, names the pair as it was given, and changes nothing.
- A list of matches can be rejected at once. Its pairs may be in either order and from any groups. A repeated pair counts once, and an empty list succeeds.
- A list fails for its first unknown document, or else for its first pair that's no standing match, or else as already together for its first pair that the matches outside it would still connect. A pair is named as it was given.
- When a list is rejected, the links outside it stay links. Then each remaining match that still bridges a gap becomes a link, going by lower number and then by higher.
- One call lifts a prohibition, however often it was declared. Lifting merges nothing.
- Only a standing match can be withdrawn or rejected, and only a standing prohibition lifted. Each failure names the pair as it was given.
- A merge is judged by the groups and prohibitions as they now are. Nothing that was withdrawn, lifted or refused counts against it.
- A collection's size is fixed when it's made. A caller that expects more documents can leave spare numbers, which are listed as groups of one.
- A document is together with itself. Merging it with itself returns `:already_together` and leaves no match, keeping it apart from itself is refused, and its chain to itself is empty.
- Repeating a prohibition, in either order, succeeds and changes nothing.
- A refusal names its prohibition with the lower number first. If several are responsible, it names any one of them.
- A match that joins two groups becomes a link. So there's one chain between two documents, and a later, more direct match doesn't shorten it.
- If a link is withdrawn and its group stays whole, the first match that bridges the gap becomes a link, going by lower number and then by higher. No other link changes.
- A merge or a prohibition has no turn kept for it, so nonstop corrections can delay it.
- Of a merge and a prohibition that contradict each other, the one that locks the roots first wins.
- A collection is only in memory, and lasts until its `with` block ends. If it doesn't fit, the program runs out of memory at the `with`, though `new` succeeded.
