# Reviews

## 2027-01-08, at b83da47
**No bug found.** Times are from built callers, on four cores.

### What was tried
- Random calls of all 11 kinds against a model written afresh from README.md and NOTES.md, with exact chains: 200,000 on one thread, and 180,000 on three or four real threads, also on documents that share a lock. One order of the calls, consistent with their times, explained every answer.
- Counts of 0, 1 and 255 to 257, counts and documents out of range, a document paired with itself, and README.md's two examples in a program that adds the package.
- Stars, paths and combs of a million documents, numbered in several orders. No call took over 1.2 s, and a rejection took at most 1.4 times a withdrawal. One document with 500,000 prohibitions was quick too.
- 500,000 rounds of merging, rejecting and lifting one pair, which added no memory. Up to 32 threads that repeat one kind of call, to see whether they starve another.

### For the owner to decide
README.md or NOTES.md names each of these, and each could hurt a user.

1. **Corrections made back to back can stall a reader for as long as they go on, even in an unrelated group.** The ticket lets a rejection hold up other calls, but README.md's "dozens of withdrawals" is far from the worst.
   - Merge each of 0 to 99,998 with the next. One thread repeats `reject(0, 1)`, `lift(0, 1)` and `merge(0, 1)`. Another calls `chain(1, 99_999)`, which takes 5 ms alone. It waited out 8,761 rejections, and returned only when they were stopped, after 150 s. With 1 ms between the rounds, it took 83 ms.
   - During the batch in item 2, `group_of` on an unrelated group of 10,000 took 28 s, against 0.1 ms alone. `groups()` took 54 ms.
   - Should a reader's wait be bounded?
2. **Clearing one document's false matches takes time as the square of their number.** Merge document 0, say a blank page, with each of 1 to 39,999, and then reject each match. That took 165 s, and 20,000 took 35 s. Is a call for many matches wanted?
3. **A false match in a ring can't be rejected** (the open question in NOTES.md). After merging 0-1, 1-2 and 0-2, `reject(2, 0)` fails with `AlreadyTogether`. If the reviewer withdraws 0-1, as README.md advises, and a scanner reports it again, the rejection fails again. So the ticket's race remains wherever scanners match three copies with each other.
4. **A second `with` on the same value ignores the first one's prohibitions.** After `keep_apart(0, 1)`, a thread with its own `with` got `:joined` from `merge(0, 1)`. The compiler warned of it, where the `with` was written inside `cores.each`, and still built the program.
5. **Groups that are all kept apart from each other are slow.** Trying to merge every pair took 1.3 s for 1,000 groups, and 14 s for 2,000.
6. **`new` accepts a count that can't fit.** With 4,294,967,295 and a limit of 1 GB, the program ran out of memory at the `with`, and ended.

## 2027-01-08, at 1d699b2
**No bug found.** This second review looked where the first didn't. Times are from built callers, on four cores.

### What was tried
- Callers that are stopped: 2,000 tasks on four threads, each cut off by a CPU limit amid random calls, and calls on a group of 2 million under CPU limits, memory limits or a deadline that had passed. No call was left half done, no lock stayed held, and the listings, chains and prohibitions still agreed.
- Shuffled paths and rings of 40, 2,000 and 100,000 documents, which one or two threads cut and mended at random while the others read. None of the 7 million reads had a shape that the path or ring rules out, and every correction got its known answer.
- One collection inside another, a closure that's passed into another collection's `with`, and calls from `cores.map` and `tasks.map`.
- 70 million documents, all merged in pairs, which took 10 GB. Matches and prohibitions on numbers that are multiples of 255, 256 or 257. Refused merges between groups with 100,000 prohibitions each, with lifts in between.
- The ticket's case 6 beside up to 16 busy threads, where its 30,000 calls took 0.1 to 1.3 s. Memory with up to 20 matches a document, and over 20 collections in turn, which didn't leak.
- `stet release` of the package and of a program that adds it, the demo, and both benchmarks.

### For the owner to decide
The six above still stand, as the code hasn't changed. These are new. None breaks a ticket's rule for a caller that uses the package as README.md shows.

7. **Parting two families takes minutes in the order that `matches_of` lists, and under a second in reverse.**
   - Merge every pair of 600 documents, as if two sets of 300 copies had all been matched. Take from `matches_of(0)` the 90,000 pairs between 0 to 299 and 300 to 599. Withdraw each but the last, and reject that one, as README.md advises.
   - In the listed order that took 127 s, and in reverse 0.27 s. Both left the same two groups. Taking one document out of 1,001 took 5.5 s, against 11 ms.
   - By the rule in NOTES.md, the next match in the list takes a withdrawn link's place, so every withdrawal is of a link. Each is still within the ticket's cost, which is why this isn't counted as a bug. Should README.md say to go through the list backward, or is a call for many matches wanted, as in item 2?
8. **A rejection whose caller is stopped can still take effect, and be reported as having had none.** Merge each of 0 to 1,999,998 with the next, and call `reject(999_999, 1_000_000)` inside `tasks.isolated` with 20 ms of CPU time. That failed with a `StopReport` whose `had_side_effect` was false, but the group was split and the prohibition stood. The rejection was whole, and the report is Stet's own. Should README.md say that a stopped caller has to look before it reports a failure?
9. **An importer that writes its own provider of `Families` can have one document taken for another.** Inside `with Families = families.new(4)`, provide a type of your own whose `document_count` is 8. There `merge(2, 4)` succeeded, and the outer collection's groups became [0, 2], [1] and [3]. `stet check` gave no warning. It's a misuse, but a caller might try it to grow a collection. Should README.md say that only `new` may provide the port?
