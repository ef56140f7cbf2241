# Reviews

## 2027-01-08, at b83da47
**No bug found.** Times are from built callers, on four cores.

### What was tried
- Random calls of all 11 kinds against a model written afresh from README.md and NOTES.md, with exact chains: 200,000 on one thread, and 180,000 on three or four real threads, also on documents that share a lock. One order of the calls, consistent with their times, explained every answer.
- Counts of 0, 1 and 255 to 257, counts and documents out of range, a document paired with itself, and README.md's two examples in a program that adds the package.
- Stars, paths and combs of a million documents, numbered in several orders. No call took over 1.2 s, and a rejection took at most 1.4 times a withdrawal. One document with 500,000 prohibitions was quick too.
- 500,000 rounds of merging, rejecting and lifting one pair, which added no memory. Up to 32 threads that repeat one kind of call, to see whether they starve another.

### For the owner to decide
README.md or NOTES.md names each of these, and each could hurt a user.

1. **Corrections made back to back can stall a reader for as long as they go on, even in an unrelated group.** The ticket lets a rejection hold up other calls, but README.md's "dozens of withdrawals" is far from the worst.
   - Merge each of 0 to 99,998 with the next. One thread repeats `reject(0, 1)`, `lift(0, 1)` and `merge(0, 1)`. Another calls `chain(1, 99_999)`, which takes 5 ms alone. It waited out 8,761 rejections, and returned only when they were stopped, after 150 s. With 1 ms between the rounds, it took 83 ms.
   - During the batch in item 2, `group_of` on an unrelated group of 10,000 took 28 s, against 0.1 ms alone. `groups()` took 54 ms.
   - Should a reader's wait be bounded?
2. **Clearing one document's false matches takes time as the square of their number.** Merge document 0, say a blank page, with each of 1 to 39,999, and then reject each match. That took 165 s, and 20,000 took 35 s. Is a call for many matches wanted?
3. **A false match in a ring can't be rejected** (the open question in NOTES.md). After merging 0-1, 1-2 and 0-2, `reject(2, 0)` fails with `AlreadyTogether`. If the reviewer withdraws 0-1, as README.md advises, and a scanner reports it again, the rejection fails again. So the ticket's race remains wherever scanners match three copies with each other.
4. **A second `with` on the same value ignores the first one's prohibitions.** After `keep_apart(0, 1)`, a thread with its own `with` got `:joined` from `merge(0, 1)`. The compiler warned of it, where the `with` was written inside `cores.each`, and still built the program.
5. **Groups that are all kept apart from each other are slow.** Trying to merge every pair took 1.3 s for 1,000 groups, and 14 s for 2,000.
6. **`new` accepts a count that can't fit.** With 4,294,967,295 and a limit of 1 GB, the program ran out of memory at the `with`, and ended.
