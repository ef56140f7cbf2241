# families
This Stet package sorts documents into families while many threads work on them at once. Scanners report that two documents belong together, and reviewers declare that certain pairs must stay apart. The package merges the groups that may be merged, refuses those that may not, and can show why any two documents share a group. A reviewer can take back a mistake while the scanners run.

## Grouping documents
Make a program and add the package to it.

```sh
stet new review tool empty
cd review
stet add PATH/TO/THIS/FOLDER firm/families
```

Then write `trusted` at the end of the package's line in package.stet. Stet asks that of any package that holds two locks at once. This one reaches no files, network or clock.

Each example on this page is a whole program. Save it as src/main.stet, and run it with `stet run src/main.stet`.

```stet
import cores
import firm/families { Families }

fn main() {
  // The documents are numbered 0 to 5. Provide them around the call that starts the threads.
  with Families = families.new(6) {
    families.keep_apart(0, 5)
    cores.each(3, thread => { _ = families.merge(thread, thread + 1) })

    _ = families.merge(3, 5) catch families.Prohibition(rule) { Console.print("{rule}") }
    Console.print("{families.groups()}")
  }
}
```

It prints:

```text
documents 0 and 5 must stay apart
[[0, 1, 2, 3], [4], [5]]
```

**All reviewers and scanners of one collection have to work inside one `with`.** Each `with` starts a new, empty collection, even from the same value. So a thread that writes its own doesn't see the others' prohibitions, and can merge documents that must stay apart, with no error.

demo/main.stet is a fuller example. Run it from this folder with `stet run demo/main.stet`.

## The calls
A *match* is a pair of documents that has been merged, and a *prohibition* is a pair that has been declared separate. Either *stands* until it's taken back. A pair may be given in either order, and counts once.

| Call | What it does |
|-|-|
| `new(count)` | Describes a collection of fewer than 2^32 documents, or fails with `InvalidCount`. |
| `merge(a, b)` | Returns `:joined` or `:already_together`, and either way remembers two different documents as a match. Or it fails with the `Prohibition` responsible. |
| `keep_apart(a, b)` | Declares two documents separate, or fails with `AlreadyTogether`. |
| `withdraw(a, b)` | Takes back a match. Returns `:split` or `:still_together`, or fails with `NotAMatch`. |
| `reject(a, b)` | Withdraws a match and declares its documents separate, in one step. It fails with `NotAMatch`, or with `AlreadyTogether` if other matches also lead from one to the other. |
| `reject_all(pairs)` | Rejects a list of matches, such as `[(0, 1), (2, 0)]`, whole or not at all. It fails with `NotAMatch`, or with `AlreadyTogether` if matches outside the list would still connect one of its pairs. |
| `lift(a, b)` | Takes back a prohibition, or fails with `NotAProhibition`. It merges nothing. |
| `are_together(a, b)` | Says whether two documents share a group. |
| `group_of(a)` | Lists one group, in ascending order. |
| `groups()` | Lists every group, in the order of their lowest members. |
| `chain(a, b)` | Returns the `Link`s, each a `from` and a `to`, that lead from a to b, or none if they're in different groups. |
| `matches_of(a)` | Lists each standing `Match` in a's group. |
| `prohibitions_of(a)` | Lists each standing `Prohibition` that names a member of a's group. |

Matches and prohibitions are listed in ascending order, each as a `first` and a `second` with the lower number first.

Each call takes effect at one moment, and one that fails changes no group, match or prohibition. A number outside the collection fails with `UnknownDocument`.

If a function that makes these calls lists its ports, as a package's public functions must, write `uses Families, families.Nodes`. Only `new` can provide `Families`, so a program that supplies a type of its own doesn't build.

## Correcting a mistake
Any thread can do this at any time, inside the collection's `with`.

```stet
import firm/families { Families }

fn main() {
  with Families = families.new(4) {
    _ = families.merge(0, 1)
    _ = families.merge(1, 2)  // This match is false.
    _ = families.merge(2, 3)
    Console.print("{families.matches_of(3).map(pair => (pair.first, pair.second))}")

    // This also declares the two separate, so a scanner that reports the match again is refused.
    families.reject(2, 1)
    Console.print("{families.groups()}")

    // That prohibition is lifted like any other. The match doesn't come back, but it can now be
    // reported again.
    families.lift(1, 2)
    Console.print("{families.prohibitions_of(3)}")
  }
}
```

It prints:

```text
[(0, 1), (1, 2), (2, 3)]
[[0, 1], [2, 3]]
[]
```

**If other matches also lead from one document to the other, the two can't be kept apart.** `reject` then fails with `AlreadyTogether`, and the match still stands. Find those routes with `matches_of`, and reject a false match on each of them together, as below.

**To take back several matches, pass them all to `reject_all`.** It rebuilds each group once, and no scanner can get in between. One at a time, thousands of them take minutes, and a scanner can report one again before you've reached the next.

```stet
import firm/families { Families }

fn main() {
  with Families = families.new(4) {
    for (first, second) in [(0, 1), (1, 2), (0, 2), (2, 3)] { _ = families.merge(first, second) }

    // Document 0 is a blank page, so all of its matches are false.
    blank = families.matches_of(0).filter(pair => pair.first == 0 or pair.second == 0)
    families.reject_all(blank.map(pair => (pair.first, pair.second)))
    Console.print("{families.groups()}")
  }
}
```

It prints:

```text
[[0], [1, 2, 3]]
```

The pairs may be from any groups. A repeated pair counts once, and an empty list succeeds. A list fails for its first unknown document, or else for its first pair that's no match, or else for its first pair that would stay connected, and names the pair as you gave it. So if a scanner has found a new route since you made the list, nothing changes, and you can add to the list and try again.

`withdraw` takes back a match without prohibiting anything, so a scanner may report it again. If it answers `:still_together`, `chain` shows which matches to look at next.

## What to watch for
**A call whose task is stopped may still have taken effect, whole, whatever the stop's report says.** For example, a rejection that runs past a limit of `tasks.isolated` can split its group and leave its prohibition, though the report's `had_side_effect` is false. Look at `matches_of` or `prohibitions_of` before you tell anyone that it failed.

**Single corrections made nonstop in a large group all but stop the scanners, even on unrelated documents.** A correction holds every lock, and no turn is kept for `merge` or `keep_apart`. Beside nonstop corrections in a group of 10,000, a scanner made about 700 merges in 3 s. With 10 ms between the rounds, it made 6 million. So pause between corrections, or pass them to `reject_all` as one list.

**`new` accepts a count that won't fit in memory.** The program then runs out of memory at the `with`, and ends. Allow about 140 bytes for each document. A collection is only in memory, and lasts until its `with` block ends.

**Thousands of groups that are all kept apart from each other are slow.** On one thread, trying to merge every pair of 1,000 such groups took 1 to 4 s, and of 2,000 took 14 to 30 s. The time grows as the cube of their number.

## What's proved and what's only tested
A proved rule holds for any number of documents and calls. A tested rule has held in worked examples, in generated calls that were compared with a simple model, or on simulated or real threads.

**The proofs take these things for granted,** and they're only tested:
- The locks keep other threads out while one thread makes a change.
- The pieces of a call, which are proved separately, fit together. Three loops are proved on copies, which have to match the real ones.
- Looking something up in the middle of a call changes no group, match or prohibition.

**These rules are proved:**
- Two documents share a group just when standing matches lead from one to the other.
- Two documents under a standing prohibition never share a group.
- A merge is refused just when a standing prohibition lies between its two groups, and it names such a prohibition. An accepted merge of two different documents records their match, and loses no member or prohibition.
- A prohibition is refused just when its documents are already together.
- `withdraw` succeeds just for a standing match, and `lift` just for a standing prohibition. Each removes that pair and no other, and a failure names the pair as you gave it.
- `withdraw` answers `:split` just when it parts its documents. It moves no other group, and each prohibition goes with the document that it names.
- `reject` and `reject_all` succeed and fail as this page says. They remove just the matches that you name, and add just those prohibitions.
- A call that fails changes no group, match or prohibition, and nor does one that only reads.
- `groups()` lists each document once, in order and in its own group. `group_of` does the same for one group, if nothing is merged, withdrawn or rejected during the call.
- `matches_of` and `prohibitions_of` list just the group's standing pairs, in order, and no prohibition twice.
- A chain leads from one document to the other by standing matches, if nothing is withdrawn or rejected during the call.
- Every document begins in a group of its own, at any count that `new` accepts.
- Repeating a match stores nothing more.
- A group of n documents is kept as a tree no deeper than log2(n).
- The code that changes the collection doesn't panic, unless memory runs out or it uses a document that it hasn't locked. Stet checks that as it runs.

**These rules are only tested:**
- Each call takes effect at one moment, so no answer shows part of a merge, a withdrawal, a rejection or a list. A list whose task is stopped is rejected whole or not at all.
- Every reader's answer is right while other threads merge, withdraw and reject.
- Threads never deadlock, every call ends, and the code that searches, lists or keeps turns doesn't panic.
- A chain visits no document twice, and no match is listed twice. After a correction, chains go by the matches that [NOTES.md](NOTES.md) says.
- Readers and reviewers get their turn while corrections go on.
- Other groups can be merged and read while one is locked, and `groups()` holds up merges only while it copies.
- A correction's time doesn't grow with the collection, and a list rebuilds just its own groups, once.
- No document is taken for another. The largest collection that's checked has 20 million.
- Your program can't get round a prohibition by changing the package's data, or by supplying a collection of its own.

## Speed and memory
These are the seconds that 20 million calls took on 10 million documents, on four cores, as the median of three runs. One call in 100 was a prohibition. To measure your own, run `stet build bench/main.stet -o tmp/bench && tmp/bench 10000000`.

| The documents that are merged | 1 thread | 2 | 4 | 16 |
|-|-:|-:|-:|-:|
| Small groups, with a range for each thread | 3.4 | 7.0 | 3.9 | 4.2 |
| Small groups, from a shared queue | 2.7 | 6.7 | 3.5 | 3.6 |
| Small groups, at random | 8.1 | 9.1 | 5.0 | 5.7 |
| Any two, which makes a few huge groups | 9.0 | 14.4 | 11.4 | 14.8 |

Locks cost almost nothing on one thread, and are most of the work on several. So add threads to scan faster, and not to merge faster.

Corrections take time in proportion to their lists and groups, and other calls wait for them. They cost most for a link, which is a match that chains go by. These are the medians of seven runs, in a collection of 3 million. To measure your own, run `stet build bench/corrections.stet -o tmp/corrections && tmp/corrections 1000000`.

| The group | The call | ms |
|-|-|-:|
| A million documents, each matched with the next | `withdraw`, which splits it in half | 330 |
| | `reject`, which does too | 420 |
| | `matches_of` | 72 |
| A million documents, 2 million random matches and 10,000 prohibitions | `withdraw`, of a link | 960 |
| | `withdraw`, of any other match | 0.006 |
| | `reject`, of a link | 1,380 |
| | `reject`, of a link that has another route | 600 |
| | `matches_of` | 120 |
| | `prohibitions_of` | 0.09 |
| | `lift` | 0.008 |
| A million documents, all matched with one | `reject_all`, of every match | 760 |
| A million groups of two | `reject_all`, of every match | 910 |
| Two families of 300, where every pair was matched | `reject_all`, of the 90,000 matches between them | 41 |
| Two documents | `merge` and `withdraw`, 10,000 times each | 56 |
| | `merge`, `reject` and `lift`, 10,000 times each | 100 |

**Unrelated merges run in parallel, but three things can make an unrelated call wait.** None of them changes an answer.
- Stet spreads the documents over a fixed number of locks (256, as measured), so two groups may share one.
- `groups()` holds every lock while it copies one number for each document. Listing a million documents takes about 25 ms.
- `withdraw`, `reject`, `reject_all`, `lift`, `matches_of` and `prohibitions_of` hold every lock while they work on their groups. So does a reader that has to start again because its group was corrected.

**A reader gets its turn while corrections go on.** Beside threads that rejected links nonstop in a group of 100,000, a `chain` or `group_of` of 100,000 documents took at most 64 ms with one such thread, 150 ms with three, and 400 ms with 16. A correction that waits for readers keeps its core busy, for at most about as long as the work before it took.

The first try at merging two groups takes time in proportion to the shorter list of prohibitions, and a refusal is then remembered. An accepted merge copies the smaller group's prohibitions.

A document's 140 bytes have room for its first four matches with higher documents, and a further one adds about 40 bytes. A prohibition between two groups that had none adds about 360 bytes, and withdrawing or rejecting a link needs working space in proportion to its group.

## Changing the package
[forest/README.md](forest/README.md) says how the code works, [forest/proof/README.md](forest/proof/README.md) maps the proofs, and [tests/README.md](tests/README.md) maps the tests. [NOTES.md](NOTES.md) has the rules that a change must keep. Check a change with `stet prove --thorough`, and then `stet test --thorough --scripts`.
