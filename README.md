# families
A Stet package that groups related documents from many threads at once, while honoring pairs that must stay apart. A false match or a mistaken prohibition can be taken back while the threads run. It's a union-find forest with a lock on each group's root, so unrelated merges run in parallel.

## Using it
Add it to a program with `stet add PATH/TO/THIS/FOLDER firm/families`, and then write `trusted` at the end of its line in your package.stet. Stet asks that of any package that holds two locks at once. This one reaches no files, network or clock.

```stet
import cores
import firm/families { Families }

fn main() {
  // The documents are numbered 0 to 5. Provide them around the call that starts the threads.
  with Families = families.new(6) {
    families.keep_apart(0, 5)
    cores.each(3, thread => { _ = families.merge(thread, thread + 1) })

    _ = families.merge(3, 5) catch families.Prohibition(rule) {
      Console.print("{rule}")  // documents 0 and 5 must stay apart
    }

    Console.print("{families.groups()}")  // [[0, 1, 2, 3], [4], [5]]
  }
}
```

**All reviewers and scanners of one collection have to work inside one `with`.** Each `with` starts a new, empty collection, even from the same value. So a thread that writes its own doesn't see the others' prohibitions, and can merge documents that must stay apart, with no error. Only `new` can provide `Families`: a program that supplies a type of its own doesn't build.

| Call | What it does |
|-|-|
| `new(count)` | Describes a collection of fewer than 2^32 documents, or fails with `InvalidCount`. Each `with` that's given it starts afresh, with no matches or prohibitions. |
| `merge(a, b)` | Returns `:joined` or `:already_together`, and remembers two different documents as a match. Or it fails with the `Prohibition` responsible. |
| `keep_apart(a, b)` | Declares two documents separate, or fails with `AlreadyTogether`. |
| `withdraw(a, b)` | Takes back a match. Returns `:split` or `:still_together`, or fails with `NotAMatch`. |
| `reject(a, b)` | Withdraws a match and declares its documents separate, in one step. It fails with `NotAMatch`, or with `AlreadyTogether` if other matches also lead from one to the other. |
| `reject_all(pairs)` | Rejects a list of matches, such as `[(0, 1), (2, 0)]`, whole or not at all. It fails with `NotAMatch`, or with `AlreadyTogether` if matches outside the list would still connect one of its pairs. |
| `lift(a, b)` | Takes back a prohibition, or fails with `NotAProhibition`. It merges nothing. |
| `are_together(a, b)` | Says whether two documents share a group. |
| `group_of(a)` | Lists one group, in ascending order. |
| `groups()` | Lists every group, in the order of their lowest members. |
| `chain(a, b)` | Returns the `Link`s, each a `from` and a `to`, that lead from a to b, or none if they're in different groups. |
| `matches_of(a)` | Lists each standing `Match` in a's group. |
| `prohibitions_of(a)` | Lists each standing `Prohibition` that names a member of a's group. |

A match or a prohibition is a pair in either order, and counts once. Each is listed as a `first` and a `second`, lower number first, and in ascending order.

Each call takes effect at one moment, and one that fails changes no group, match or prohibition. A number outside the collection fails with `UnknownDocument`.

If a function that makes these calls lists its ports, as a package's public functions must, write `uses Families, families.Nodes`.

demo/main.stet is a fuller example. Run it with `stet build demo/main.stet -o tmp/demo && tmp/demo`.

## Correcting a mistake
Any thread can do this at any time, inside the collection's `with`.

```stet
with Families = families.new(4) {
  _ = families.merge(0, 1)
  _ = families.merge(1, 2)  // A false match.
  _ = families.merge(2, 3)
  Console.print("{families.matches_of(3).map(pair => (pair.first, pair.second))}")
  // [(0, 1), (1, 2), (2, 3)]

  // This also declares the two separate, so a scanner that reports the match again is refused.
  families.reject(2, 1)
  Console.print("{families.groups()}")  // [[0, 1], [2, 3]]

  // A prohibition can be taken back too. That doesn't bring the match back.
  families.lift(1, 2)
  Console.print("{families.prohibitions_of(3)}")  // []
}
```

**If other matches also lead from one document to the other, the two can't be kept apart.** `reject` then fails with `AlreadyTogether`, and the match still stands. Find those routes with `matches_of`, and reject a false match on each of them together, as below.

**To take back several matches, pass them all to `reject_all`.** It rebuilds each group once, and no scanner can get in between. One at a time, thousands of them take minutes, and a scanner can report one again before you've reached the next.

```stet
with Families = families.new(4) {
  for (first, second) in [(0, 1), (1, 2), (0, 2), (2, 3)] { _ = families.merge(first, second) }

  // Document 0 is a blank page, so all of its matches are false.
  blank = families.matches_of(0).filter(pair => pair.first == 0 or pair.second == 0)
  families.reject_all(blank.map(pair => (pair.first, pair.second)))
  Console.print("{families.groups()}")  // [[0], [1, 2, 3]]
}
```

| To | List | It takes |
|-|-|-:|
| Part two families of 300, where every pair was matched | The 90,000 matches between them, in any order | 41 ms |
| Clear a blank page that was matched with 39,999 others | All of its matches | 15 ms |
| Take a document out of a ring of three, even while a scanner repeats the ring | Both of its matches | under 0.02 ms |

The pairs may be in either order and from any groups. A repeated pair counts once, and an empty list succeeds. A list fails for its first unknown document, or else for its first pair that's no match, or else for its first pair that would stay connected, and names the pair as you gave it. So if a scanner has found a new route since you made the list, nothing changes, and you can add to the list and try again.

`withdraw` takes back a match without prohibiting anything, so a scanner may report it again. If it answers `:still_together`, `chain` shows which matches to look at next.

## How it works
A merge finds both roots, locks them and its two documents in a fixed order, rechecks them, and puts the smaller group under the larger. Each prohibition is filed with both of its groups, so the merge is refused just when the two roots share one. A merge records its members and its link in the two roots alone, which lets `group_of` and `chain` work without keeping a group locked. Each match is filed with its lower document.

Withdrawing a match that isn't a link only removes it. Withdrawing a link takes its group apart and joins it up again, by the other links first and then by the matches in order. That gives each member a new version. A call that finds its documents' versions changed starts again, and a reader's second try holds every lock, so that it needs no third.

A rejection first works out, on a copy of its groups' other matches, whether they connect any of its pairs. If they don't, it withdraws the matches, rebuilds those groups and files the prohibitions before it lets go of any lock. `reject` is a list of one.

Three things can make unrelated calls wait, though none ever changes an answer. Stet's runtime spreads the documents over a fixed number of real locks (256, as measured), so two roots share one if their numbers differ by a multiple of that. `groups()` holds every lock while it copies one number for each document. And so do `withdraw`, `reject`, `reject_all`, `lift`, `matches_of`, `prohibitions_of` and a reader's second try, while they work on their groups.

The locks aren't taken in turn, so the package keeps turns itself (forest/turns.stet). Every call but `merge` and `keep_apart` stands in a line while it works. The calls that hold every lock add up their work, and after about 25 ms of it, one of them gives way before it returns. It waits until the calls that are in line have finished, or for about as long as that work took. That wait keeps its core busy.

## Speed
These are the seconds that 20 million calls took on 10 million documents, on four cores. One call in 100 was a prohibition. To measure your own, run `stet build bench/main.stet -o tmp/bench && tmp/bench 10000000`.

| The documents that are merged | 1 thread | 2 | 4 | 16 |
|-|-:|-:|-:|-:|
| Small groups, with a range for each thread | 3.4 | 7.0 | 3.9 | 4.2 |
| Small groups, from a shared queue | 2.7 | 6.7 | 3.5 | 3.6 |
| Small groups, at random | 8.1 | 9.1 | 5.0 | 5.7 |
| Any two, which makes a few huge groups | 9.0 | 14.4 | 11.4 | 14.8 |

Each is the median of three runs. They're 1.2 to 2.1 times what the same calls took before matches were remembered, which is 35 to 250 ns more for a call.

Locks cost almost nothing on one thread, and are most of the work on several. So add threads to scan faster, and not to merge faster.

Corrections take time in proportion to their lists and groups, and other calls wait for them. These are the medians of seven runs, in a collection of 3 million. To measure your own, run `stet build bench/corrections.stet -o tmp/corrections && tmp/corrections 1000000`.

| The group | The call | ms |
|-|-|-:|
| A million documents, each matched with the next | `withdraw`, which splits it in half | 330 |
| | `reject`, which does too | 420 |
| | `matches_of` | 72 |
| A million documents, 2 million random matches and 10,000 prohibitions | `withdraw`, of a link | 960 |
| | `withdraw`, of any other match | 0.006 |
| | `reject`, of a link | 1,380 |
| | `reject`, of a link that has another route | 600 |
| | `matches_of` | 120 |
| | `prohibitions_of` | 0.09 |
| | `lift` | 0.008 |
| A million documents, all matched with one | `reject_all`, of every match | 760 |
| A million groups of two | `reject_all`, of every match | 910 |
| Two documents | `merge` and `withdraw`, 10,000 times each | 56 |
| | `merge`, `reject` and `lift`, 10,000 times each | 100 |

**A reader gets its turn while corrections go on.** Beside threads that rejected links nonstop in a group of 100,000, a `chain` or `group_of` of 100,000 documents took at most 64 ms with one such thread, 150 ms with three, and 400 ms with 16. Standing in line adds about 15 ns to a read on one thread. Four threads that only call `are_together` take 1.2 to 2 times as long as they would without it.

**Merges and prohibitions have no such turn,** since it would slow each of them down. They need few locks, but beside one of those threads a merge still waited up to half a second.

Listing a million documents takes about 25 ms. The first try at merging two groups takes time in proportion to the shorter list of prohibitions, and a refusal is then remembered. An accepted merge copies the smaller group's prohibitions.

Memory peaks at about 140 bytes a document, where it was 100 before matches were remembered. That has room for each document's first four matches with higher documents, and a further one adds about 40 bytes. Repeating a match adds nothing. A prohibition between two groups that had none adds about 360 bytes, and withdrawing or rejecting a link needs working space in proportion to its group.

**Thousands of groups that are all kept apart from each other are slow.** On one thread, trying to merge every pair of 1,000 such groups took 4 s, and of 2,000 took about 30 s. The time grows as the cube of their number.

## What's proved and what's tested
The proofs are for any number of documents and calls. They work a step at a time, where a step is an `atomic` block or one operation on a document's node. They take three things for granted, which are only tested:
- The locks keep each step whole.
- The proofs of the steps fit those of the code between them (see "Where the proofs stop").
- The helpers that look up roots and links, or read a group for a withdrawal or a rejection, change no group, match or prohibition. So where a rule below says that a call changes nothing else, that's proved for all of the call but those helpers.

**Proved:**
- At every count that `new` accepts, up to 4,294,967,295, a `with` makes a fresh node for each document.
- Two documents share a group just when standing matches lead from one to the other.
- Two documents under a standing prohibition never share a group.
- A merge is refused just when a standing prohibition lies between its two groups, and the refusal names such a prohibition. An accepted merge of two different documents records their match, and carries over every member and prohibition.
- A prohibition is refused just when its documents are already joined.
- `withdraw` succeeds just for a standing match, and `lift` just for a standing prohibition. Each removes that pair and no other, and a failure names the pair as it was given.
- `withdraw` answers `:split` just when it leaves its documents in different groups. It moves no other group, and each prohibition goes with the document that it names.
- `reject_all` succeeds just when each pair is a standing match, and the matches outside the list connect none of them. It then removes just those matches and adds just those prohibitions, so each pair's merges are refused until it's lifted. A failure is for the first unknown document, or else the first pair that's no match, or else the first that would stay connected, and names it as it was given. `reject` does the same for one match.
- A call that fails changes no group, match or prohibition, and nor does one that only reads.
- `groups()` lists each document exactly once and in order, with just the documents that standing matches lead to. `group_of` does the same for one group, if nothing is merged, withdrawn or rejected during the call.
- `matches_of` and `prohibitions_of` list just the group's standing pairs, in order, and no prohibition twice.
- If nothing is withdrawn or rejected during the call, a chain leads from one document to the other by standing matches. And once `chain` has found the two together, in a group of n, it needs at most n searches of 2n + 1 reads each. That shows that it ends, and not that it's fast.
- Repeating a match adds nothing to the stored matches.
- A group of n documents is a tree of depth at most log2(n).
- The steps that change the collection don't panic, unless memory runs out or the run-time check of their locks fails (see the last line). The code that searches, lists or keeps turns, even inside a withdrawal or a rejection, is only tested not to panic.

**Where the proofs stop.** The proofs have two halves:
- forest/proof/proved.stet, proved_withdrawal.stet and proved_rejection.stet run each step's real code on real nodes, in a plain list with no locks. From any state that steps can leave, they prove what the step answers and that the rules still hold. A correction is proved stage by stage. The loop that joins a group up again, with its search for roots, is proved on a copy in plain_rebuild.stet, and the loop that files a list's prohibitions on one in proved_rejection.stet. The real loops' claims say which calls they make.
- The claims in families.stet, and in forest/'s forest.stet, search.stet, listing.stet, chains.stet, stamps.stet, routes.stet, corrections.stet and corrections_rebuild.stet, cover the code between the steps and stages. If the steps give such answers, a call gives each step what it needs, and returns the right result.

The prover checks each half, and that a later merge can't spoil a pointer or a record that was read. It also checks that a withdrawal or a rejection gives a new version to every document that it moves, and that a step changes nothing on an old version. It doesn't check that the halves fit together, or that the copied loops are like the real ones, so compare them when you change either. forest/proof/history.stet defines what a group is.

The claims on `start_collection`, in forest/proof/proved.stet, cover the list of nodes that a `with` makes. The prover can't follow that list behind its locks, so the last step is only tested, below.

**Only tested:**
- The locking: that each step is whole, so that no answer shows half a merge, a withdrawal, a rejection or a list, that threads never deadlock, and that a call takes effect at one moment. tests/ compares every answer with a plain model, for generated calls on one thread and for simulated races. In a race, some order of the calls, one at a time, has to explain all of the answers. test/stress.stet checks the answers that eight real threads get, on up to a million documents. In test/whole_merges.stet, three real threads read while a fourth merges, and each answer has to have been true at one moment. test/whole_withdrawals.stet does the same while a match is withdrawn and merged again. In test/whole_rejections.stet a scanner repeats a match that a reviewer keeps rejecting, in test/lists.stet it repeats a ring, and in test/corrections.stet eight real threads make decisions and take them back.
- By the same tests: that searches, retries and listings end, that a chain visits no document twice, that `group_of`, a false from `are_together` and a none from `chain` are right during other threads' merges, and that every reader is right during their withdrawals and rejections.
- That readers and reviewers get their turn. test/turns.stet times each of them beside each call that holds every lock, and checks that neither a slow reader nor a stopped one stalls corrections. forest/turns.tests simulates the lines.
- By the model, and the cases in families.tests: that the helpers above change nothing, which matches take the places of withdrawn or rejected links, that no other link changes, and that no match is listed twice.
- That a withdrawal's or a rejection's time doesn't go with the size of the collection (test/large.stet), and that a list rebuilds just its own groups, once (forest/rebuilds.tests), and takes seconds at most (test/lists.stet).
- That the whole list of nodes is put behind the locks, and that each document's number then reaches its own node. The largest count that's checked is 20,000,000, where test/large.stet tries every document.
- That other groups can be merged and read while one is locked (test/unrelated.stet).
- That `groups()` holds up merges only while it copies (test/listing.stet).
- That a program can add the package and list its ports, but can't change the nodes itself (test/importer.sh) or supply a collection of its own (test/own_provider.sh).
- That searches leave shortcuts (forest/depth.tests), and that long lists of prohibitions aren't searched again and again (families.tests).

**Checked at run time:** each document's number, and that an `atomic` block uses only the nodes that it has locked.
