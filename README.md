# families
A Stet package that groups related documents from many threads at once, while honoring pairs that must stay apart. It's a union-find forest with a lock on each group's root, so unrelated merges run in parallel.

## Using it
Add it to a program with `stet add PATH/TO/THIS/FOLDER firm/families`, and then write `trusted` at the end of its line in your package.stet. Stet asks that of any package that holds two locks at once. This one reaches no files, network or clock.

```stet
import cores
import firm/families { Families }

fn main() {
  // The documents are numbered 0 to 5. Provide them around the call that starts the threads.
  with Families = families.new(6) {
    families.keep_apart(0, 5)
    cores.each(3, thread => { _ = families.merge(thread, thread + 1) })

    _ = families.merge(3, 5) catch families.Prohibition(rule) {
      Console.print("{rule}")  // documents 0 and 5 must stay apart
    }

    Console.print("{families.groups()}")  // [[0, 1, 2, 3], [4], [5]]
  }
}
```

**All reviewers and scanners of one collection have to work inside one `with`.** Each `with` starts a new, empty collection, even from the same value. So a thread that writes its own doesn't see the others' prohibitions, and can merge documents that must stay apart, with no error.

| Call | What it does |
|-|-|
| `new(count)` | Describes a collection of fewer than 2^32 documents, or fails with `InvalidCount`. Each `with` that's given it starts afresh, with no merges or prohibitions. |
| `merge(a, b)` | Returns `:joined` or `:already_together`, or fails with the `Prohibition` responsible. |
| `keep_apart(a, b)` | Declares two documents separate, or fails with `AlreadyTogether`. |
| `are_together(a, b)` | Says whether two documents share a group. |
| `group_of(a)` | Lists one group, in ascending order. |
| `groups()` | Lists every group, in the order of their lowest members. |
| `chain(a, b)` | Returns the `Link`s, each a `from` and a `to`, that lead from a to b, or none if they're in different groups. |

Each call takes effect at one moment, and one that fails changes no group or prohibition. A number outside the collection fails with `UnknownDocument`.

If a function that makes these calls lists its ports, as a package's public functions must, write `uses Families, families.Nodes`.

demo/main.stet is a fuller example. Run it with `stet build demo/main.stet -o tmp/demo && tmp/demo`.

## How it works
A merge finds both roots, locks them in a fixed order, rechecks them, and puts the lighter group under the heavier. Each prohibition is filed with both of its groups, so the merge is refused just when the two roots share one. A merge records its members and its link in the two roots alone, which lets `group_of` and `chain` work without keeping a group locked.

Two things can make unrelated calls wait, though neither ever changes an answer. Stet's runtime spreads the documents over a fixed number of real locks (256, as measured), so two roots share one if their numbers differ by a multiple of that. And `groups()` holds every lock while it copies one number for each document.

## Speed
These are the seconds that 20 million calls took on 10 million documents, on four cores. One call in 100 was a prohibition. To measure your own, run `stet build bench/main.stet -o tmp/bench && tmp/bench 10000000`.

| The documents that are merged | 1 thread | 2 | 4 | 16 |
|-|-:|-:|-:|-:|
| Small groups, with a range for each thread | 1.3 | 2.8 | 1.7 | 2.2 |
| Small groups, from a shared queue | 1.8 | 3.2 | 1.7 | 1.6 |
| Small groups, at random | 4.5 | 6.1 | 3.3 | 3.9 |
| Any two, which makes a few huge groups | 7.0 | 10.3 | 7.9 | 8.4 |

Locks cost almost nothing on one thread, and are most of the work on several. So add threads to scan faster, and not to merge faster.

Listing a million documents takes about 25 ms. Memory peaks at about 100 bytes a document, and a prohibition between two groups that had none adds about 360. The first try at merging two groups takes time in proportion to the lighter one's prohibitions, and a refusal is then remembered.

**Thousands of groups that are all kept apart from each other are slow.** On one thread, trying to merge every pair of 1,000 such groups took 4 s, and of 2,000 took about 30 s. The time grows as the cube of their number.

## What's proved and what's tested
**Proved,** for any number of documents and calls, given that the locks keep each step whole, and that the proofs' two halves fit together (see below):
- At every count that `new` accepts, up to 4,294,967,295, a `with` makes a fresh node for each document.
- Two documents declared separate never share a group.
- A merge is refused just when a prohibition lies between its two groups, and the refusal names such a prohibition. An accepted merge carries over every member and prohibition.
- A prohibition is refused just when its documents are already joined.
- A refused call changes no group or prohibition, and nor does one that only reads.
- `groups()` lists each document exactly once and in order, with just the documents that accepted merges lead to. `group_of` does the same for one group, if nothing is merged during the call.
- A chain leads from one document to the other by accepted merges. Once `chain` knows that the two are together, in a group of n, it looks for fewer than n links, and reads at most 2n + 1 records for each. It's these counts that are proved. They mean that it ends, since each pass of its loops reads a record, finds a link or crosses one.
- A tree's depth is at most log2 of the number of its members and prohibitions.
- No step panics while it holds a lock, unless memory runs out or it fails the run-time check of its locks, below.

**Where the proofs stop.** A step is an `atomic` block, or one operation on a node. The proofs have two halves:
- forest/proved.stet runs each step's real code on real nodes, in a plain list with no locks. From any state that steps can leave, it proves what the step answers and that the rules still hold.
- The claims in families.stet, and in forest/'s forest.stet, search.stet, listing.stet and chains.stet, cover the code between the steps. If the steps give such answers, a call gives each step what it needs, and returns the right result.

The prover checks each half, and that a later merge can't spoil a pointer or a record that was read. It doesn't check that the halves fit together, so compare them when you change either. forest/history.stet defines what a group is.

The claims on `start_collection`, in forest/proved.stet, cover the list of nodes that a `with` makes. The prover can't follow that list behind its locks, so the last step is only tested, below.

**Only tested:**
- The locking: that each step is whole, so that a listing never shows half a merge, that threads never deadlock, and that a call takes effect at one moment. tests/ compares every answer with a plain model, for generated calls on one thread and for simulated races. In a race, some order of the calls, one at a time, has to explain all of the answers. test/stress.stet checks the answers that eight real threads get, on up to a million documents. In test/whole_merges.stet, three real threads read while a fourth merges, and each answer has to have been true at one moment.
- By the same tests: that searches, retries and listings end, that a chain visits no document twice, and that `group_of`, a false from `are_together` and a none from `chain` are right during other threads' merges.
- That the whole list of nodes is put behind the locks, and that each document's number then reaches its own node. The largest count that's checked is 20,000,000, where test/large.stet tries every document.
- That other groups can be merged and read while one is locked (test/unrelated.stet).
- That `groups()` holds up merges only while it copies (test/listing.stet).
- That a program can add the package and list its ports, but can't change the nodes itself (test/importer.sh).
- That searches leave shortcuts (forest/depth.tests), and that long lists of prohibitions aren't searched again and again (families.tests).

**Checked at run time:** each document's number, and that an `atomic` block uses only the nodes that it has locked.
