# A map of the proofs
Nothing in this folder runs. The package's [README.md](../../README.md) says which rules are proved, and this page says where, and where the proofs stop. Check them with `stet prove --thorough`, and commit what that saves in proofs/found/ at the package's top.

The proofs work a step at a time, where a step is an `atomic` block or one operation on a document's node. They have two halves.

## The steps
proved.stet and its parts run each step's real code on real nodes, in a plain list with no locks. From any state that steps can leave, they prove what the step answers and that the rules still hold. A correction is proved stage by stage. Begin with the claims on `State`.

| File | What it has |
|-|-|
| proved.stet | The rules, and the steps of reading, merging, prohibiting and lifting |
| proved_withdrawal.stet, proved_rejection.stet | The stages of a withdrawal and of a rejection |
| plain.stet, plain_rebuild.stet | The nodes in a plain list, and what a merge and each stage of a rebuild do to them |
| node_fit.stet | What a node should hold |
| node_merge.stet, node_rebuild.stet, node_depth.stet | Why it still does after a merge or a rebuild, and why trees stay shallow |

## The code between the steps
The claims in families.stet and forest/ say that if the steps give such answers, a call gives each step what it needs, and returns the right result. A file there ends with the terms that its claims use, apart from those below. `stet doc FILE --code` prints one without its claims.

| File | What it has |
|-|-|
| history.stet | What a group, a root and a link are, for both halves |
| rings.stet | The order in which a group's members are linked, for `group_of` |
| meetings.stet | When two documents first shared a group, for `chain` |
| dissolving.stet | Why taking some groups apart leaves the others alone |
| remains_fit.stet | What has to be read before a rebuild |
| routes_lemmas.stet | Why a rejection need only search its own groups' matches |

## Where the proofs stop
The prover checks each half, and that a later merge can't spoil a pointer or a record that was read. It also checks that a withdrawal or a rejection gives a new version to every document that it moves, and that a step changes nothing on an old version. It doesn't check the following, which [the tests](../../tests/README.md) cover.

- **That the locks keep each step whole.**
- **That the halves fit together.** Compare what `State` claims of an answer with what the other half supposes of it, as in `pointers_fit` or `reads_are_current`.
- **That the helpers which look up roots and links, or read a group for a rebuild, change nothing.**
- **That the nodes reach their locks.** The claims on `start_collection` cover the list of nodes that a `with` makes, but the prover can't follow that list behind its locks.
- **That the copied loops are like the real ones.** The prover can't follow what these loops do to the nodes, so it reads a copy, and the real loop's claims say which calls it makes or what it answers. Keep the two separate, and compare them when you change either.

| The real loop | Its copy |
|-|-|
| `rebuild` in corrections_rebuild.stet | `Plain.rejoin_all` in plain_rebuild.stet |
| `find_root` in search.stet | `Plain.find_root` in plain_rebuild.stet |
| `prohibit_all` in corrections.stet | `State.prohibit_all` in proved_rejection.stet |

Once `chain` has found its documents together, in a group of n, it's proved to need at most n searches of 2n + 1 reads each. That shows that it ends, and not that it's fast.
