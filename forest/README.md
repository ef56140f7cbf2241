# How the package works
families.stet checks a caller's numbers and words the answers. This folder has the rest of the running code, which is a union-find forest with a lock on each group's root. [proof/](proof/README.md) has what only the proofs need.

| File | Its job |
|-|-|
| node.stet, partners.stet, prohibitions.stet | One document's place in the forest, its matches, and its group's prohibitions |
| search.stet | Finding roots |
| forest.stet | `merge`, `keep_apart` and `are_together` |
| listing.stet | `group_of` and `groups` |
| chains.stet | `chain` |
| decisions.stet | `matches_of` and `prohibitions_of` |
| corrections.stet | `withdraw`, `reject_all` and `lift` |
| remains.stet, routes.stet, corrections_rebuild.stet | Reading a correction's groups, looking for other routes in them, and rebuilding them |
| stamps.stet | Noticing that a group was rebuilt during a call |
| turns.stet | Giving readers and reviewers their turn |

## Merges
A merge finds both roots, locks them and its two documents in a fixed order, rechecks them, and puts the smaller group under the larger. Each prohibition is filed with both of its groups, so the merge is refused just when the two roots share one. A merge records its members and its link in the two roots alone, which lets `group_of` and `chain` work without keeping a group locked. Each match is filed with its lower document.

## Corrections
Withdrawing a match that isn't a link only removes it. Withdrawing a link takes its group apart and joins it up again, by the other links first and then by the matches in order. That gives each member a new version. A call that finds its documents' versions changed starts again, and a reader's second try holds every lock, so that it needs no third.

A rejection first works out, on a copy of its groups' other matches, whether they connect any of its pairs. If they don't, it withdraws the matches, rebuilds those groups and files the prohibitions before it lets go of any lock. `reject` is a list of one.

## Turns
The locks aren't taken in turn, so the package keeps turns itself. Every call but `merge` and `keep_apart` stands in a line while it works. The calls that hold every lock add up their work, and after about 25 ms of it, one of them gives way before it returns. It waits until the calls that are in line have finished, or for about as long as that work took. Standing in line costs a read about 15 ns on one thread.
