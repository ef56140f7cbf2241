// Rebuilding a group is most of a correction's time, and gives each member a new version. So the
// versions show how much work a correction took.

import ../families { Families, Nodes }
import ../tests/requests { Document, Pairs, document_count, perform }
import ../tests/steps { crossing }

test "rejecting any list rebuilds its groups once, and no others" (
  merged: Pairs,
  inside: List<Document>,
) {
  pairs = crossing(merged, inside)
  with Families = families.new(document_count) {
    for (first, second) in merged { _ = families.merge(first, second) }
    concerned = pairs.flat_map(((first, _)) => families.group_of(first))
    _ = perform(:reject_all(pairs))
    for document in 0..document_count {
      expect Nodes.version(document) == if concerned.has(document) { 1 } else { 0 }
    }
  }
}
