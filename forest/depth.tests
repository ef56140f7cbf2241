// A deep tree gives the right answers, but slowly. So these tests look at the nodes themselves.

import ../families { Families, Nodes }
import ../tests/requests { document_count, perform }
import ../tests/steps { Step, requests_for }

// Counts the merges that `chain` may have to climb, which no shortcut can skip.
fn depth_of(document: Int) -> Int {
  var at = document, depth = 0
  while Nodes.merge_record(at) is some(record) {
    at = record.parent
    depth += 1
  }

  depth
}

test "a document goes under a larger group, whichever is named first"
    with Families = families.new(100) {
  is_newcomer_first = each(true, false)
  for at in 1..100 {
    (first, second) = if is_newcomer_first { (at, at - 1) } else { (at - 1, at) }
    expect families.merge(first, second) == :joined
  }

  for document in 0..100 { expect depth_of(document) <= 1 }
}

test "each level of a tree takes twice the members" (steps: List<Step>) {
  with Families = families.new(document_count) {
    for request in requests_for(steps) { _ = perform(request) }
    for group in families.groups() {
      for member in group { expect 1 << depth_of(member) <= group.size }
    }
  }
}

test "a search leaves each of its documents a shortcut to the root"
    with Families = families.new(16) {
  for level in 0..3 {
    for low in 0..16 by 2 << level { expect families.merge(low, low + (1 << level)) == :joined }
  }

  expect depth_of(7) == 3 and depth_of(15) == 3
  expect not families.are_together(7, 15)
  expect Nodes.toward_root(7) == 0 and Nodes.toward_root(15) == 8
}
