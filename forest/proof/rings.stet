// What each group's ring should be after a list of merges. This is only for proofs.

import ./history { Join, are_joined, earlier, group_size, is_history, root_of }

// How many members of its ring come before a document, starting just after the root. A merge puts
// all of the child's ring before the parent's.
pub spec fn position(joins: [Join], document: Int) -> Int {
  last = joins.last() else return 0
  before = earlier(joins)
  if not are_joined(before, document, last.parent_end) { return position(before, document) }
  group_size(before, last.child_end) + position(before, document)
}

pub spec fn is_next(joins: [Join], next: Int, document: Int) -> Bool {
  is_last = position(joins, document) + 1 == group_size(joins, document)
  are_joined(joins, next, document)
    and position(joins, next) == if is_last { 0 } else { position(joins, document) + 1 }
}

pub proof fn a_ring_ends_at_its_root(joins: [Join], document: Int) {
  require is_history(joins)

  about position(joins, document)
  claim 0 <= position(joins, document) < group_size(joins, document)
  claim (position(joins, document) + 1 == group_size(joins, document))
    == (root_of(joins, document) == document)
}

pub proof fn members_have_different_positions(joins: [Join], first: Int, second: Int) {
  require is_history(joins) and are_joined(joins, first, second) and first != second

  about position(joins, first), position(joins, second)
  claim position(joins, first) != position(joins, second)
}

// How many steps round their ring it is from one member to another.
pub spec fn distance(joins: [Join], from: Int, to: Int) -> Int {
  ahead = position(joins, to) - position(joins, from)
  if ahead >= 0 { ahead } else { ahead + group_size(joins, from) }
}
