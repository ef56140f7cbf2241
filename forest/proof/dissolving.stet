// What taking some groups apart does to a list of merges. This is only for proofs.

import ./history {
  Join, adoption_of, are_joined, depth, earlier, group_size, is_above, is_history, root_of,
  size_under,
}
import ./rings { is_next, position }

// The merges of all the other groups.
pub spec fn without(joins: [Join], members: [Int]) -> [Join] {
  claim every join in result { joins.has(join) and not members.has(join.child_end) }

  last = joins.last() else return []
  before = without(earlier(joins), members)
  if members.has(last.child_end) { before } else { before + [last] }
}

// Whether no merge leads out of these members.
pub spec fn is_closed(joins: [Join], members: [Int]) -> Bool {
  every join in joins { members.has(join.child_end) == members.has(join.parent_end) }
}

// Whether two lists of merges agree about a document's place in the forest.
pub spec fn is_unmoved(was: [Join], now: [Join], document: Int) -> Bool {
  root_of(now, document) == root_of(was, document)
    and size_under(now, document) == size_under(was, document)
    and adoption_of(now, document) == adoption_of(was, document)
    and position(now, document) == position(was, document)
    and depth(now, document) == depth(was, document)
}

// Whether the merges have changed for these members alone, and none leads out of them.
pub spec fn is_rebuild(was: [Join], now: [Join], members: [Int]) -> Bool {
  is_closed(was, members)
    and is_closed(now, members)
    and without(now, members) == without(was, members)
}

pub proof fn roots_without(joins: [Join], members: [Int], document: Int) {
  require is_closed(joins, members)
  claim members.has(root_of(joins, document)) == members.has(document)
  claim root_of(without(joins, members), document)
    == if members.has(document) { document } else { root_of(joins, document) }

  if joins.last() is some(last) {
    roots_without(earlier(joins), members, document)
    roots_without(earlier(joins), members, last.child_end)
    roots_without(earlier(joins), members, last.parent_end)
  }
}

pub proof fn places_without(joins: [Join], members: [Int], document: Int) {
  require is_closed(joins, members)
  claim is_unmoved(
    if members.has(document) { [] } else { joins },
    without(joins, members),
    document,
  )

  roots_without(joins, members, document)
  if joins.last() is some(last) {
    before = earlier(joins)
    roots_without(before, members, document)
    roots_without(before, members, last.child_end)
    roots_without(before, members, last.parent_end)
    places_without(before, members, document)
    places_without(before, members, root_of(before, last.child_end))
    places_without(before, members, root_of(before, last.parent_end))
  }
}

pub proof fn history_without(joins: [Join], members: [Int]) {
  require is_closed(joins, members) and is_history(joins)
  claim is_history(without(joins, members))

  if joins.last() is some(last) {
    history_without(earlier(joins), members)
    roots_without(earlier(joins), members, last.child_end)
    roots_without(earlier(joins), members, last.parent_end)
  }
}

pub proof fn taking_apart_is_a_rebuild(joins: [Join], members: [Int]) {
  require is_closed(joins, members)
  claim is_rebuild(joins, without(joins, members), members)

  if not joins.is_empty() { taking_apart_is_a_rebuild(earlier(joins), members) }
}

// What a thread has read of any other group stays true.
pub proof fn a_rebuild_leaves_other_groups(
  was: [Join],
  now: [Join],
  members: [Int],
  document: Int,
  other: Int,
) {
  require is_rebuild(was, now, members) and not members.has(document)
  claim is_unmoved(was, now, document) and group_size(now, document) == group_size(was, document)
  claim not members.has(root_of(was, document))
  claim are_joined(now, other, document) == are_joined(was, other, document)
  claim is_above(now, other, document) == is_above(was, other, document)
  claim is_next(now, other, document) == is_next(was, other, document)

  outsiders_are_unmoved(was, now, members, document)
  outsiders_are_unmoved(was, now, members, other)
  outsiders_are_unmoved(was, now, members, root_of(was, document))
}

proof fn outsiders_are_unmoved(was: [Join], now: [Join], members: [Int], document: Int) {
  require is_rebuild(was, now, members)
  claim members.has(root_of(was, document)) == members.has(document)
  claim members.has(root_of(now, document)) == members.has(document)
  claim members.has(document) or is_unmoved(was, now, document)

  roots_without(was, members, document)
  places_without(was, members, document)
  places_without(now, members, document)
}
