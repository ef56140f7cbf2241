// What the forest should be after a list of merges that joined groups, oldest first. A rebuild
// replaces the merges of each group that a withdrawal or a rejection touches (dissolving.stet).
// This is only for proofs.

// A merge that joined two groups. It put `child_end`'s root under `parent_end`'s.
pub spec data Join { child_end: Int, parent_end: Int }

// The merge that made a root into a child, and the size of the group that it made.
pub spec data Adoption { parent: Int, join: Join, size: Int }

pub spec fn earlier(joins: [Join]) -> [Join] { joins[..max(joins.size - 1, 0)] }

// Each merge joined two groups that were separate.
pub spec fn is_history(joins: [Join]) -> Bool {
  last = joins.last() else return true
  is_history(earlier(joins)) and not are_joined(earlier(joins), last.child_end, last.parent_end)
}

pub spec fn root_of(joins: [Join], document: Int) -> Int {
  last = joins.last() else return document
  before = earlier(joins)
  root_of(
    before,
    if are_joined(before, document, last.child_end) { last.parent_end } else { document },
  )
}

pub spec fn are_joined(joins: [Join], first: Int, second: Int) -> Bool {
  root_of(joins, first) == root_of(joins, second)
}

// Whether one of the merges named just these two documents, in either order.
pub spec fn are_linked(joins: [Join], first: Int, second: Int) -> Bool {
  joins.has(Join { child_end: first, parent_end: second })
    or joins.has(Join { child_end: second, parent_end: first })
}

// The documents of every accepted merge share a group.
pub proof fn merged_documents_are_joined(joins: [Join]) {
  claim every join in joins { are_joined(joins, join.child_end, join.parent_end) }
}

// Nothing else puts documents in a group. If no merge leads out of a set of them, no group does.
pub proof fn only_merges_join(joins: [Join], inside: SpecSet<Int>, document: Int) {
  require every join in joins { inside.has(join.child_end) == inside.has(join.parent_end) }
  claim inside.has(document) == inside.has(root_of(joins, document))
}

pub proof fn root_is_its_own_root(joins: [Join], document: Int) {
  about root_of(joins, document)
  claim root_of(joins, root_of(joins, document)) == root_of(joins, document)
}

// How many members a root's group has.
pub spec fn size_under(joins: [Join], root: Int) -> Int {
  claim result >= 1

  last = joins.last() else return 1
  before = earlier(joins)
  if root != root_of(before, last.parent_end) { return size_under(before, root) }
  size_under(before, root) + size_under(before, root_of(before, last.child_end))
}

pub spec fn group_size(joins: [Join], document: Int) -> Int {
  size_under(joins, root_of(joins, document))
}

// Returns none for a root.
pub spec fn adoption_of(joins: [Join], document: Int) -> Adoption? {
  last = joins.last() else return none
  before = earlier(joins)
  if document != root_of(before, last.child_end) { return adoption_of(before, document) }
  parent = root_of(before, last.parent_end)
  Adoption { parent, join: last, size: size_under(joins, parent) }
}

pub proof fn children_were_adopted(joins: [Join], document: Int) {
  require is_history(joins)

  about adoption_of(joins, document)
  claim (adoption_of(joins, document) is none) == (root_of(joins, document) == document)
  claim if adoption_of(joins, document) is some(adoption) {
    2 <= adoption.size <= group_size(joins, document)
  }
}

// A number that rises on the way from a document to its root.
pub spec fn rank(joins: [Join], document: Int) -> Int {
  adoption_of(joins, document)?.size else (group_size(joins, document) + 1)
}

// Whether a document may point at `upper`, which has to be nearer the root of the same group.
pub spec fn is_above(joins: [Join], upper: Int, document: Int) -> Bool {
  are_joined(joins, upper, document) and rank(joins, upper) > rank(joins, document)
}

// What a thread has read of a child stays true, whatever another thread merges next.
pub proof fn a_merge_undoes_nothing(joins: [Join], join: Join, document: Int, other: Int) {
  spec later = joins + [join]

  require is_history(later)

  claim if are_joined(joins, other, document) { are_joined(later, other, document) }
  claim if is_above(joins, other, document) { is_above(later, other, document) }
  claim if adoption_of(joins, document) is some(adoption) {
    adoption_of(later, document) == adoption
  }
}

pub proof fn a_merge_moves_one_group(joins: [Join], join: Join) {
  spec later = joins + [join]
  spec child = root_of(joins, join.child_end)
  spec parent = root_of(joins, join.parent_end)

  claim every document: Int {
    root_of(later, document)
      == if root_of(joins, document) == child { parent } else { root_of(joins, document) }
  }
}

pub spec fn are_in_range(joins: [Join], document_count: Int) -> Bool {
  every join in joins {
    0 <= join.child_end < document_count and 0 <= join.parent_end < document_count
  }
}

pub proof fn groups_stay_in_range(joins: [Join], document_count: Int, document: Int) {
  require are_in_range(joins, document_count)

  about are_in_range(joins, document_count), root_of(joins, document)
  claim (0 <= document < document_count) == (0 <= root_of(joins, document) < document_count)
}

// How many parents a document has to climb through to reach its root.
pub spec fn depth(joins: [Join], document: Int) -> Int {
  claim result >= 0

  last = joins.last() else return 0
  before = earlier(joins)
  depth(before, document) + if are_joined(before, document, last.child_end) { 1 } else { 0 }
}

pub proof fn depth_counts_parents(joins: [Join], document: Int) {
  require is_history(joins)
  claim if adoption_of(joins, document) is some(adoption) {
    are_joined(joins, document, adoption.parent)
      and depth(joins, document) == depth(joins, adoption.parent) + 1
  } else {
    depth(joins, document) == 0
  }
}

pub proof fn sizes_count_members(joins: [Join], document_count: Int, root: Int) {
  require is_history(joins) and are_in_range(joins, document_count)
  require 0 <= root < document_count and root_of(joins, root) == root
  claim size_under(joins, root)
    == range_list(0, document_count).count(document => root_of(joins, document) == root)

  if joins.last() is some(last) {
    before = earlier(joins)
    sizes_count_members(before, document_count, root)
    sizes_count_members(before, document_count, root_of(before, last.child_end))
  }
}
