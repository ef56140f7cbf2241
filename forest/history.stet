// What the forest should be after a list of accepted merges, oldest first. This is only for proofs.

// A merge that joined two groups. It put `child_end`'s root under `parent_end`'s.
pub spec data Join { child_end: Int, parent_end: Int }

// The merge that made a root into a child, and the size of the group that it made.
pub spec data Adoption { parent: Int, join: Join, size: Int }

pub spec fn earlier(joins: [Join]) -> [Join] { joins[..max(joins.size - 1, 0)] }

// Each merge joined two groups that were separate.
pub spec fn is_history(joins: [Join]) -> Bool {
  last = joins.last() else return true
  is_history(earlier(joins)) and not are_joined(earlier(joins), last.child_end, last.parent_end)
}

pub spec fn root_of(joins: [Join], document: Int) -> Int {
  last = joins.last() else return document
  before = earlier(joins)
  root_of(
    before,
    if are_joined(before, document, last.child_end) { last.parent_end } else { document },
  )
}

pub spec fn are_joined(joins: [Join], first: Int, second: Int) -> Bool {
  root_of(joins, first) == root_of(joins, second)
}

// The documents of every accepted merge share a group.
pub proof fn merged_documents_are_joined(joins: [Join]) {
  claim every join in joins { are_joined(joins, join.child_end, join.parent_end) }
}

// Nothing else puts documents in a group. If no merge leads out of a set of them, no group does.
pub proof fn only_merges_join(joins: [Join], inside: SpecSet<Int>, document: Int) {
  require every join in joins { inside.has(join.child_end) == inside.has(join.parent_end) }
  claim inside.has(document) == inside.has(root_of(joins, document))
}

pub proof fn root_is_its_own_root(joins: [Join], document: Int) {
  about root_of(joins, document)
  claim root_of(joins, root_of(joins, document)) == root_of(joins, document)
}
