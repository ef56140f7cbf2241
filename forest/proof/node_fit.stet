// What a node should hold after a list of merges and prohibitions. This is only for proofs.

part of node

// Whether this is the node that a document should have after these merges and prohibitions.
pub spec fn Node.fits(self, document: Int, joins: [Join], declared: [Pair]) -> Bool {
  rings.is_next(joins, @next_member, document) and match @role {
    :root(root) => adoption_of(joins, document) is none
      and root.size == size_under(joins, document)
      and @has_its_prohibitions(document, joins, declared)
    :child(child) =>
      child.record.fits(document, joins) and is_above(joins, child.shortcut, document)
  }
}

pub spec fn Node.is_root(self) -> Bool { @role is :root(_) }

pub spec fn Node.has_shortcut_to(self, upper: Int) -> Bool {
  @role is :child(child) and child.shortcut == upper
}

pub spec fn Node.size(self) -> Int {
  if @role is :root(root) { root.size } else { 0 }
}

spec fn Node.has_its_prohibitions(self, root: Int, joins: [Join], declared: [Pair]) -> Bool {
  every pair: Pair {
    @has(pair) == (declared.has(pair) and pair.touches(joins, root))
  }
}

pub spec fn Node.has(self, pair: Pair) -> Bool {
  @role is :root(root) and root.prohibitions is some(all) and all.pairs.has(pair)
}

// Whether two nodes are the same to the forest. They may differ in their matches and versions, and
// in the refusals that they remember.
pub spec fn Node.has_place_of(self, other: Node) -> Bool {
  @next_member == other.next_member
    and if @role is :root(_) {
      other.is_root()
        and @size() == other.size()
        and every pair: Pair { @has(pair) == other.has(pair) }
    } else {
      identical(@role, other.role)
    }
}

pub spec fn have_same_places(was: [Node], now: [Node]) -> Bool {
  now.size == was.size and every at, node in now { node.has_place_of(was[at]) }
}

pub spec fn have_same_versions(was: [Node], now: [Node]) -> Bool {
  now.size == was.size and every at, node in now { node.version == was[at].version }
}

pub spec fn have_same_matches(was: [Node], now: [Node]) -> Bool {
  now.size == was.size and every at, node in now { identical(node.partners, was[at].partners) }
}

pub spec fn have_match(nodes: [Node], pair: Pair) -> Bool {
  nodes.get(pair.lower) is some(node) and node.partners.has(pair.higher)
}

pub proof fn unmoved_nodes_fit(was: [Node], now: [Node], joins: [Join], declared: [Pair]) {
  require have_same_places(was, now) and are_shallow(was, joins)
  require every at, node in was { node.fits(at, joins, declared) }
  claim are_shallow(now, joins) and every at, node in now { node.fits(at, joins, declared) }
}

pub spec fn MergeRecord.fits(self, child: Int, joins: [Join]) -> Bool {
  adoption_of(joins, child) is some(adoption)
    and @parent == adoption.parent
    and @size == adoption.size
    and @child_end == adoption.join.child_end
    and @parent_end == adoption.join.parent_end
}

// Whether a document could have this record after these merges, or after any that follow them.
pub spec fn is_record_of(record: MergeRecord?, document: Int, joins: [Join]) -> Bool {
  if adoption_of(joins, document) is not none {
    return record is some(found) and found.fits(document, joins)
  }

  if record is some(later) { later.size > size_under(joins, document) } else { true }
}

pub proof fn a_later_record_will_do(
  record: MergeRecord?,
  document: Int,
  joins: [Join],
  join: Join,
) {
  require is_history(joins + [join]) and is_record_of(record, document, joins + [join])
  claim is_record_of(record, document, joins)
}
