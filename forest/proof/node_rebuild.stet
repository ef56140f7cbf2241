// Why the nodes still fit when some groups are taken apart. This is only for proofs.

part of node

// Whether this is what's left of a member, leaving aside its prohibitions.
pub spec fn Node.is_detached(self, document: Int, was: Node) -> Bool {
  @is_root() and @size() == 1 and @next_member == document and @version == was.version +% 1
}

pub proof fn detached_node_fits(
  node: Node,
  was: Node,
  document: Int,
  joins: [Join],
  declared: [Pair],
) {
  require node.is_detached(document, was) and is_unmoved([], joins, document)
  require every other: Id { root_of(joins, other) != document or other == document }
  require every pair: Pair {
    node.has(pair) == (declared.has(pair) and (pair.lower == document or pair.higher == document))
  }

  claim node.fits(document, joins, declared)
}

// A rebuild needn't touch any node outside its groups.
pub proof fn outside_node_still_fits(
  node: Node,
  document: Int,
  was: [Join],
  now: [Join],
  members: [Int],
  declared: [Pair],
) {
  require is_rebuild(was, now, members) and not members.has(document)
  require node.fits(document, was, declared)
  claim node.fits(document, now, declared)

  dissolving.a_rebuild_leaves_other_groups(was, now, members, document, node.next_member)
  if node.role is :child(child) {
    dissolving.a_rebuild_leaves_other_groups(was, now, members, document, child.shortcut)
  }

  prove every other: Id {
    are_joined(now, other, document) == are_joined(was, other, document)
  } by {
    dissolving.a_rebuild_leaves_other_groups(was, now, members, document, other)
  }
}
