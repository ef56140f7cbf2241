// Why trees stay shallow. This is only for proofs.

part of node

// Each level of a tree takes twice as many members.
pub spec fn are_shallow(nodes: [Node], joins: [Join]) -> Bool {
  every document in 0..nodes.size {
    nodes.get(root_of(joins, document)) is some(root)
      and 1 << history.depth(joins, document) <= root.size()
  }
}

pub proof fn merged_nodes_are_shallow(was: [Node], now: [Node], joins: [Join], join: Join) {
  require are_shallow(was, joins) and not are_joined(joins, join.child_end, join.parent_end)
  require is_merge(was, now, root_of(joins, join.child_end), root_of(joins, join.parent_end), join)
  claim are_shallow(now, joins + [join])
}
