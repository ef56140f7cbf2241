// What a merge does to the nodes, and why they still fit afterward. This is only for proofs.

part of node

// Whether `now` is what a merge leaves when it puts one root of `was` under another.
pub spec fn is_merge(was: [Node], now: [Node], child: Int, parent: Int, join: Join) -> Bool {
  now.size == was.size
    and 0 <= child < was.size
    and 0 <= parent < was.size
    and now[parent].has_adopted(was[parent], was[child])
    and now[child].next_member == was[parent].next_member
    and now[child].is_new_child(parent, join, now[parent].size())
    and every at, other in now { at == child or at == parent or other.has_place_of(was[at]) }
}

spec fn Node.has_adopted(self, parent: Node, child: Node) -> Bool {
  @size() == parent.size() + child.size()
    and child.size() <= parent.size()
    and @next_member == child.next_member
    and (every pair: Pair { @has(pair) == (parent.has(pair) or child.has(pair)) })
}

spec fn Node.is_new_child(self, parent: Int, join: Join, size: Int) -> Bool {
  @role is :child(Child { shortcut, record })
    and shortcut == parent
    and record.parent == parent
    and record.size == size
    and record.child_end == join.child_end
    and record.parent_end == join.parent_end
}

pub proof fn merged_nodes_fit(
  was: [Node],
  now: [Node],
  joins: [Join],
  join: Join,
  declared: [Pair],
) {
  spec later = joins + [join]
  spec child = root_of(joins, join.child_end)
  spec parent = root_of(joins, join.parent_end)

  require is_history(later) and is_merge(was, now, child, parent, join)
  require every at, node in was { node.fits(at, joins, declared) }

  claim every at, node in now { node.fits(at, later, declared) }

  history.a_merge_moves_one_group(joins, join)
  prove now[child].fits(child, later, declared)
  merged_prohibitions_fit(now[parent], was[parent], was[child], joins, join, declared)
  prove now[parent].fits(parent, later, declared)
  prove every at, other in now {
    if at != child and at != parent { other.fits(at, later, declared) }
  } by {
    other_nodes_still_fit(was[at], at, joins, join, declared)
  }
}

// A merge needn't touch any node but its two roots.
proof fn other_nodes_still_fit(
  node: Node,
  document: Int,
  joins: [Join],
  join: Join,
  declared: [Pair],
) {
  require is_history(joins + [join]) and node.fits(document, joins, declared)
  require document != root_of(joins, join.child_end) and document != root_of(joins, join.parent_end)
  claim node.fits(document, joins + [join], declared)

  history.a_merge_moves_one_group(joins, join)
}

// Two roots share a prohibition just when it lies between their groups.
pub proof fn shared_prohibitions_lie_between(
  nodes: [Node],
  first: Int,
  second: Int,
  joins: [Join],
  declared: [Pair],
) {
  require 0 <= first < nodes.size and nodes[first].has_its_prohibitions(first, joins, declared)
  require 0 <= second < nodes.size and nodes[second].has_its_prohibitions(second, joins, declared)
  require not are_joined(joins, first, second)
  claim every pair in declared {
    pair.lies_between(first, second, joins) == (nodes[first].has(pair) and nodes[second].has(pair))
  }
}

proof fn merged_prohibitions_fit(
  merged: Node,
  parent: Node,
  child: Node,
  joins: [Join],
  join: Join,
  declared: [Pair],
) {
  spec root = root_of(joins, join.parent_end)

  require parent.has_its_prohibitions(root, joins, declared)
  require child.has_its_prohibitions(root_of(joins, join.child_end), joins, declared)
  require every pair: Pair { merged.has(pair) == (parent.has(pair) or child.has(pair)) }

  claim merged.has_its_prohibitions(root, joins + [join], declared)

  history.a_merge_moves_one_group(joins, join)
}
