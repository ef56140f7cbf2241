// The real nodes in a plain list, with no locks. Proofs can follow what calls do to these.

import ./history { Join, are_in_range, is_history }
import ./node { Id, Members, MergeRecord, Node, Nodes }
import ./prohibitions { Pair }

pub data Plain { nodes: List<Node> }

pub Plain is Nodes {
  fn toward_root(self, at: Int) -> Id { @nodes[at].toward_root(at) }
  fn set_shortcut(edit self, at: Int, ancestor: Id) { @nodes[at].set_shortcut(at, ancestor) }
  fn merge_record(self, at: Int) -> MergeRecord? { @nodes[at].merge_record(at) }
  fn next_member(self, at: Int) -> Id { @nodes[at].next_member(at) }
  fn members(self, at: Int) -> Members { @nodes[at].members(at) }
  fn weight(self, at: Int) -> Int { @nodes[at].weight(at) }
  fn prohibitions(self, at: Int) -> List<Pair> { @nodes[at].prohibitions(at) }
  fn add_prohibitions(edit self, at: Int, pairs: [Pair]) { @nodes[at].add_prohibitions(at, pairs) }
  fn known_clash(self, at: Int, other: Id) -> Pair? { @nodes[at].known_clash(at, other) }

  fn find_clash(edit self, at: Int, other: Id, pairs: [Pair]) -> Pair? {
    @nodes[at].find_clash(at, other, pairs)
  }

  fn adopt(edit self, at: Int, members: Members) { @nodes[at].adopt(at, members) }
  fn become_child(edit self, at: Int, record: MergeRecord, next: Id) {
    @nodes[at].become_child(at, record, next)
  }
}

// Whether these are the nodes that there should be after some merges and prohibitions.
pub spec fn Plain.fits(self, joins: [Join], declared: [Pair]) -> Bool {
  @nodes.size <= Id.max_value()
    and is_history(joins)
    and are_in_range(joins, @nodes.size)
    and every at, node in @nodes { node.fits(at, joins, declared) }
}
