// The real nodes in a plain list, with no locks. Proofs can follow what calls do to these.

part plain_rebuild

import ../../families { Nodes }
import ../corrections
import ../forest
import ../node {
  Id, Members, MergeRecord, Node, Version, have_match, have_same_matches, have_same_places,
  have_same_versions, is_merge,
}
import ../prohibitions { Pair, is_among }
import ../remains { Remains }
import ../search { Roots }
import ../stamps { Stamp }
import ./dissolving { is_rebuild, without }
import ./history { Join, are_in_range, are_joined, is_history, root_of }

pub data Plain { nodes: List<Node> }

pub Plain is Nodes {
  fn toward_root(self, at: Int) -> Id { @nodes[at].toward_root(at) }
  fn version(self, at: Int) -> Version { @nodes[at].version(at) }

  fn set_shortcut(edit self, at: Int, version: Version, ancestor: Id) {
    @nodes[at].set_shortcut(at, version, ancestor)
  }

  fn merge_record(self, at: Int) -> MergeRecord? { @nodes[at].merge_record(at) }
  fn next_member(self, at: Int) -> Id { @nodes[at].next_member(at) }
  fn members(self, at: Int) -> Members { @nodes[at].members(at) }
  fn add_match(edit self, at: Int, higher: Id) { @nodes[at].add_match(at, higher) }
  fn has_match(self, at: Int, higher: Id) -> Bool { @nodes[at].has_match(at, higher) }
  fn remove_match(edit self, at: Int, higher: Id) { @nodes[at].remove_match(at, higher) }
  fn partners(self, at: Int) -> List<Id> { @nodes[at].partners(at) }
  fn prohibition_count(self, at: Int) -> Int { @nodes[at].prohibition_count(at) }
  fn prohibitions(self, at: Int) -> List<Pair> { @nodes[at].prohibitions(at) }
  fn add_prohibitions(edit self, at: Int, pairs: [Pair]) { @nodes[at].add_prohibitions(at, pairs) }
  fn has_prohibition(self, at: Int, pair: Pair) -> Bool { @nodes[at].has_prohibition(at, pair) }
  fn remove_prohibition(edit self, at: Int, pair: Pair) { @nodes[at].remove_prohibition(at, pair) }
  fn known_clash(self, at: Int, other: Id) -> Pair? { @nodes[at].known_clash(at, other) }

  fn find_clash(edit self, at: Int, other: Id, pairs: [Pair]) -> Pair? {
    @nodes[at].find_clash(at, other, pairs)
  }

  fn detach(edit self, at: Int) { @nodes[at].detach(at) }
  fn adopt(edit self, at: Int, members: Members) { @nodes[at].adopt(at, members) }
  fn become_child(edit self, at: Int, record: MergeRecord, next: Id) {
    @nodes[at].become_child(at, record, next)
  }
}

// Whether these are the nodes that there should be after some merges and prohibitions.
pub spec fn Plain.fits(self, joins: [Join], declared: [Pair]) -> Bool {
  @nodes.size <= Id.max_value()
    and is_history(joins)
    and are_in_range(joins, @nodes.size)
    and every at, node in @nodes { node.fits(at, joins, declared) }
}

pub spec fn Plain.is_current(self, stamp: Stamp) -> Bool {
  @nodes.get(stamp.document) is some(found) and found.version(stamp.document) == stamp.version
}

// Whether `now` is what's left when two roots of `was` are joined by a link between two documents.
pub spec fn is_joining(
  was: [Node],
  now: [Node],
  roots: Roots,
  first: Id,
  second: Id,
  join: Join,
) -> Bool {
  (join == Join { child_end: first, parent_end: second }
      and is_merge(was, now, roots.first, roots.second, join))
    or (join == Join { child_end: second, parent_end: first }
      and is_merge(was, now, roots.second, roots.first, join))
}

// Runs the real step. Returns the merge that it made, or none if a stamp or a root was out of date.
pub fn Plain.try_merge(edit self, roots: Roots, first: Stamp, second: Stamp) -> ProofOnly<Join>?
    fails Pair {
  spec was = old @nodes
  spec one = was[roots.first]
  spec other = was[roots.second]
  spec is_current = (old self).is_current(first) and (old self).is_current(second)

  proved require roots.first != roots.second and roots.first < was.size and roots.second < was.size
  proved require first.document != second.document
  proved require first.document < was.size and second.document < was.size
  proved require not (one.has_shortcut_to(roots.first) or other.has_shortcut_to(roots.second))
  proved require one.size() + other.size() <= Id.max_value()
  claim never panics
  claim have_same_versions(was, @nodes)
  claim (succeeds and result is none) == not (is_current and one.is_root() and other.is_root())
  claim if succeeds and result is some(join) {
    is_joining(was, @nodes, roots, first.document, second.document, join)
      and (every pair: Pair { not (one.has(pair) and other.has(pair)) })
      and every pair: Pair {
        have_match(@nodes, pair)
          == (have_match(was, pair) or pair == Pair(first.document, second.document))
      }
  } else {
    have_same_places(was, @nodes) and have_same_matches(was, @nodes)
  }

  claim if fails Pair(named) { one.has(named) and other.has(named) }

  has_joined = with Nodes = edit self { forest.try_merge(roots, first, second) }
  if has_joined { some(@last_join(roots, first.document, second.document)) } else { none }
}

// Says which way round two roots have just been joined.
fn Plain.last_join(self, roots: Roots, first: Id, second: Id) -> ProofOnly<Join> {
  is_first_a_root = @nodes[roots.first].merge_record(roots.first) is none
  (child_end, parent_end) = if is_first_a_root { (second, first) } else { (first, second) }
  proof_only(Join { child_end, parent_end })
}
