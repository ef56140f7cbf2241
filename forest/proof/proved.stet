// The rules that hold whenever a thread has let go of its locks.
//
// A thread reaches the nodes in steps: an `atomic` block, or a single operation. Each method here
// runs one step's real code on real nodes. It may start from any state that the steps can leave,
// and relies only on facts that no other step can undo without changing a version. So threads can
// take turns in any order.

part proved_rejection, proved_withdrawal

import ../../families { Families, Nodes }
import ../corrections
import ../forest
import ../listing
import ../node { Id, have_match, have_same_versions }
import ../prohibitions { Pair, is_among }
import ../remains { Remains }
import ../routes { has_route }
import ../search { Roots }
import ../stamps { Stamp }
import ./dissolving { is_rebuild }
import ./history { Join, are_joined, root_of, is_above }
import ./plain { Plain }
import ./rings

// The nodes, and the decisions that stand. `joins` has the matches that are links.
pub type State {
  plain: Plain,
  joins: ProofOnly<List<Join>> = proof_only([]),
  declared: ProofOnly<List<Pair>> = proof_only([]),
  matches: ProofOnly<List<Pair>> = proof_only([]),
}
  // Two documents under a standing prohibition never share a group.
  claim every pair in @declared { not are_joined(@joins, pair.lower, pair.higher) }
  // No member or prohibition is ever lost or made up.
  claim @plain.fits(@joins, @declared)
  // Nor is any match.
  claim every pair: Pair { have_match(@plain.nodes, pair) == @matches.has(pair) }
  // Each standing match is inside a group, and groups are only held together by standing matches.
  claim every pair in @matches {
    pair.lower < pair.higher and are_joined(@joins, pair.lower, pair.higher)
  }
  claim every join in @joins { is_among(join, @matches) }
  // A tree's depth is at most log2 of its members.
  claim node.are_shallow(@plain.nodes, @joins)

spec fn State.has(self, document: Int) -> Bool { 0 <= document < @plain.nodes.size }

spec fn State.are_current(self, first: Stamp, second: Stamp) -> Bool {
  @plain.is_current(first) and @plain.is_current(second)
}

// What a search can promise. Its roots only mean something if neither group has been rebuilt.
spec fn State.could_find(self, roots: Roots, first: Stamp, second: Stamp) -> Bool {
  @has(first.document)
    and @has(second.document)
    and first.document != second.document
    and @has(roots.first)
    and @has(roots.second)
    and roots.first != roots.second
    and if @are_current(first, second) { roots.stand_for(first.document, second.document, @joins) }
}

spec fn State.are_roots(self, roots: Roots) -> Bool {
  root_of(@joins, roots.first) == roots.first and root_of(@joins, roots.second) == roots.second
}

pub fn State.new(document_count: u32) -> State {
  claim every document in 0..document_count { result.has(document) }
  claim result.joins.is_empty() and result.declared.is_empty() and result.matches.is_empty()

  State { plain: Plain { nodes: node.singletons(document_count) } }
}

// Provides a collection as a caller does, and returns the count that its calls check numbers
// against. It's here because the prover only reads a provider's `with` line where that's used.
pub fn start_collection(document_count: Int) -> Size {
  claim succeeds == (0 <= document_count <= families.max_documents)
  claim if succeeds { result == document_count }

  // It makes the nodes that `State.new` begins with.
  claim before node.singletons(count) { count == document_count }

  // No document is taken for another. A port's keys wrap around its list, and each document's key
  // still picks a node that was made for that document.
  claim if succeeds {
    any node.singletons returned nodes {
      every document in 0..result { nodes[document % nodes.size].fits(document, [], []) }
    }
  }

  with Families = families.new(document_count) { Families.extent().count }
}

// The next six only read. The searches, listings and chains are proved for answers like theirs.
pub fn State.toward_root(self, document: Id) -> Id {
  proved require @has(document)
  claim never panics
  claim if root_of(@joins, document) == document {
    result == document
  } else {
    is_above(@joins, result, document)
  }

  @plain.nodes[document].toward_root(document)
}

pub fn State.next_member(self, document: Id) -> Id {
  proved require @has(document)
  claim never panics
  claim rings.is_next(@joins, result, document)

  @plain.nodes[document].next_member(document)
}

pub fn State.merge_record(self, document: Id) -> node.MergeRecord? {
  proved require @has(document)
  claim never panics
  claim node.is_record_of(result, document, @joins)
  claim (result is none) == (history.adoption_of(@joins, document) is none)

  @plain.nodes[document].merge_record(document)
}

pub fn State.partners(self, document: Id) -> List<Id> {
  proved require @has(document)
  claim never panics
  claim every higher: Id {
    result.has(higher) == @matches.has(Pair { lower: document, higher })
  }

  @plain.nodes[document].partners(document)
}

pub fn State.prohibitions(self, root: Id) -> List<Pair> {
  proved require @has(root) and root_of(@joins, root) == root
  claim never panics
  claim result.all_distinct(pair => pair)
  claim every pair: Pair {
    result.has(pair) == (@declared.has(pair) and pair.touches(@joins, root))
  }

  @plain.nodes[root].prohibitions(root)
}

pub fn State.copy_pointers(edit self) -> List<Id> {
  claim result.size == @plain.nodes.size and listing.point_toward_roots(result, @joins)
  claim identical(self, old self)
  claim never panics

  count = @plain.nodes.size
  with Nodes = edit @plain { listing.copy_pointers(count) }
}

pub fn State.set_shortcut(edit self, stamp: Stamp, upper: Id) {
  proved require @has(stamp.document)
  proved require if @plain.is_current(stamp) { is_above(@joins, upper, stamp.document) }
  claim never panics
  claim @joins == old @joins and @declared == old @declared and @matches == old @matches
  claim have_same_versions(old @plain.nodes, @plain.nodes)

  with Nodes = edit @plain { Nodes.set_shortcut(stamp.document, stamp.version, upper) }
}

// The next three return false if a group has been rebuilt or a root has been merged away, and their
// caller then searches again.
pub fn State.try_keep_apart(edit self, roots: Roots, first: Stamp, second: Stamp) -> Bool {
  spec pair = Pair(first.document, second.document)

  proved require @could_find(roots, first, second)
  claim never panics
  claim result == ((old self).are_current(first, second) and (old self).are_roots(roots))
  claim @declared == if result { old @declared + [pair] } else { old @declared }
  claim @joins == old @joins and @matches == old @matches
  claim have_same_versions(old @plain.nodes, @plain.nodes)

  is_accepted = with Nodes = edit @plain { forest.try_keep_apart(roots, first, second) }
  if is_accepted { @declared = proof_only(@declared + [pair]) }
  is_accepted
}

pub fn State.try_add_match(edit self, first: Stamp, second: Stamp) -> Bool {
  spec pair = Pair(first.document, second.document)

  proved require @has(first.document)
    and @has(second.document)
    and first.document != second.document
  proved require if @are_current(first, second) {
    are_joined(@joins, first.document, second.document)
  }

  claim never panics
  claim result == (old self).are_current(first, second)
  claim @matches == if result { old @matches + [pair] } else { old @matches }
  claim @joins == old @joins and @declared == old @declared
  claim have_same_versions(old @plain.nodes, @plain.nodes)

  is_accepted = with Nodes = edit @plain { forest.try_add_match(first, second) }
  if is_accepted { @matches = proof_only(@matches + [pair]) }
  is_accepted
}

pub fn State.try_merge(edit self, roots: Roots, one: Stamp, other: Stamp) -> Bool fails Pair {
  spec first = one.document
  spec second = other.document
  spec is_current = (old self).are_current(one, other) and (old self).are_roots(roots)
  spec is_forbidden = any pair in old @declared { pair.lies_between(first, second, old @joins) }

  proved require @could_find(roots, one, other)
  claim never panics

  // A merge is refused just when a prohibition lies between its groups, and it names one.
  claim if fails Pair(named) {
    @declared.has(named) and named.lies_between(first, second, @joins)
  }

  claim fails == (is_current and is_forbidden)
  claim if succeeds { result == is_current }

  // An accepted merge adds its own link and match, and any other changes nothing.
  claim if succeeds and result {
    @matches == old @matches + [Pair(first, second)]
      and (@joins == old @joins + [Join { child_end: first, parent_end: second }]
        or @joins == old @joins + [Join { child_end: second, parent_end: first }])
  } else {
    @joins == old @joins and @matches == old @matches
  }

  claim @declared == old @declared and have_same_versions(old @plain.nodes, @plain.nodes)

  spec was = @plain.nodes
  proof if @are_roots(roots) {
    // Two groups' sizes can't overflow, since they count different documents.
    history.sizes_count_members(@joins, was.size, roots.first)
    history.sizes_count_members(@joins, was.size, roots.second)
    node.shared_prohibitions_lie_between(was, roots.first, roots.second, @joins, @declared)
  }

  made = @plain.try_merge(roots, one, other) catch refusal {
    proof node.unmoved_nodes_fit(was, @plain.nodes, @joins, @declared)
    fail refusal
  }

  join = made else return false

  prove root_of(@joins, first) == roots.first and root_of(@joins, second) == roots.second
  proof history.a_merge_moves_one_group(@joins, join)
  proof node.merged_nodes_fit(was, @plain.nodes, @joins, join, @declared)
  proof node.merged_nodes_are_shallow(was, @plain.nodes, @joins, join)
  @joins = proof_only(@joins + [join])
  @matches = proof_only(@matches + [Pair(first, second)])
  true
}

pub fn State.lift(edit self, roots: Roots, pair: Pair) -> Bool {
  proved require @has(pair.lower) and @has(pair.higher) and roots.are_of(pair, @joins)
  claim never panics

  // Only a standing prohibition is lifted, and nothing else changes.
  claim result == (old @declared).has(pair)
  claim every other: Pair {
    @declared.has(other) == ((old @declared).has(other) and other != pair)
  }

  claim @joins == old @joins and @matches == old @matches
  claim have_same_versions(old @plain.nodes, @plain.nodes)

  was_standing = with Nodes = edit @plain { corrections.lift_from(roots, pair) }
  @declared = proof_only(@declared.filter(other => other != pair))
  was_standing
}
