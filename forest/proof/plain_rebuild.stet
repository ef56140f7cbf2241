// The stages in which a withdrawal or a rejection rebuilds its groups, and what each stage leaves.

part of plain

pub fn Plain.remove_matches(
  edit self,
  pairs: [Pair],
  joins: ProofOnly<List<Join>>,
  declared: ProofOnly<List<Pair>>,
) {
  spec was = old @nodes

  proved require @is_sound(joins, declared) and every pair in pairs { have_match(was, pair) }
  claim never panics
  claim @is_sound(joins, declared) and have_same_versions(was, @nodes)
  claim every other: Pair {
    have_match(@nodes, other) == (have_match(was, other) and not pairs.has(other))
  }

  with Nodes = edit self { corrections.remove_matches(pairs) }
}

pub spec fn Plain.is_sound(self, joins: [Join], declared: [Pair]) -> Bool {
  @fits(joins, declared) and node.are_shallow(@nodes, joins)
}

// Takes some groups apart, and returns the merges that are left.
pub fn Plain.dissolve(
  edit self,
  withdrawn: [Pair],
  remains: Remains,
  joins: ProofOnly<List<Join>>,
  declared: ProofOnly<List<Pair>>,
  matches: ProofOnly<List<Pair>>,
) -> ProofOnly<List<Join>> {
  spec was = old @nodes
  spec members = remains.members
  spec left = without(joins, members)

  proved require @is_sound(joins, declared) and remains.fit(withdrawn, joins, declared, matches)
  proved require every member in members { 0 <= member < was.size }
  proved require every pair in declared { not are_joined(joins, pair.lower, pair.higher) }
  claim never panics
  claim result == left and is_rebuild(joins, left, members) and @is_sound(left, declared)
  claim have_same_matches(was, @nodes)
  claim every at, now in @nodes {
    now.version(at) == was[at].version(at) +% if members.has(at) { 1 } else { 0 }
  }

  proof history.merged_documents_are_joined(joins)
  proof dissolving.taking_apart_is_a_rebuild(joins, members)
  proof dissolving.history_without(joins, members)
  prove every document: Id {
    members.has(root_of(joins, document)) == members.has(document)
      and dissolving.is_unmoved(if members.has(document) { [] } else { joins }, left, document)
  } by {
    dissolving.places_without(joins, members, document)
  }

  @detach_all(remains.members)
  @file_all(remains.prohibitions)
  prove every at, now in @nodes {
    if members.has(at) { now.fits(at, left, declared) }
  } by {
    node.detached_node_fits(now, was[at], at, left, declared)
  }

  prove every at, now in @nodes {
    if not members.has(at) { now.fits(at, left, declared) }
  } by {
    node.outside_node_still_fits(was[at], at, joins, left, members, declared)
  }

  proof_only(left)
}

// The loop of `corrections.rebuild`, with the merges that it makes. The prover can't follow what
// that one does to the nodes, so its claims say which calls it makes.
pub fn Plain.rejoin_all(
  edit self,
  pairs: [Pair],
  members: [Int],
  was: ProofOnly<List<Join>>,
  left: ProofOnly<List<Join>>,
  declared: ProofOnly<List<Pair>>,
) -> ProofOnly<List<Join>> {
  proved require @is_sound(left, declared) and is_rebuild(was, left, members)
  proved require every member in members { 0 <= member < @nodes.size }
  proved require every pair in pairs {
    pair.lower <= pair.higher and members.has(pair.lower) and members.has(pair.higher)
  }

  claim never panics
  claim @is_sound(result, declared) and is_rebuild(was, result, members)
  claim have_same_matches(old @nodes, @nodes) and have_same_versions(old @nodes, @nodes)
  claim every pair in pairs { are_joined(result, pair.lower, pair.higher) }
  claim every join in result { left.has(join) or is_among(join, pairs) }

  var joins = left
  for done, pair in pairs {
    // The nodes fit after each link, and only these groups' merges have changed.
    invariant @is_sound(joins, declared) and is_rebuild(was, joins, members)
    invariant every earlier in pairs[..done] { are_joined(joins, earlier.lower, earlier.higher) }

    roots = Roots {
      first: @find_root(pair.lower, joins, declared),
      second: @find_root(pair.higher, joins, declared),
    }

    if roots.first != roots.second {
      join = @rejoin(roots, pair, joins, declared)
      proof history.a_merge_moves_one_group(joins, join)
      joins = proof_only(joins + [join])
    }
  }

  joins
}

// The loop of `search.find_root`, on these nodes.
pub fn Plain.find_root(
  self,
  document: Id,
  joins: ProofOnly<List<Join>>,
  declared: ProofOnly<List<Pair>>,
) -> Id {
  proved require @fits(joins, declared) and document < @nodes.size
  claim never panics
  claim result == root_of(joins, document)

  var at = document
  while @toward_root(at) != at {
    invariant are_joined(joins, at, document)

    at = @toward_root(at)
  }

  at
}

fn Plain.rejoin(
  edit self,
  roots: Roots,
  pair: Pair,
  joins: ProofOnly<List<Join>>,
  declared: ProofOnly<List<Pair>>,
) -> ProofOnly<Join> {
  spec was = old @nodes

  proved require @is_sound(joins, declared) and pair.lower <= pair.higher < was.size
  proved require roots.are_of(pair, joins) and roots.first != roots.second
  claim never panics
  claim pair.is_made_by(result) and @is_sound(joins + [result], declared)
  claim have_same_matches(was, @nodes) and have_same_versions(was, @nodes)

  proof history.sizes_count_members(joins, was.size, roots.first)
  proof history.sizes_count_members(joins, was.size, roots.second)
  join = @join(roots, pair.lower, pair.higher)
  proof node.merged_nodes_fit(was, @nodes, joins, join, declared)
  proof node.merged_nodes_are_shallow(was, @nodes, joins, join)
  join
}

// Runs the real step, and returns the merge that it made.
fn Plain.join(edit self, roots: Roots, first: Id, second: Id) -> ProofOnly<Join> {
  spec was = old @nodes

  proved require roots.first != roots.second and roots.first < was.size and roots.second < was.size
  proved require was[roots.first].is_root() and was[roots.second].is_root()
  proved require was[roots.first].size() + was[roots.second].size() <= Id.max_value()
  claim never panics
  claim is_joining(was, @nodes, roots, first, second, result)
  claim have_same_versions(was, @nodes) and have_same_matches(was, @nodes)

  with Nodes = edit self { forest.join(roots, first, second) }
  @last_join(roots, first, second)
}

fn Plain.detach_all(edit self, members: [Int]) {
  spec was = old @nodes

  proved require every member in members { 0 <= member < was.size }
  proved require members.all_distinct(member => member) and was.size <= Id.max_value()
  claim never panics
  claim have_same_matches(was, @nodes)
  claim every at, now in @nodes {
    if members.has(at) {
      now.is_detached(at, was[at]) and every pair: Pair { not now.has(pair) }
    } else {
      identical(now, was[at])
    }
  }

  with Nodes = edit self { corrections.detach_all(members) }
}

fn Plain.file_all(edit self, prohibitions: [(Id, Pair)]) {
  spec was = old @nodes

  proved require every entry in prohibitions { was.get(entry.0) is some(root) and root.is_root() }
  claim never panics
  claim have_same_matches(was, @nodes) and have_same_versions(was, @nodes)
  claim every at, now in @nodes {
    if was[at].is_root() {
      now.is_root()
        and now.size() == was[at].size()
        and now.next_member(at) == was[at].next_member(at)
    } else {
      identical(now, was[at])
    }
  }

  claim every at, now in @nodes {
    every pair: Pair {
      now.has(pair)
        == (was[at].has(pair) or prohibitions.any(entry => entry.0 == at and entry.1 == pair))
    }
  }

  with Nodes = edit self { corrections.file_all(prohibitions) }
}
