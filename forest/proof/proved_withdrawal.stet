// The rules still hold after a withdrawal.

part of proved

pub fn State.has_match(self, pair: Pair) -> Bool {
  proved require @has(pair.lower)
  claim never panics
  claim result == @matches.has(pair)

  @plain.nodes[pair.lower].has_match(pair.lower, pair.higher)
}

// Withdraws a match that isn't a link.
pub fn State.withdraw_spare(edit self, pair: Pair) {
  proved require @matches.has(pair) and not pair.is_link(@joins)
  claim never panics
  claim every other: Pair {
    @matches.has(other) == ((old @matches).has(other) and other != pair)
  }

  claim @joins == old @joins and @declared == old @declared
  claim have_same_versions(old @plain.nodes, @plain.nodes)

  @plain.remove_matches([pair], @joins, @declared)
  @matches = proof_only(@matches.filter(other => other != pair))
}

// Withdraws matches that may be links, by the stages of `corrections.rebuild`.
pub fn State.withdraw_all(edit self, withdrawn: [Pair], remains: Remains) {
  spec was = old @joins
  spec standing = (old @matches).filter(other => not withdrawn.has(other))

  proved require every pair in withdrawn { @matches.has(pair) }
  proved require remains.fit(withdrawn, @joins, @declared, standing)
  claim never panics
  claim every other: Pair {
    @matches.has(other) == ((old @matches).has(other) and not withdrawn.has(other))
  }

  claim @declared == old @declared

  // Every member gets a new version, and nobody else is moved.
  claim is_rebuild(was, @joins, remains.members) and @plain.nodes.size == old @plain.nodes.size
  claim every at, now in @plain.nodes {
    now.version(at)
      == (old @plain.nodes)[at].version(at) +% if remains.members.has(at) { 1 } else { 0 }
  }

  // The other groups lose no link.
  prove every join in was {
    is_among(join, standing) or remains.members.has(join.child_end)
  }

  @plain.remove_matches(withdrawn, @joins, @declared)

  left = @plain.dissolve(withdrawn, remains, @joins, @declared, proof_only(standing))
  pairs = remains.links + remains.matches
  prove every each in pairs {
    standing.has(each) and remains.members.has(each.lower) and remains.members.has(each.higher)
  }

  now = @plain.rejoin_all(pairs, remains.members, @joins, left, @declared)

  // The withdrawn matches no longer hold anything together.
  prove every join in now { is_among(join, standing) }

  // A prohibition may lie between two of the groups, but the rebuild joins nothing that was apart.
  prove every join in now { are_joined(was, join.child_end, join.parent_end) }
  prove every other in @declared { not are_joined(now, other.lower, other.higher) } by {
    routes.joined_by_more(now, was, other.lower)
    routes.joined_by_more(now, was, other.higher)
  }

  prove every other in standing { are_joined(now, other.lower, other.higher) } by {
    if not remains.members.has(other.lower) {
      dissolving.a_rebuild_leaves_other_groups(was, now, remains.members, other.lower, other.higher)
    }
  }

  @joins = now
  @matches = proof_only(standing)
}
