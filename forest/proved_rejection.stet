// The rules still hold after a rejection.

part of proved

// A match that isn't a link can't be rejected, as the links are another route.
pub proof fn a_spare_match_has_another_route(state: State, pair: Pair) {
  spec others = state.matches.filter(other => other != pair)

  require state.matches.has(pair) and not pair.is_link(state.joins)

  claim has_route(others, pair)

  routes.links_are_a_route(state.joins, others, pair)
}

// Rejects a link, by the stages of `corrections.reject`. Returns false if it has another route.
pub fn State.reject_link(edit self, pair: Pair, remains: Remains) -> Bool {
  spec others = (old @matches).filter(other => other != pair)

  proved require @matches.has(pair) and remains.fit(pair, @joins, @declared, @matches)
  claim never panics except [routes.connect, routes.places_of]

  // It's refused just when other matches lead from one document to the other, and then nothing
  // changes.
  claim result == not has_route(others, pair)
  claim result or identical(self, old self)

  // The pair is now prohibited and apart, and every other match and prohibition stands.
  claim if result {
    @declared == old @declared + [pair]
      and not are_joined(@joins, pair.lower, pair.higher)
      and every other: Pair { @matches.has(other) == others.has(other) }
  }

  // Every member gets a new version, and nobody else is moved.
  claim if result {
    is_rebuild(old @joins, @joins, remains.members)
      and @plain.nodes.size == old @plain.nodes.size
      and every at, now in @plain.nodes {
        now.version(at)
          == (old @plain.nodes)[at].version(at) +% if remains.members.has(at) { 1 } else { 0 }
      }
  }

  // The search is given a place for each document that it looks up.
  prove every each in remains.matches {
    remains.members.has(each.lower) and remains.members.has(each.higher)
  }

  proof routes.routes_stay_in_their_group(others, remains.matches, remains.members, pair)
  if routes.connect(remains.matches, pair, remains.members) { return false }
  @withdraw_link(pair, remains)
  proof routes.links_are_a_route(@joins, others, pair)
  @prohibit(pair)
  true
}

fn State.prohibit(edit self, pair: Pair) {
  proved require @has(pair.lower) and @has(pair.higher)
  proved require not are_joined(@joins, pair.lower, pair.higher)
  claim never panics
  claim @declared == old @declared + [pair] and @joins == old @joins and @matches == old @matches
  claim have_same_versions(old @plain.nodes, @plain.nodes)

  roots = Roots {
    first: @plain.find_root(pair.lower, @joins, @declared),
    second: @plain.find_root(pair.higher, @joins, @declared),
  }

  with Nodes = edit @plain { forest.prohibit(roots, pair) }
  @declared = proof_only(@declared + [pair])
}
