// The rules still hold after a rejection.

part of proved

pub fn State.first_unmatched(edit self, pairs: [Pair]) -> Size? {
  proved require every pair in pairs { @has(pair.lower) }
  claim never panics
  claim identical(self, old self)
  claim every pair in pairs[..result else pairs.size] { @matches.has(pair) }
  claim if result is some(at) { at < pairs.size and not @matches.has(pairs[at]) }

  with Nodes = edit @plain { corrections.first_unmatched(pairs) }
}

// Matches can't be rejected if none of them is a link, as the links are another route for each.
pub proof fn spare_matches_have_other_routes(state: State, pairs: [Pair], pair: Pair) {
  spec others = state.matches.filter(other => not pairs.has(other))

  require every each in pairs { state.matches.has(each) and not each.is_link(state.joins) }
  require pairs.has(pair)

  claim has_route(others, pair)

  routes.links_are_a_route(state.joins, others, pair)
}

// Rejects some matches, by the stages of `corrections.reject_all`. If it refuses, it returns the
// position of a pair.
pub fn State.reject_all(edit self, pairs: [Pair], remains: Remains) -> Size? {
  spec others = (old @matches).filter(other => not pairs.has(other))

  proved require every pair in pairs { @matches.has(pair) }
  proved require remains.fit(pairs, @joins, @declared, @matches)
  claim never panics except [routes.first_connected, routes.places_of]

  // It's refused just when the matches outside the list connect one of its pairs. It names the
  // first of those, and then nothing changes.
  claim every pair in pairs[..result else pairs.size] { not has_route(others, pair) }
  claim if result is some(at) {
    at < pairs.size and has_route(others, pairs[at]) and identical(self, old self)
  }

  // Each pair is now prohibited and apart, and every other match and prohibition stands.
  claim if result is none {
    @declared == old @declared + pairs
      and (every pair in pairs { not are_joined(@joins, pair.lower, pair.higher) })
      and every other: Pair { @matches.has(other) == others.has(other) }
  }

  // Every member gets a new version, and nobody else is moved.
  claim if result is none {
    is_rebuild(old @joins, @joins, remains.members)
      and @plain.nodes.size == old @plain.nodes.size
      and every at, now in @plain.nodes {
        now.version(at)
          == (old @plain.nodes)[at].version(at) +% if remains.members.has(at) { 1 } else { 0 }
      }
  }

  // No match leads out of the groups, so their own matches are enough to search.
  prove every each in @matches {
    remains.members.has(each.lower) == remains.members.has(each.higher)
  }

  prove every each: Pair {
    remains.matches.has(each) == (others.has(each) and remains.members.has(each.lower))
  }

  // The search is given a place for each document that it looks up.
  prove every each in remains.matches + pairs {
    remains.members.has(each.lower) and remains.members.has(each.higher)
  }

  prove every pair in pairs { has_route(remains.matches, pair) == has_route(others, pair) } by {
    routes.routes_stay_in_their_group(others, remains.matches, remains.members, pair)
  }

  if routes.first_connected(remains.matches, pairs, remains.members) is some(at) { return at }
  @withdraw_all(pairs, remains)
  prove every pair in pairs { not are_joined(@joins, pair.lower, pair.higher) } by {
    routes.links_are_a_route(@joins, others, pair)
  }

  @prohibit_all(pairs)
  none
}

// The loop of `corrections.prohibit_all`, whose claims say which calls it makes.
fn State.prohibit_all(edit self, pairs: [Pair]) {
  proved require every pair in pairs {
    @has(pair.lower) and @has(pair.higher) and not are_joined(@joins, pair.lower, pair.higher)
  }

  claim never panics
  claim @declared == old @declared + pairs and @joins == old @joins and @matches == old @matches
  claim have_same_versions(old @plain.nodes, @plain.nodes)

  for pair in pairs { @prohibit(pair) }
}

fn State.prohibit(edit self, pair: Pair) {
  proved require @has(pair.lower) and @has(pair.higher)
  proved require not are_joined(@joins, pair.lower, pair.higher)
  claim never panics
  claim @declared == old @declared + [pair] and @joins == old @joins and @matches == old @matches
  claim have_same_versions(old @plain.nodes, @plain.nodes)

  roots = Roots {
    first: @plain.find_root(pair.lower, @joins, @declared),
    second: @plain.find_root(pair.higher, @joins, @declared),
  }

  with Nodes = edit @plain { forest.prohibit(roots, pair) }
  @declared = proof_only(@declared + [pair])
}
