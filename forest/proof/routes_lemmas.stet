// Why a search of some groups' own matches finds every route. This is only for proofs.

part of routes

// Merges that are all among some matches join nothing that those matches don't.
pub proof fn links_are_a_route(joins: [Join], matches: [Pair], pair: Pair) {
  require every join in joins { is_among(join, matches) }
  claim if are_joined(joins, pair.lower, pair.higher) { has_route(matches, pair) }

  matches_are_routes(matches)
  joined_by_more(joins, as_joins(matches), pair.lower)
  joined_by_more(joins, as_joins(matches), pair.higher)
}

// A route never leaves its group, so the group's own matches are enough to look at.
pub proof fn routes_stay_in_their_group(all: [Pair], own: [Pair], members: [Int], pair: Pair) {
  require members.has(pair.lower) and members.has(pair.higher)
  require every each in all { members.has(each.lower) == members.has(each.higher) }
  require every each: Pair { own.has(each) == (all.has(each) and members.has(each.lower)) }
  claim has_route(own, pair) == has_route(all, pair)

  matches_are_routes(all)
  joined_by_more(as_joins(own), as_joins(all), pair.lower)
  joined_by_more(as_joins(own), as_joins(all), pair.higher)
  matches_are_routes(own)
  members_joined_by_more(as_joins(all), as_joins(own), members, pair.lower)
  members_joined_by_more(as_joins(all), as_joins(own), members, pair.higher)
}

proof fn matches_are_routes(matches: [Pair]) {
  claim every pair in matches { has_route(matches, pair) }
}

pub proof fn joined_by_more(few: [Join], more: [Join], document: Int) {
  require every join in few { are_joined(more, join.child_end, join.parent_end) }
  claim are_joined(more, document, root_of(few, document))

  if few.last() is some(last) {
    joined_by_more(earlier(few), more, document)
    joined_by_more(earlier(few), more, last.child_end)
    joined_by_more(earlier(few), more, last.parent_end)
  }
}

proof fn members_joined_by_more(few: [Join], more: [Join], members: [Int], document: Int) {
  require is_closed(few, members) and members.has(document)
  require every join in few {
    if members.has(join.child_end) { are_joined(more, join.child_end, join.parent_end) }
  }

  claim are_joined(more, document, root_of(few, document))

  if few.last() is some(last) {
    dissolving.roots_without(earlier(few), members, document)
    dissolving.roots_without(earlier(few), members, last.child_end)
    members_joined_by_more(earlier(few), more, members, document)
    if members.has(last.child_end) {
      members_joined_by_more(earlier(few), more, members, last.child_end)
      members_joined_by_more(earlier(few), more, members, last.parent_end)
    }
  }
}
