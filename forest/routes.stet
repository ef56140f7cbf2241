// Tells whether some matches lead from one document to another, without touching the forest.

import graph { UnionFind }
import ./node { Id }
import ./prohibitions { Pair, is_among }
import ./proof/dissolving { is_closed }
import ./proof/history { Join, are_joined, earlier, root_of }

// Returns the position of the first pair that the matches connect. `members` has every document
// that either list names.
pub fn first_connected(matches: [Pair], pairs: [Pair], members: [Int]) -> Size? {
  claim every pair in pairs[..result else pairs.size] { not has_route(matches, pair) }
  claim if result is some(at) { at < pairs.size and has_route(matches, pairs[at]) }

  places = places_of(members)
  var sets = UnionFind()
  for done, each in matches {
    // The sets are the groups that the matches so far would make.
    invariant every one, one_place in places {
      every other, other_place in places {
        (sets.smallest_in_set(one_place) == sets.smallest_in_set(other_place))
          == are_joined(as_joins(matches[..done]), one, other)
      }
    }

    proof history.a_merge_moves_one_group(as_joins(matches[..done]), as_join(each))
    prove as_joins(matches[..done + 1]) == as_joins(matches[..done]) + [as_join(each)]
    _ = sets.union(places[each.lower], places[each.higher])
  }

  for at, pair in pairs {
    invariant every one, one_place in places {
      every other, other_place in places {
        (sets.smallest_in_set(one_place) == sets.smallest_in_set(other_place))
          == are_joined(as_joins(matches), one, other)
      }
    }

    if sets.find(places[pair.lower]) == sets.find(places[pair.higher]) { return at }
  }

  none
}

// A UnionFind has an entry for every number up to its highest. So it's given places among the
// members, as the documents' own numbers would make its time go with the collection.
internal fn places_of(members: [Int]) -> Map<Id, u32> {
  claim every member, place in result { members.get(place) == member }

  var places = Map<Id, u32>()
  for place, member in members { places[Id(member)] = u32(place) }
  places
}

// Whether merging these matches, and no others, would put a pair in one group.
pub spec fn has_route(matches: [Pair], pair: Pair) -> Bool {
  are_joined(as_joins(matches), pair.lower, pair.higher)
}

spec fn as_joins(matches: [Pair]) -> [Join] { matches.map(as_join) }

spec fn as_join(pair: Pair) -> Join { Join { child_end: pair.lower, parent_end: pair.higher } }

// Merges that are all among some matches join nothing that those matches don't.
pub proof fn links_are_a_route(joins: [Join], matches: [Pair], pair: Pair) {
  require every join in joins { is_among(join, matches) }
  claim if are_joined(joins, pair.lower, pair.higher) { has_route(matches, pair) }

  matches_are_routes(matches)
  joined_by_more(joins, as_joins(matches), pair.lower)
  joined_by_more(joins, as_joins(matches), pair.higher)
}

// A route never leaves its group, so the group's own matches are enough to look at.
pub proof fn routes_stay_in_their_group(all: [Pair], own: [Pair], members: [Int], pair: Pair) {
  require members.has(pair.lower) and members.has(pair.higher)
  require every each in all { members.has(each.lower) == members.has(each.higher) }
  require every each: Pair { own.has(each) == (all.has(each) and members.has(each.lower)) }
  claim has_route(own, pair) == has_route(all, pair)

  matches_are_routes(all)
  joined_by_more(as_joins(own), as_joins(all), pair.lower)
  joined_by_more(as_joins(own), as_joins(all), pair.higher)
  matches_are_routes(own)
  members_joined_by_more(as_joins(all), as_joins(own), members, pair.lower)
  members_joined_by_more(as_joins(all), as_joins(own), members, pair.higher)
}

proof fn matches_are_routes(matches: [Pair]) {
  claim every pair in matches { has_route(matches, pair) }
}

pub proof fn joined_by_more(few: [Join], more: [Join], document: Int) {
  require every join in few { are_joined(more, join.child_end, join.parent_end) }
  claim are_joined(more, document, root_of(few, document))

  if few.last() is some(last) {
    joined_by_more(earlier(few), more, document)
    joined_by_more(earlier(few), more, last.child_end)
    joined_by_more(earlier(few), more, last.parent_end)
  }
}

proof fn members_joined_by_more(few: [Join], more: [Join], members: [Int], document: Int) {
  require is_closed(few, members) and members.has(document)
  require every join in few {
    if members.has(join.child_end) { are_joined(more, join.child_end, join.parent_end) }
  }

  claim are_joined(more, document, root_of(few, document))

  if few.last() is some(last) {
    dissolving.roots_without(earlier(few), members, document)
    dissolving.roots_without(earlier(few), members, last.child_end)
    members_joined_by_more(earlier(few), more, members, document)
    if members.has(last.child_end) {
      members_joined_by_more(earlier(few), more, members, last.child_end)
      members_joined_by_more(earlier(few), more, members, last.parent_end)
    }
  }
}
