// Tells whether some matches lead from one document to another, without touching the forest.

part proof/routes_lemmas

import graph { UnionFind }
import ./node { Id }
import ./prohibitions { Pair, is_among }
import ./proof/dissolving { is_closed }
import ./proof/history { Join, are_joined, earlier, root_of }

// Returns the position of the first pair that the matches connect. `members` has every document
// that either list names.
pub fn first_connected(matches: [Pair], pairs: [Pair], members: [Int]) -> Size? {
  claim every pair in pairs[..result else pairs.size] { not has_route(matches, pair) }
  claim if result is some(at) { at < pairs.size and has_route(matches, pairs[at]) }

  places = places_of(members)
  var sets = UnionFind()
  for done, each in matches {
    // The sets are the groups that the matches so far would make.
    invariant every one, one_place in places {
      every other, other_place in places {
        (sets.smallest_in_set(one_place) == sets.smallest_in_set(other_place))
          == are_joined(as_joins(matches[..done]), one, other)
      }
    }

    proof history.a_merge_moves_one_group(as_joins(matches[..done]), as_join(each))
    prove as_joins(matches[..done + 1]) == as_joins(matches[..done]) + [as_join(each)]
    _ = sets.union(places[each.lower], places[each.higher])
  }

  for at, pair in pairs {
    invariant every one, one_place in places {
      every other, other_place in places {
        (sets.smallest_in_set(one_place) == sets.smallest_in_set(other_place))
          == are_joined(as_joins(matches), one, other)
      }
    }

    if sets.find(places[pair.lower]) == sets.find(places[pair.higher]) { return at }
  }

  none
}

// A UnionFind has an entry for every number up to its highest. So it's given places among the
// members, as the documents' own numbers would make its time go with the collection.
internal fn places_of(members: [Int]) -> Map<Id, u32> {
  claim every member, place in result { members.get(place) == member }

  var places = Map<Id, u32>()
  for place, member in members { places[Id(member)] = u32(place) }
  places
}

// ## Terms for the claims

// Whether merging these matches, and no others, would put a pair in one group.
pub spec fn has_route(matches: [Pair], pair: Pair) -> Bool {
  are_joined(as_joins(matches), pair.lower, pair.higher)
}

spec fn as_joins(matches: [Pair]) -> [Join] { matches.map(as_join) }

spec fn as_join(pair: Pair) -> Join { Join { child_end: pair.lower, parent_end: pair.higher } }
