// Tells whether some matches lead from one document to another, without touching the forest.

import graph { UnionFind }
import ./node { Id }
import ./prohibitions { Pair }

// Whether the matches lead from one of a pair to the other. `members` has all of their documents.
pub fn connect(matches: [Pair], pair: Pair, members: [Int]) -> Bool {
  places = places_of(members)
  var sets = UnionFind()
  for each in matches { _ = sets.union(places[each.lower], places[each.higher]) }
  sets.find(places[pair.lower]) == sets.find(places[pair.higher])
}

// A UnionFind has an entry for every number up to its highest. So it's given places among the
// members, as the documents' own numbers would make its time go with the collection.
fn places_of(members: [Int]) -> Map<Id, u32> {
  var places = Map<Id, u32>()
  for place, member in members { places[Id(member)] = u32(place) }
  places
}
