// Tells whether some matches lead from one document to another, without touching the forest.

import graph { UnionFind }
import ./node { Id }
import ./prohibitions { Pair }

// Whether the matches lead from one of a pair to the other. `members` has all of their documents,
// in ascending order.
pub fn connect(matches: [Pair], pair: Pair, members: [Int]) -> Bool {
  var sets = UnionFind()
  for each in matches {
    _ = sets.union(place_of(each.lower, members), place_of(each.higher, members))
  }

  sets.find(place_of(pair.lower, members)) == sets.find(place_of(pair.higher, members))
}

// A UnionFind has an entry for every number up to its highest. So it's given places among the
// members, as the documents' own numbers would make its time go with the collection.
fn place_of(document: Id, members: [Int]) -> Size {
  members.partition_point(member => member < document)
}
