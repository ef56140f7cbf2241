// Takes back decisions, and lists those that stand. These calls are rare, so each holds every lock.
// There's a fixed number of those, however large the collection is.

import ../families { Nodes }
import ./listing
import ./node { Id }
import ./prohibitions { Pair }
import ./search { find_root }

// Returns false, and changes nothing, if the pair isn't a standing prohibition.
pub fn lift(pair: Pair) -> Bool {
  atomic Nodes {
    lower_root = find_root(pair.lower)
    if not Nodes.has_prohibition(lower_root, pair) { return false }
    higher_root = find_root(pair.higher)
    Nodes.remove_prohibition(lower_root, pair)
    Nodes.remove_prohibition(higher_root, pair)
  }

  true
}

pub fn matches_of(document: Id) -> List<Pair> {
  in_order(atomic Nodes { matches_among(listing.group_of(document)) })
}

fn matches_among(members: [Int]) -> List<Pair> {
  var matches = List<Pair>()
  for member in members {
    for higher in Nodes.partners(member) { matches.push(Pair { lower: Id(member), higher }) }
  }

  matches
}

pub fn prohibitions_of(document: Id) -> List<Pair> {
  in_order(atomic Nodes { Nodes.prohibitions(find_root(document)) })
}

fn in_order(take pairs: List<Pair>) -> List<Pair> {
  pairs.sort_by(pair => (pair.lower, pair.higher))
  pairs
}
