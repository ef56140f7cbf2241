// Takes back decisions, and lists those that stand. These calls are rare, so each holds every lock.
// There's a fixed number of those, however large the collection is.

import ../families { Nodes }
import ./chains
import ./forest
import ./listing
import ./node { Id }
import ./prohibitions { Pair }
import ./search { Roots, find_root }
import ./stamps { Stamp }

pub type Withdrawn = split | still_together

// Returns none, and changes nothing, if the pair isn't a standing match.
pub fn withdraw(pair: Pair) -> Withdrawn? {
  atomic Nodes {
    if not Nodes.has_match(pair.lower, pair.higher) { return none }
    Nodes.remove_match(pair.lower, pair.higher)
    if not chains.is_link(pair) { return :still_together }
    rebuild_without(pair)
    if find_root(pair.lower) == find_root(pair.higher) { :still_together } else { :split }
  }
}

// A forest can't undo a merge, so this takes a group apart and joins it up again. Its other links
// go first, so that they all stay links. The first match that bridges the gap then closes it.
fn rebuild_without(withdrawn: Pair) {
  members = listing.group_of(Stamp(withdrawn.lower))
  links = links_among(members).filter(link => link != withdrawn)
  take_apart(members, prohibitions_by_member(find_root(withdrawn.lower)))
  for pair in links + in_order(matches_among(members)) { rejoin(pair) }
}

fn links_among(members: [Int]) -> List<Pair> {
  var links = List<Pair>()
  for member in members {
    if Nodes.merge_record(member) is some(record) {
      links.push(Pair(record.child_end, record.parent_end))
    }
  }

  links
}

// Returns each of a group's prohibitions, with the member that it names.
fn prohibitions_by_member(root: Id) -> List<(Id, Pair)> {
  Nodes.prohibitions(root).map(pair => {
    (if find_root(pair.lower) == root { pair.lower } else { pair.higher }, pair)
  })
}

fn take_apart(members: [Int], prohibitions: [(Id, Pair)]) {
  for member in members { Nodes.detach(member) }
  for (member, pair) in prohibitions { Nodes.add_prohibitions(member, [pair]) }
}

// No prohibition can be in the way, as the two were in one group.
fn rejoin(pair: Pair) {
  roots = Roots { first: find_root(pair.lower), second: find_root(pair.higher) }
  if roots.first != roots.second { forest.join(roots, pair.lower, pair.higher) }
}

// Returns false, and changes nothing, if the pair isn't a standing prohibition.
pub fn lift(pair: Pair) -> Bool {
  atomic Nodes {
    lower_root = find_root(pair.lower)
    if not Nodes.has_prohibition(lower_root, pair) { return false }
    higher_root = find_root(pair.higher)
    Nodes.remove_prohibition(lower_root, pair)
    Nodes.remove_prohibition(higher_root, pair)
  }

  true
}

pub fn matches_of(document: Id) -> List<Pair> {
  in_order(atomic Nodes { matches_among(listing.group_of(Stamp(document))) })
}

fn matches_among(members: [Int]) -> List<Pair> {
  var matches = List<Pair>()
  for member in members {
    for higher in Nodes.partners(member) { matches.push(Pair { lower: Id(member), higher }) }
  }

  matches
}

pub fn prohibitions_of(document: Id) -> List<Pair> {
  in_order(atomic Nodes { Nodes.prohibitions(find_root(document)) })
}

fn in_order(take pairs: List<Pair>) -> List<Pair> {
  pairs.sort_by(pair => (pair.lower, pair.higher))
  pairs
}
