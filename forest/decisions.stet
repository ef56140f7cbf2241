// Lists the matches and prohibitions that stand in a group. These calls only read, but hold every
// lock so that each list is of one moment.

import ../families { Nodes }
import ./listing
import ./node { Id }
import ./prohibitions { Pair }
import ./search { find_root, pointers_are_current }
import ./stamps { Stamp }
import ./turns { with_every_lock }
import ./proof/history { Join, root_of }

pub fn matches_of(document: Id) -> List<Pair> {
  claim is_in_order(result)
  claim last listing.group_of(stamp) returned members
    and stamp.was_taken(document)
    and every matches: List<Pair> {
      if partners_fit(matches) {
        every pair: Pair {
          result.has(pair) == (matches.has(pair) and members.has(pair.lower))
        }
      }
    }

  claim never uses Nodes except [
    turns.wait_for_locks,
    Nodes.version,
    listing.group_of,
    Nodes.partners,
  ]

  in_order(listed_with_every_lock(() => matches_among(listing.group_of(Stamp(document)))))
}

pub fn prohibitions_of(document: Id) -> List<Pair> {
  claim is_in_order(result)
  claim last Nodes.prohibitions(root) returned pairs
    and is_permutation(result, pairs)
    and every joins: List<Join> {
      if pointers_are_current(joins) { root == root_of(joins, document) }
    }

  claim never uses Nodes except [turns.wait_for_locks, find_root, Nodes.prohibitions]

  in_order(listed_with_every_lock(() => Nodes.prohibitions(find_root(document))))
}

fn listed_with_every_lock(list: fn() -> List<Pair>) -> List<Pair> {
  with_every_lock((edit work) => {
    pairs = list()
    work += pairs.size
    pairs
  })
}

pub fn matches_among(members: [Int]) -> List<Pair> {
  claim every matches: List<Pair> {
    if partners_fit(matches) {
      every pair: Pair {
        result.has(pair) == (matches.has(pair) and members.has(pair.lower))
      }
    }
  }

  var found = List<Pair>()
  for member in members {
    lower = Id(member)
    found.append(Nodes.partners(member).map(higher => Pair { lower, higher }))
  }

  found
}

pub fn in_order(take pairs: List<Pair>) -> List<Pair> {
  claim is_permutation(result, old pairs) and is_in_order(result)

  pairs.sort_by(pair => (pair.lower, pair.higher))
  pairs
}

// ## Terms for the claims

// Each list of partners that has been read has just its document's share of these matches.
pub spec fn partners_fit(matches: [Pair]) -> Bool {
  every Nodes.partners(lower) returned partners {
    every pair: Pair {
      pair.lower != lower or partners.has(pair.higher) == matches.has(pair)
    }
  }
}

pub spec fn is_in_order(pairs: [Pair]) -> Bool {
  every at in 1..pairs.size {
    pairs[at - 1].lower < pairs[at].lower
      or (pairs[at - 1].lower == pairs[at].lower and pairs[at - 1].higher <= pairs[at].higher)
  }
}
