// Reads what would be left of some groups without some of their matches. It changes nothing, so a
// rejection can still be refused afterward. The caller holds every lock throughout.

part proof/remains_fit

import ../families { Nodes }
import ./decisions { in_order, is_in_order, matches_among, partners_fit }
import ./listing
import ./node { Id }
import ./prohibitions { Pair }
import ./search { find_root, pointers_are_current }
import ./stamps { Stamp }
import ./proof/history { Join, adoption_of, are_joined, is_history, root_of }
import ./proof/meetings

// What some groups are rebuilt from, once matches have been withdrawn from them.
pub data Remains {
  members: List<Int>,
  links: List<Pair>,
  matches: List<Pair>,

  // Each one is with the member that it names.
  prohibitions: List<(Id, Pair)>,
}

pub fn Remains.size(self) -> Size {
  @members.size + @links.size + @matches.size + @prohibitions.size
}

pub fn remains_without(withdrawn: [Pair]) -> Remains {
  claim every joins: List<Join> {
    every declared: List<Pair> {
      every matches: List<Pair> {
        if reads_are_current(joins, declared) and partners_fit(matches) {
          result.fit(withdrawn, joins, declared, matches)
        }
      }
    }
  }

  claim is_in_order(result.matches)

  roots = distinct_roots(withdrawn)
  members = members_under(roots)
  gone = Set.of(withdrawn)
  links = links_among(members).filter(link => not gone.has(link))
  others = in_order(matches_among(members).filter(pair => not gone.has(pair)))
  prohibitions = prohibitions_under(roots)

  // What's filed under the roots is filed with the members.
  prove every joins: List<Join> {
    every declared: List<Pair> {
      if reads_are_current(joins, declared) {
        are_members_under(members, roots, joins)
          and are_filed(prohibitions, declared, document => is_under(document, roots, joins))
      }
    }
  }

  prove every joins: List<Join> {
    every declared: List<Pair> {
      if reads_are_current(joins, declared) {
        are_filed(prohibitions, declared, document => members.has(document))
      }
    }
  }

  Remains { members, links, matches: others, prohibitions }
}

fn distinct_roots(matches: [Pair]) -> List<Id> {
  claim result.all_distinct(root => root)
  claim every joins: List<Join> {
    if pointers_are_current(joins) {
      are_roots(result, joins) and every document: Int {
        is_under(document, result, joins)
          == any pair in matches { are_joined(joins, document, pair.lower) }
      }
    }
  }

  var roots = Set<Id>()
  for done, pair in matches {
    invariant every joins: List<Join> {
      if pointers_are_current(joins) {
        every root: Id {
          roots.has(root)
            == any earlier in matches[..done] { root == root_of(joins, earlier.lower) }
        }
      }
    }

    invariant every joins: List<Join> {
      if pointers_are_current(joins) {
        every earlier in matches[..done] {
          any root in roots { root == root_of(joins, earlier.lower) }
        }
      }
    }

    roots.add(find_root(pair.lower))
  }

  roots.keys()
}

fn members_under(roots: [Id]) -> List<Int> {
  claim every joins: List<Join> {
    if rings_fit(joins) and are_roots(roots, joins) and roots.all_distinct(root => root) {
      are_members_under(result, roots, joins)
    }
  }

  var members = List<Int>()
  for done, root in roots {
    invariant every joins: List<Join> {
      if rings_fit(joins) and are_roots(roots, joins) and roots.all_distinct(each => each) {
        are_members_under(members, roots[..done], joins)
      }
    }

    members.append(listing.group_of(Stamp(root)))
  }

  members
}

fn links_among(members: [Int]) -> List<Pair> {
  claim every joins: List<Join> {
    if records_are_current(joins) { are_links_among(result, members, joins) }
  }

  var links = List<Pair>()
  for member in members {
    invariant every joins: List<Join> {
      if records_are_current(joins) { are_links_among(links, members, joins) }
    }

    if Nodes.merge_record(member) is some(record) {
      prove every joins: List<Join> {
        if records_are_current(joins) {
          are_links_among([Pair(record.child_end, record.parent_end)], members, joins)
        }
      } by {
        meetings.ends_met_their_roots_first(joins, member)
      }

      links.push(Pair(record.child_end, record.parent_end))
    }
  }

  links
}

fn prohibitions_under(roots: [Id]) -> List<(Id, Pair)> {
  claim every joins: List<Join> {
    every declared: List<Pair> {
      if pointers_are_current(joins)
          and prohibitions_fit(joins, declared)
          and are_roots(roots, joins) {
        are_filed(result, declared, document => is_under(document, roots, joins))
      }
    }
  }

  var filed = List<(Id, Pair)>()
  for root in roots { filed.append(prohibitions_by_member(root)) }

  filed
}

fn prohibitions_by_member(root: Id) -> List<(Id, Pair)> {
  claim every joins: List<Join> {
    every declared: List<Pair> {
      if pointers_are_current(joins)
          and prohibitions_fit(joins, declared)
          and root == root_of(joins, root) {
        are_filed(result, declared, document => is_under(document, [root], joins))
      }
    }
  }

  pairs = Nodes.prohibitions(root)
  var filed = List<(Id, Pair)>()
  for pair in pairs {
    invariant every joins: List<Join> {
      if pointers_are_current(joins) {
        every entry in filed {
          entry.0
            == if root_of(joins, entry.1.lower) == root { entry.1.lower } else { entry.1.higher }
        }
      }
    }

    filed.push((if find_root(pair.lower) == root { pair.lower } else { pair.higher }, pair))
  }

  filed
}
