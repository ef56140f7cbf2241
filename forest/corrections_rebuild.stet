// A forest can't undo a merge. So when a link is withdrawn, its group is taken apart and joined up
// again. The caller holds every lock throughout.

part of corrections

// What some groups are rebuilt from, once matches have been withdrawn from them.
internal data Remains {
  members: List<Int>,
  links: List<Pair>,
  matches: List<Pair>,

  // Each one is with the member that it names.
  prohibitions: List<(Id, Pair)>,
}

fn Remains.size(self) -> Size {
  @members.size + @links.size + @matches.size + @prohibitions.size
}

// The other links go first, so that they all stay links. The first match that bridges each gap then
// closes it.
fn rebuild(remains: Remains) {
  spec pairs = remains.links + remains.matches

  // It has the stages that proof/plain_rebuild.stet is about, in the same order.
  claim before file_all(_) { detach_all(remains.members) returned _ }
  claim before rejoin(_) { file_all(remains.prohibitions) returned _ }
  claim detach_all.calls.size == 1 and detach_all(remains.members) called
  claim file_all.calls.size == 1 and file_all(remains.prohibitions) called
  claim before rejoin(pair) { pairs.get(rejoin.calls.size) == pair }
  claim rejoin.calls.size == pairs.size
  claim never uses Nodes except [detach_all, file_all, rejoin]

  detach_all(remains.members)
  file_all(remains.prohibitions)
  for pair in remains.links + remains.matches { rejoin(pair) }
}

internal fn detach_all(members: [Int]) {
  for member in members { Nodes.detach(member) }
}

internal fn file_all(prohibitions: [(Id, Pair)]) {
  for (member, pair) in prohibitions { Nodes.add_prohibitions(member, [pair]) }
}

// No prohibition can be in the way, as the two were in one group.
fn rejoin(pair: Pair) {
  claim before forest.join(roots, first, second) {
    last roots_of(pair) returned roots and first == pair.lower and second == pair.higher
  }

  claim last roots_of(pair) returned roots
    and forest.join.calls.size == if roots.first == roots.second { 0 } else { 1 }
  claim never uses Nodes except [roots_of, forest.join]

  roots = roots_of(pair)
  if roots.first != roots.second { forest.join(roots, pair.lower, pair.higher) }
}

fn remains_without(withdrawn: [Pair]) -> Remains {
  claim every joins: List<Join> {
    every declared: List<Pair> {
      every matches: List<Pair> {
        if reads_fit(joins, declared) and partners_fit(matches) {
          result.fit(withdrawn, joins, declared, matches)
        }
      }
    }
  }

  claim is_in_order(result.matches)

  roots = distinct_roots(withdrawn)
  members = members_under(roots)
  gone = Set.of(withdrawn)
  links = links_among(members).filter(link => not gone.has(link))
  others = in_order(matches_among(members).filter(pair => not gone.has(pair)))
  prohibitions = prohibitions_under(roots)

  // What's filed under the roots is filed with the members.
  prove every joins: List<Join> {
    every declared: List<Pair> {
      if reads_fit(joins, declared) {
        are_members_under(members, roots, joins) and are_filed(prohibitions, roots, joins, declared)
      }
    }
  }

  prove every joins: List<Join> {
    every declared: List<Pair> {
      if reads_fit(joins, declared) { are_filed_with(prohibitions, members, declared) }
    }
  }

  Remains { members, links, matches: others, prohibitions }
}

fn distinct_roots(matches: [Pair]) -> List<Id> {
  claim result.all_distinct(root => root)
  claim every joins: List<Join> {
    if pointers_are_current(joins) {
      are_roots(result, joins) and every document: Int {
        is_under(document, result, joins)
          == any pair in matches { are_joined(joins, document, pair.lower) }
      }
    }
  }

  var roots = Set<Id>()
  for done, pair in matches {
    invariant every joins: List<Join> {
      if pointers_are_current(joins) {
        every root: Id {
          roots.has(root)
            == any earlier in matches[..done] { root == root_of(joins, earlier.lower) }
        }
      }
    }

    invariant every joins: List<Join> {
      if pointers_are_current(joins) {
        every earlier in matches[..done] {
          any root in roots { root == root_of(joins, earlier.lower) }
        }
      }
    }

    roots.add(find_root(pair.lower))
  }

  roots.keys()
}

spec fn are_roots(roots: [Id], joins: [Join]) -> Bool {
  every root in roots { root == root_of(joins, root) }
}

spec fn is_under(document: Int, roots: [Id], joins: [Join]) -> Bool {
  any root in roots { root == root_of(joins, document) }
}

fn members_under(roots: [Id]) -> List<Int> {
  claim every joins: List<Join> {
    if rings_fit(joins) and are_roots(roots, joins) and roots.all_distinct(root => root) {
      are_members_under(result, roots, joins)
    }
  }

  var members = List<Int>()
  for done, root in roots {
    invariant every joins: List<Join> {
      if rings_fit(joins) and are_roots(roots, joins) and roots.all_distinct(each => each) {
        are_members_under(members, roots[..done], joins)
      }
    }

    members.append(listing.group_of(Stamp(root)))
  }

  members
}

spec fn are_members_under(members: [Int], roots: [Id], joins: [Join]) -> Bool {
  members.all_distinct(member => member)
    and every document: Int { members.has(document) == is_under(document, roots, joins) }
}

fn prohibitions_under(roots: [Id]) -> List<(Id, Pair)> {
  claim every joins: List<Join> {
    every declared: List<Pair> {
      if pointers_are_current(joins)
          and prohibitions_fit(joins, declared)
          and are_roots(roots, joins) {
        are_filed(result, roots, joins, declared)
      }
    }
  }

  var filed = List<(Id, Pair)>()
  for root in roots { filed.append(prohibitions_by_member(root)) }

  filed
}

fn links_among(members: [Int]) -> List<Pair> {
  claim every joins: List<Join> {
    if records_are_current(joins) { are_links_among(result, members, joins) }
  }

  var links = List<Pair>()
  for member in members {
    invariant every joins: List<Join> {
      if records_are_current(joins) { are_links_among(links, members, joins) }
    }

    if Nodes.merge_record(member) is some(record) {
      prove every joins: List<Join> {
        if records_are_current(joins) {
          are_links_among([Pair(record.child_end, record.parent_end)], members, joins)
        }
      } by {
        meetings.ends_met_their_roots_first(joins, member)
      }

      links.push(Pair(record.child_end, record.parent_end))
    }
  }

  links
}

spec fn are_links_among(links: [Pair], members: [Int], joins: [Join]) -> Bool {
  every link in links {
    link.is_link(joins) and any member in members { are_joined(joins, link.lower, member) }
  }
}

fn prohibitions_by_member(root: Id) -> List<(Id, Pair)> {
  claim every joins: List<Join> {
    every declared: List<Pair> {
      if pointers_are_current(joins)
          and prohibitions_fit(joins, declared)
          and root == root_of(joins, root) {
        are_filed(result, [root], joins, declared)
      }
    }
  }

  pairs = Nodes.prohibitions(root)
  var filed = List<(Id, Pair)>()
  for pair in pairs {
    invariant every joins: List<Join> {
      if pointers_are_current(joins) {
        every entry in filed {
          entry.0
            == if root_of(joins, entry.1.lower) == root { entry.1.lower } else { entry.1.higher }
        }
      }
    }

    filed.push((if find_root(pair.lower) == root { pair.lower } else { pair.higher }, pair))
  }

  filed
}

// Whether these are the remains of some withdrawn matches' groups. `matches` may still have those.
internal spec fn Remains.fit(
  self,
  withdrawn: [Pair],
  joins: [Join],
  declared: [Pair],
  matches: [Pair],
) -> Bool {
  (every document: Int {
    @members.has(document) == any pair in withdrawn { are_joined(joins, document, pair.lower) }
  })
    and @members.all_distinct(member => member)
    and (every link in @links {
      not withdrawn.has(link) and @members.has(link.lower) and link.is_link(joins)
    })
    and (every pair: Pair {
      @matches.has(pair)
        == (matches.has(pair) and not withdrawn.has(pair) and @members.has(pair.lower))
    })
    and are_filed_with(@prohibitions, @members, declared)
}

// Whether each prohibition is listed with each of these members that it names, and no other is.
internal spec fn are_filed_with(filed: [(Id, Pair)], members: [Int], declared: [Pair]) -> Bool {
  (every entry in filed {
    declared.has(entry.1)
      and (entry.0 == entry.1.lower or entry.0 == entry.1.higher)
      and members.has(entry.0)
  })
    and every pair in declared {
      (not members.has(pair.lower) or filed.has((pair.lower, pair)))
        and (not members.has(pair.higher) or filed.has((pair.higher, pair)))
    }
}

// The same, for the members under some roots.
spec fn are_filed(filed: [(Id, Pair)], roots: [Id], joins: [Join], declared: [Pair]) -> Bool {
  (every entry in filed {
    declared.has(entry.1)
      and (entry.0 == entry.1.lower or entry.0 == entry.1.higher)
      and is_under(entry.0, roots, joins)
  })
    and every pair in declared {
      (not is_under(pair.lower, roots, joins) or filed.has((pair.lower, pair)))
        and (not is_under(pair.higher, roots, joins) or filed.has((pair.higher, pair)))
    }
}

// Nothing has changed since the first read, and each answer is the one that proved.stet gives.
spec fn reads_fit(joins: [Join], declared: [Pair]) -> Bool {
  pointers_are_current(joins)
    and records_are_current(joins)
    and prohibitions_fit(joins, declared)
    and rings_fit(joins)
}

spec fn rings_fit(joins: [Join]) -> Bool {
  every Stamp.new(_) returned stamp { listing.ring_fits(joins, stamp) }
}

spec fn records_are_current(joins: [Join]) -> Bool {
  is_history(joins)
    and every Nodes.merge_record(at) returned record {
      if record is some(found) { found.fits(at, joins) } else { adoption_of(joins, at) is none }
    }
}

spec fn prohibitions_fit(joins: [Join], declared: [Pair]) -> Bool {
  (every pair in declared { not are_joined(joins, pair.lower, pair.higher) })
    and every Nodes.prohibitions(root) returned pairs {
      every pair: Pair {
        pairs.has(pair) == (declared.has(pair) and pair.touches(joins, root))
      }
    }
}
