// What the remains of some groups should hold, and what the reads behind them have to answer. This
// is only for proofs.

part of remains

// Whether these are the remains of some withdrawn matches' groups. `matches` may still have those.
pub spec fn Remains.fit(
  self,
  withdrawn: [Pair],
  joins: [Join],
  declared: [Pair],
  matches: [Pair],
) -> Bool {
  (every document: Int {
    @members.has(document) == any pair in withdrawn { are_joined(joins, document, pair.lower) }
  })
    and @members.all_distinct(member => member)
    and (every link in @links {
      not withdrawn.has(link) and @members.has(link.lower) and link.is_link(joins)
    })
    and (every pair: Pair {
      @matches.has(pair)
        == (matches.has(pair) and not withdrawn.has(pair) and @members.has(pair.lower))
    })
    and are_filed(@prohibitions, declared, document => @members.has(document))
}

spec fn are_roots(roots: [Id], joins: [Join]) -> Bool {
  every root in roots { root == root_of(joins, root) }
}

spec fn is_under(document: Int, roots: [Id], joins: [Join]) -> Bool {
  any root in roots { root == root_of(joins, document) }
}

spec fn are_members_under(members: [Int], roots: [Id], joins: [Join]) -> Bool {
  members.all_distinct(member => member)
    and every document: Int { members.has(document) == is_under(document, roots, joins) }
}

spec fn are_links_among(links: [Pair], members: [Int], joins: [Join]) -> Bool {
  every link in links {
    link.is_link(joins) and any member in members { are_joined(joins, link.lower, member) }
  }
}

// Whether each prohibition is listed with each member that it names, and nothing else is listed.
spec fn are_filed(filed: [(Id, Pair)], declared: [Pair], is_member: fn(Int) -> Bool) -> Bool {
  (every entry in filed {
    declared.has(entry.1)
      and (entry.0 == entry.1.lower or entry.0 == entry.1.higher)
      and is_member(entry.0)
  })
    and every pair in declared {
      (not is_member(pair.lower) or filed.has((pair.lower, pair)))
        and (not is_member(pair.higher) or filed.has((pair.higher, pair)))
    }
}

// Nothing has changed since the first read, and each answer is the one that proved.stet gives.
spec fn reads_are_current(joins: [Join], declared: [Pair]) -> Bool {
  pointers_are_current(joins)
    and records_are_current(joins)
    and prohibitions_fit(joins, declared)
    and rings_fit(joins)
}

spec fn rings_fit(joins: [Join]) -> Bool {
  every Stamp.new(_) returned stamp { listing.ring_fits(joins, stamp) }
}

spec fn records_are_current(joins: [Join]) -> Bool {
  is_history(joins)
    and every Nodes.merge_record(at) returned record {
      if record is some(found) { found.fits(at, joins) } else { adoption_of(joins, at) is none }
    }
}

spec fn prohibitions_fit(joins: [Join], declared: [Pair]) -> Bool {
  (every pair in declared { not are_joined(joins, pair.lower, pair.higher) })
    and every Nodes.prohibitions(root) returned pairs {
      every pair: Pair {
        pairs.has(pair) == (declared.has(pair) and pair.touches(joins, root))
      }
    }
}
