// Lists groups as they were at one moment, while other threads go on merging.

import ../families { Nodes }
import ./node { Id }
import ./stamps { Stamp }
import ./turns { with_every_lock }
import ./proof/history { Join, are_joined, group_size, is_history, root_of }
import ./proof/rings

// Returns the members of a document's group, in ascending order, holding one lock at a time.
//
// A merge only changes a ring at its root, and the walk passes just one node that's a root as it's
// read. So it finds exactly the ring of that moment, whatever is merged before or after. The
// answer only counts if the stamp is still current afterward.
pub fn group_of(stamp: Stamp) -> List<Int> {
  spec document = stamp.document

  claim every joins: List<Join> {
    if ring_fits(joins, stamp) {
      (every other: Int { result.has(other) == are_joined(joins, other, document) })
        and every at in 1..result.size { result[at - 1] < result[at] }
    }
  }

  claim never uses Nodes except [Nodes.next_member, Nodes.version]

  var found: List<Int> = [stamp.document], at = Nodes.next_member(stamp.document)
  while at != stamp.document {
    invariant every joins: List<Join> {
      if ring_fits(joins, stamp) { has_walked(joins, found, document, at) }
    }

    // After a split, the walk could be in a ring that never comes back to the start.
    if found.size.is_power_of_two() and not stamp.is_current() { break }
    found.push(at)
    at = Nodes.next_member(at)
  }

  found.sort_by_int(member => member)
  found
}

// Returns every group. Other threads wait while the pointers are copied, but not for the rest.
pub fn groups(document_count: Size) -> List<List<Int>> {
  claim lists_each_once(result, document_count) and is_in_order(result)
  claim last copy_pointers returned pointers and every joins: List<Join> {
    if point_toward_roots(pointers, joins) { lists_by_group(result, joins) }
  }

  claim never uses Nodes except [turns.wait_for_locks, Nodes.toward_root]

  group_by_root(with_every_lock((edit work) => {
    work += document_count
    copy_pointers(document_count)
  }))
}

internal fn copy_pointers(document_count: Size) -> List<Id> {
  List.filled_by(document_count, at => Nodes.toward_root(at))
}

fn group_by_root(take pointers: List<Id>) -> List<List<Int>> {
  claim lists_each_once(result, pointers.size) and is_in_order(result)
  claim every joins: List<Join> {
    if point_toward_roots(pointers, joins) { lists_by_group(result, joins) }
  }

  gather(follow_to_roots(pointers))
}

fn follow_to_roots(take pointers: List<Id>) -> List<Id> {
  claim result.size == pointers.size
  claim every joins: List<Join> {
    if point_toward_roots(pointers, joins) {
      every document, root in result { root == root_of(joins, document) }
    }
  }

  var roots = pointers
  for document in 0..roots.size {
    // The documents that are done point straight at their roots.
    invariant every joins: List<Join> {
      if point_toward_roots(old pointers, joins) {
        point_toward_roots(roots, joins)
          and every done in 0..document { roots[done] == root_of(joins, done) }
      }
    }

    var root = roots[document]
    while roots[root] != root {
      invariant every joins: List<Join> {
        if point_toward_roots(roots, joins) { are_joined(joins, document, root) }
      }

      root = roots[root]
    }

    roots[document] = root
  }

  roots
}

// Makes a list of the documents that have each root.
fn gather(roots: [Id]) -> List<List<Int>> {
  claim lists_each_once(result, roots.size) and is_in_order(result)
  claim every g, group in result {
    every h, other in result {
      every member in group {
        every other_member in other { (roots.get(member) == roots.get(other_member)) == (g == h) }
      }
    }
  }

  var found = List<List<Int>>(), position_by_root = List<u32?>.filled(roots.size, none)
  for document, root in roots {
    invariant every g, group in found {
      every member in group {
        0 <= member < document
          and roots[member] < roots.size
          and position_by_root[roots[member]] is some(position)
          and position == g
      }
    }

    invariant every r, slot in position_by_root {
      if slot is some(position) { position < found.size and roots[found[position][0]] == r }
    }

    if position_by_root[root] is some(position) {
      found[position].push(document)
    } else {
      position_by_root[root] = u32(found.size)
      found.push([document])
    }
  }

  found
}

// ## Terms for the claims

// Each next member that has been read is the one that these merges leave, and the group hasn't been
// rebuilt.
pub spec fn ring_fits(joins: [Join], stamp: Stamp) -> Bool {
  is_history(joins)
    and (every Nodes.next_member(at) returned next { rings.is_next(joins, next, at) })
    and every Nodes.version(at) returned version {
      at != stamp.document or version == stamp.version
    }
}

// Whether `found` has just the members from `start` round to `at`, in that order.
spec fn has_walked(joins: [Join], found: [Int], start: Int, at: Int) -> Bool {
  are_joined(joins, at, start)
    and found.size
      == (if at == start { group_size(joins, start) } else { rings.distance(joins, start, at) })
    and (every steps, member in found {
      are_joined(joins, member, start) and rings.distance(joins, start, member) == steps
    })
    and every other: Int {
      if are_joined(joins, other, start) and rings.distance(joins, start, other) < found.size {
        found.has(other)
      }
    }
}

// Each document points at a member of its group, and only a root points at itself.
pub spec fn point_toward_roots(pointers: [Id], joins: [Join]) -> Bool {
  every document, pointer in pointers {
    are_joined(joins, document, pointer)
      and (pointer != document or root_of(joins, document) == document)
  }
}

// Each of the documents is listed exactly once, and nothing else is.
pub spec fn lists_each_once(listed: [List<Int>], document_count: Int) -> Bool {
  (every document in 0..document_count {
    any group in listed { group.has(document) }
  })
    and (every group in listed {
      every member in group { 0 <= member < document_count }
    })
    and every g, group in listed {
      every h, other in listed {
        every i, member in group {
          every j, other_member in other { member != other_member or (g == h and i == j) }
        }
      }
    }
}

// Two documents are listed together just when the merges have joined them.
pub spec fn lists_by_group(listed: [List<Int>], joins: [Join]) -> Bool {
  every g, group in listed {
    every h, other in listed {
      every member in group {
        every other_member in other { are_joined(joins, member, other_member) == (g == h) }
      }
    }
  }
}

// Each group is in ascending order, and the groups are in the order of their lowest members.
pub spec fn is_in_order(listed: [List<Int>]) -> Bool {
  (every group in listed {
    group.size > 0 and every j in 0..group.size {
      every i in 0..j { group[i] < group[j] }
    }
  }) and every g in 1..listed.size { listed[g - 1][0] < listed[g][0] }
}
