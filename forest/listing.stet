// Lists groups as they were at one moment, while other threads go on merging.

import ./node { Id, Nodes }

// Returns the members of a document's group, in ascending order, holding one lock at a time.
//
// A merge only changes a ring at its root, and the walk passes just one node that's a root as it's
// read. So it finds exactly the ring of that moment, whatever is merged before or after.
pub fn group_of(document: Id) -> List<Int> {
  var found: List<Int> = [document], at = Nodes.next_member(document)
  while at != document {
    found.push(at)
    at = Nodes.next_member(at)
  }

  found.sort_by_int(member => member)
  found
}

// Returns every group. Other threads wait while the pointers are copied, but not for the rest.
pub fn groups(document_count: Size) -> List<List<Int>> {
  group_by_root(atomic Nodes { List.filled_by(document_count, at => Nodes.toward_root(at)) })
}

// Each document points toward its root, and a root points at itself. The groups come out in the
// order of their lowest members, and each is in ascending order.
fn group_by_root(take pointers: List<Id>) -> List<List<Int>> {
  var roots = pointers
  for document in 0..roots.size {
    var root = roots[document]
    while roots[root] != root { root = roots[root] }
    roots[document] = root
  }

  var found = List<List<Int>>(), position_by_root = List<u32?>.filled(roots.size, none)
  for document, root in roots {
    if position_by_root[root] is some(position) {
      found[position].push(document)
    } else {
      position_by_root[root] = u32(found.size)
      found.push([document])
    }
  }

  found
}
