// Changes groups, while other threads do the same. Each change finds two roots, locks them, and
// rechecks that they're still roots. If another thread has merged one away, the next try finds a
// higher root, so there are no more tries than the trees have levels. It also locks the two
// documents and rechecks their stamps, and starts again if either group has been rebuilt.
//
// `atomic` takes its locks in a fixed order, however the keys are given, so it can't deadlock. The
// blocks can't share a helper that takes a closure: a block that reaches the nodes through one
// takes every lock, whatever keys it names.

import ../families { Nodes }
import ./node { Id, MergeRecord }
import ./prohibitions { Pair }
import ./search { Roots, pointers_fit, separate_roots }
import ./stamps { Stamp }
import ./proof/history { Join, are_joined }

// Returns false if the two were in one group already, and fails with a prohibition that forbids it.
pub fn merge(first: Id, second: Id) -> Bool {
  claim before separate_roots(one, other) { one.was_taken(first) and other.was_taken(second) }

  // It tries until one try is accepted or refused, and that try's answer is its own.
  claim before try_merge(roots, one, other) {
    last separate_roots(one, other) returned some(found) and found == roots and not has_decided()
  }

  claim before try_add_match(one, other) {
    first != second and last separate_roots(one, other) returned none and not has_decided()
  }

  claim if fails Pair(named) { try_merge failed named } else { try_merge never failed }
  claim if succeeds {
    result == (try_merge returned true)
      and (result or first == second or try_add_match returned true)
  }

  claim never uses Nodes except [Nodes.version, separate_roots, try_merge, try_add_match]

  if first == second { return false }
  loop {
    (one, other) = (Stamp(first), Stamp(second))
    if separate_roots(one, other) is some(roots) {
      if try_merge(roots, one, other) { return true }
    } else if try_add_match(one, other) {
      return false
    }
  }
}

// Returns false, and changes nothing, if the two are in one group.
pub fn keep_apart(first: Id, second: Id) -> Bool {
  claim before separate_roots(one, other) { one.was_taken(first) and other.was_taken(second) }
  claim before try_keep_apart(roots, one, other) {
    last separate_roots(one, other) returned some(found) and found == roots
  }

  claim result == (try_keep_apart returned true)
  claim result
    or (last separate_roots(one, other) returned none
      and last stamps.are_current(one, other) returned true)

  claim never uses Nodes except [Nodes.version, separate_roots, try_keep_apart]

  loop {
    (one, other) = (Stamp(first), Stamp(second))
    if separate_roots(one, other) is some(roots) {
      if try_keep_apart(roots, one, other) { return true }
    } else if stamps.are_current(one, other) {
      return false
    }
  }
}

// The answer only counts if both stamps are still current afterward.
pub fn are_together(first: Stamp, second: Stamp) -> Bool {
  claim if result {
    were_seen_together(first.document, second.document)
  } else {
    last Roots.are_current(roots) returned true
      and were_found(roots, first.document, second.document)
  }

  claim never uses Nodes except [separate_roots, Roots.are_current]

  while separate_roots(first, second) is some(roots) {
    // No merge makes a child into a root. So if each is still a root, then both were when the
    // search ended, and they needn't be locked together.
    if roots.are_current() { return false }
  }

  true
}

// The next three return false, and change nothing, if either group has been rebuilt, or either root
// has been merged away.
internal fn try_merge(roots: Roots, first: Stamp, second: Stamp) -> Bool {
  atomic Nodes[roots.first, roots.second, first.document, second.document] {
    if not (stamps.are_current(first, second) and roots.are_current()) { return false }
    if find_clash(roots) is some(clash) { fail clash }
    join(roots, first.document, second.document)
    add_match(Pair(first.document, second.document))
  }

  true
}

internal fn try_add_match(first: Stamp, second: Stamp) -> Bool {
  atomic Nodes[first.document, second.document] {
    if not stamps.are_current(first, second) { return false }
    add_match(Pair(first.document, second.document))
  }

  true
}

internal fn try_keep_apart(roots: Roots, first: Stamp, second: Stamp) -> Bool {
  pair = Pair(first.document, second.document)
  atomic Nodes[roots.first, roots.second, first.document, second.document] {
    if not (stamps.are_current(first, second) and roots.are_current()) { return false }
    prohibit(roots, pair)
  }

  true
}

// Files a prohibition with both of its groups, whose roots must be locked.
internal fn prohibit(roots: Roots, pair: Pair) {
  Nodes.add_prohibitions(roots.first, [pair])
  Nodes.add_prohibitions(roots.second, [pair])
}

fn add_match(pair: Pair) { Nodes.add_match(pair.lower, pair.higher) }

// Returns a prohibition that lies between two groups, whose roots must be locked. It goes through
// the shorter list, so that a long one isn't searched in merge after merge.
fn find_clash(roots: Roots) -> Pair? {
  first_count = Nodes.prohibition_count(roots.first)
  second_count = Nodes.prohibition_count(roots.second)
  if first_count == 0 or second_count == 0 { return none }
  (shorter, longer) = if first_count < second_count {
    (roots.first, roots.second)
  } else {
    (roots.second, roots.first)
  }

  if Nodes.known_clash(longer, shorter) is some(clash) and Nodes.has_prohibition(shorter, clash) {
    return clash
  }

  Nodes.find_clash(longer, shorter, Nodes.prohibitions(shorter))
}

// Puts the smaller group under the larger, and both roots must be locked. Prohibitions don't count
// toward a group's size, as lifting them would then leave a tree that's too deep.
internal fn join(roots: Roots, first: Id, second: Id) {
  if Nodes.members(roots.first).size < Nodes.members(roots.second).size {
    attach(roots.first, roots.second, first, second)
  } else {
    attach(roots.second, roots.first, second, first)
  }
}

fn attach(child: Id, parent: Id, child_end: Id, parent_end: Id) {
  pairs = Nodes.prohibitions(child)
  if not pairs.is_empty() { Nodes.add_prohibitions(parent, pairs) }

  parent_members = Nodes.members(parent)
  child_members = Nodes.members(child)
  size = parent_members.size + child_members.size
  record = MergeRecord { parent, child_end, parent_end, size }
  Nodes.adopt(parent, child_members)
  Nodes.become_child(child, record, parent_members.after_root)
}

// ## Terms for the claims

spec fn has_decided() -> Bool {
  try_merge returned true or try_merge failed _ or try_add_match returned true
}

spec fn were_found(roots: Roots, first: Id, second: Id) -> Bool {
  every joins: List<Join> {
    if pointers_fit(joins) { roots.stand_for(first, second, joins) }
  }
}

spec fn were_seen_together(first: Id, second: Id) -> Bool {
  every joins: List<Join> {
    if pointers_fit(joins) { are_joined(joins, first, second) }
  }
}
