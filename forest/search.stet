// Finds roots. A search holds one lock at a time, so what it finds may be out of date at once.

import ../families { Nodes }
import ./node { Id, Version }
import ./prohibitions { Pair }
import ./stamps { Stamp }
import ./proof/history { Join, are_joined, is_above, root_of }

// Two documents' roots, as they were last seen.
pub data Roots { first: Id, second: Id }

// A walk from a document toward its root.
type Climb { start: Id, at: Id, steps: Int = 0, is_at_root: Bool = false }

fn is_root(document: Id) -> Bool { Nodes.toward_root(document) == document }

// For callers that hold every lock, so that the root can't be merged away.
pub fn find_root(document: Id) -> Id {
  claim every joins: List<Join> {
    if pointers_are_current(joins) { result == root_of(joins, document) }
  }

  claim never uses Nodes except [Nodes.toward_root]

  var climb = Climb(document)
  while not climb.is_at_root {
    invariant every joins: List<Join> {
      if pointers_are_current(joins) {
        are_joined(joins, climb.at, document)
          and (not climb.is_at_root or climb.at == root_of(joins, document))
      }
    }

    climb.step()
  }

  climb.at
}

pub fn Roots.are_current(self) -> Bool {
  claim if result { was_a_root(@first) and was_a_root(@second) }

  is_root(@first) and is_root(@second)
}

// Returns none if the documents are in one group. Either answer needs the stamps to be rechecked.
pub fn separate_roots(first: Stamp, second: Stamp) -> Roots? {
  claim every joins: List<Join> {
    if pointers_fit(joins) {
      if result is some(roots) {
        roots.stand_for(first.document, second.document, joins)
      } else {
        are_joined(joins, first.document, second.document)
      }
    }
  }

  claim if result is some(roots) { was_a_root(roots.first) and was_a_root(roots.second) }

  // A shortcut never leads to another group, or round in a circle, even if the other document's
  // group has been rebuilt.
  claim before Nodes.set_shortcut(document, version, upper) {
    [first, second].any(stamp => stamp.document == document and stamp.version == version)
      and every joins: List<Join> {
        if own_pointers_fit(joins, document) { is_above(joins, upper, document) }
      }
  }

  claim never uses Nodes except [Nodes.toward_root, Nodes.set_shortcut]

  (one, other) = climb_in_turn(first.document, second.document)
  one.leave_shortcut(first.version)
  other.leave_shortcut(second.version)
  if one.at == other.at { none } else { Roots { first: one.at, second: other.at } }
}

// The climbs take turns, and stop where they meet. So members of one large group seldom have to
// read its root, whose lock every thread would want.
fn climb_in_turn(first: Id, second: Id) -> (Climb, Climb) {
  claim result.0.start == first and result.1.start == second
  claim result.0.at == result.1.at or (was_a_root(result.0.at) and was_a_root(result.1.at))
  claim every joins: List<Join> { result.0.has_risen(joins) and result.1.has_risen(joins) }

  var one = Climb(first), other = Climb(second)
  while one.at != other.at and not (one.is_at_root and other.is_at_root) {
    invariant if one.is_at_root { was_a_root(one.at) }
    invariant if other.is_at_root { was_a_root(other.at) }

    // Each climb is still in its own group, and above where it began once it has moved.
    invariant every joins: List<Join> { one.has_risen(joins) and other.has_risen(joins) }

    one.step()
    if one.at != other.at { other.step() }
  }

  (one, other)
}

fn Climb.new(start: Id) -> Climb { Climb { start, at: start } }

fn Climb.step(edit self) {
  if @is_at_root { return }
  above = Nodes.toward_root(@at)
  if above == @at {
    @is_at_root = true
  } else {
    @at = above
    @steps += 1
  }
}

fn Climb.leave_shortcut(self, version: Version) {
  if @steps > 1 { Nodes.set_shortcut(@start, version, @at) }
}

// ## Terms for the claims

// Each pointer that has been read leads toward its root, as these merges leave it. Only a rebuild
// can make that false, since later merges keep a document above those that it was above.
pub spec fn pointers_fit(joins: [Join]) -> Bool {
  every Nodes.toward_root(document) returned upper { is_at_or_above(joins, upper, document) }
}

// The same, for just the pointers in one document's group.
spec fn own_pointers_fit(joins: [Join], member: Int) -> Bool {
  every Nodes.toward_root(document) returned upper {
    not are_joined(joins, document, member) or is_at_or_above(joins, upper, document)
  }
}

spec fn is_at_or_above(joins: [Join], upper: Int, document: Int) -> Bool {
  upper == document or is_above(joins, upper, document)
}

spec fn was_a_root(document: Id) -> Bool { Nodes.toward_root(document) returned document }

// Each pointer that has been read is as these merges leave it, and none has been made since.
pub spec fn pointers_are_current(joins: [Join]) -> Bool {
  every Nodes.toward_root(document) returned upper {
    are_joined(joins, upper, document)
      and (upper != document or root_of(joins, document) == document)
  }
}

// All that a thread can know of the roots that it found, once other threads have had a turn.
pub spec fn Roots.stand_for(self, first: Id, second: Id, joins: [Join]) -> Bool {
  @first != @second and are_joined(joins, @first, first) and are_joined(joins, @second, second)
}

pub spec fn Roots.are_of(self, pair: Pair, joins: [Join]) -> Bool {
  @first == root_of(joins, pair.lower) and @second == root_of(joins, pair.higher)
}

spec fn Climb.has_risen(self, joins: [Join]) -> Bool {
  if own_pointers_fit(joins, @start) {
    if @steps == 0 { @at == @start } else { @steps > 0 and is_above(joins, @at, @start) }
  }
}
