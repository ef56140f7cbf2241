// Finds roots. A search holds one lock at a time, so what it finds may be out of date at once.

import ./node { Id, Nodes }

// Two documents' roots, as they were last seen.
pub data Roots { first: Id, second: Id }

// A walk from a document toward its root.
type Climb { start: Id, at: Id, steps: Int = 0, is_at_root: Bool = false }

fn is_root(document: Id) -> Bool { Nodes.toward_root(document) == document }

pub fn Roots.are_current(self) -> Bool { is_root(@first) and is_root(@second) }

// Returns none if the documents are in one group. That needs no recheck, since groups never split.
pub fn separate_roots(first: Id, second: Id) -> Roots? {
  // The climbs take turns, and stop where they meet. So members of one large group seldom have to
  // read its root, whose lock every thread would want.
  var one = Climb(first), other = Climb(second)
  while one.at != other.at and not (one.is_at_root and other.is_at_root) {
    one.step()
    if one.at != other.at { other.step() }
  }

  one.leave_shortcut()
  other.leave_shortcut()
  if one.at == other.at { none } else { Roots { first: one.at, second: other.at } }
}

fn Climb.new(start: Id) -> Climb { Climb { start, at: start } }

fn Climb.step(edit self) {
  if @is_at_root { return }
  above = Nodes.toward_root(@at)
  if above == @at {
    @is_at_root = true
  } else {
    @at = above
    @steps += 1
  }
}

fn Climb.leave_shortcut(self) {
  if @steps > 1 { Nodes.set_shortcut(@start, @at) }
}
