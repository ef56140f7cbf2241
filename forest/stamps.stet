// Tells a call whether a withdrawal or a rejection has rebuilt a group while it was reading.
//
// Merges undo nothing, so a call can read a group's nodes one lock at a time. A rebuild undoes a
// lot, but it gives every member a new version. So if a document still has the version that it had
// when the call began, all that the call has read of that document's group still holds.

import ../families { Nodes }
import ./node { Id, Version }
import ./turns { Turn }

// A document, and the version that it had before its group was read.
pub data Stamp { document: Id, version: Version }

pub fn Stamp.new(document: Id) -> Stamp { Stamp { document, version: Nodes.version(document) } }

// Whether a stamp was taken from this document's node.
pub spec fn Stamp.was_taken(self, asked: Int) -> Bool {
  @document == asked
    and any Nodes.version(at) returned version { at == asked and version == @version }
}

pub fn Stamp.is_current(self) -> Bool {
  claim last Nodes.version(@document) returned version and result == (version == @version)

  Nodes.version(@document) == @version
}

pub fn are_current(first: Stamp, second: Stamp) -> Bool {
  claim result == (Stamp.is_current never returned false)
  claim if result {
    Stamp.is_current(first) returned true and Stamp.is_current(second) returned true
  }

  first.is_current() and second.is_current()
}

// Runs `read` on two documents' groups, and runs it again if either was rebuilt meanwhile. The
// second try holds every lock, or a run of rebuilds could keep a long read from ever finishing.
pub fn read_whole<T: Owned>(first: Id, second: Id, read: fn(Stamp, Stamp) -> T) -> T {
  _turn = Turn(first)
  (one, other) = (Stamp(first), Stamp(second))
  answer = read(one, other)
  if are_current(one, other) { return answer }
  atomic Nodes { read(Stamp(first), Stamp(second)) }
}
