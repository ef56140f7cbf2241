// Finds, locks and joins roots, while other threads do the same.

import ./node { Id, MergeRecord, Nodes }
import ./prohibitions { Pair }

// Returns false if the two were in one group already, and fails with a prohibition that forbids it.
pub fn merge(first: Id, second: Id) -> Bool {
  with_roots_locked(first, second, (first_root, second_root) => {
    if Nodes.weight(first_root) < Nodes.weight(second_root) {
      attach(first_root, second_root, first, second)
    } else {
      attach(second_root, first_root, second, first)
    }
  })
}

// Returns false, and changes nothing, if the two are in one group.
pub fn keep_apart(first: Id, second: Id) -> Bool {
  pair = Pair(first, second)
  with_roots_locked(first, second, (first_root, second_root) => {
    Nodes.add_prohibitions(first_root, [pair])
    Nodes.add_prohibitions(second_root, [pair])
  })
}

pub fn are_together(first: Id, second: Id) -> Bool {
  not with_roots_locked(first, second, (_, _) => {})
}

// Both roots must be locked. Nothing is undone by a failure, so that has to come first.
fn attach(child: Id, parent: Id, child_end: Id, parent_end: Id) {
  if Nodes.known_clash(parent, child) is some(clash) { fail clash }
  pairs = Nodes.prohibitions(child)
  if not pairs.is_empty() {
    if Nodes.find_clash(parent, child, pairs) is some(clash) { fail clash }
    Nodes.add_prohibitions(parent, pairs)
  }

  parent_members = Nodes.members(parent)
  child_members = Nodes.members(child)
  size = parent_members.size + child_members.size
  record = MergeRecord { parent, child_end, parent_end, size }
  Nodes.adopt(parent, child_members)
  Nodes.become_child(child, record, parent_members.after_root)
}

// Calls `change` with the two documents' roots, while it holds both of their locks. If the
// documents are in one group, it returns false instead.
inline fn with_roots_locked<E>(first: Id, second: Id, change: fn(Id, Id) fails E) -> Bool fails E {
  var first_root = first, second_root = second
  loop {
    first_root = find_root(first_root)
    second_root = find_root(second_root)
    if first_root == second_root { return false }

    // `atomic` takes its locks in a fixed order, however the keys are given.
    atomic Nodes[first_root, second_root] {
      // Another thread may have merged either root away since it was found. The next pass then
      // starts higher in that tree, so there are no more passes than the trees have levels.
      if is_root(first_root) and is_root(second_root) {
        change(first_root, second_root)
        return true
      }
    }
  }
}

fn is_root(document: Id) -> Bool { Nodes.toward_root(document) == document }

// Returns what was the document's root at some moment in the call. It holds one lock at a time.
pub fn find_root(document: Id) -> Id {
  var at = document, steps = 0
  loop {
    above = Nodes.toward_root(at)
    if above == at { break }
    at = above
    steps += 1
  }

  if steps > 1 { Nodes.set_shortcut(document, at) }
  at
}
