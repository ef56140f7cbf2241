// Finds, locks and joins roots, while other threads do the same.
//
// `atomic` takes its locks in a fixed order, however the keys are given, so it can't deadlock. The
// blocks can't share a helper that takes a closure: a block that reaches the nodes through one
// takes every lock, whatever keys it names.

import ./node { Id, MergeRecord, Nodes }
import ./prohibitions { Pair }

// Two documents' roots, as they were last seen. Another thread may merge either away before they're
// locked, so each call below rechecks them. Its next try then finds a higher root, so it
// makes no more tries than the trees have levels.
data Roots { first: Id, second: Id }

// Returns false if the two were in one group already, and fails with a prohibition that forbids it.
pub fn merge(first: Id, second: Id) -> Bool {
  while separate_roots(first, second) is some(roots) {
    atomic Nodes[roots.first, roots.second] {
      if not roots.are_current() { continue }
      if Nodes.weight(roots.first) < Nodes.weight(roots.second) {
        attach(roots.first, roots.second, first, second)
      } else {
        attach(roots.second, roots.first, second, first)
      }

      return true
    }
  }

  false
}

// Returns false, and changes nothing, if the two are in one group.
pub fn keep_apart(first: Id, second: Id) -> Bool {
  while separate_roots(first, second) is some(roots) {
    atomic Nodes[roots.first, roots.second] {
      if not roots.are_current() { continue }
      Nodes.add_prohibitions(roots.first, [Pair(first, second)])
      Nodes.add_prohibitions(roots.second, [Pair(first, second)])
      return true
    }
  }

  false
}

pub fn are_together(first: Id, second: Id) -> Bool {
  while separate_roots(first, second) is some(roots) {
    // If the first is still a root, then both were at the moment when the second was found.
    if is_root(roots.first) { return false }
  }

  true
}

// Both roots must be locked. Nothing is undone by a failure, so that has to come first.
fn attach(child: Id, parent: Id, child_end: Id, parent_end: Id) {
  if Nodes.known_clash(parent, child) is some(clash) { fail clash }
  pairs = Nodes.prohibitions(child)
  if not pairs.is_empty() {
    if Nodes.find_clash(parent, child, pairs) is some(clash) { fail clash }
    Nodes.add_prohibitions(parent, pairs)
  }

  parent_members = Nodes.members(parent)
  child_members = Nodes.members(child)
  size = parent_members.size + child_members.size
  record = MergeRecord { parent, child_end, parent_end, size }
  Nodes.adopt(parent, child_members)
  Nodes.become_child(child, record, parent_members.after_root)
}

// Returns none if the documents share a root. That needs no recheck, since groups never split.
fn separate_roots(first: Id, second: Id) -> Roots? {
  first_root = find_root(first)
  second_root = find_root(second)
  if first_root == second_root { none } else { Roots { first: first_root, second: second_root } }
}

fn Roots.are_current(self) -> Bool { is_root(@first) and is_root(@second) }

fn is_root(document: Id) -> Bool { Nodes.toward_root(document) == document }

// Returns what was the document's root at some moment in the call. It holds one lock at a time.
pub fn find_root(document: Id) -> Id {
  var at = document, steps = 0
  loop {
    above = Nodes.toward_root(at)
    if above == at { break }
    at = above
    steps += 1
  }

  if steps > 1 { Nodes.set_shortcut(document, at) }
  at
}
