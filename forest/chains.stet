// Explains why two documents are in one group.
//
// A group's links form a tree over its members, so there's just one chain between any two. That
// isn't the forest's own tree, whose edges join roots. But each of those edges records the link
// that made it, and a record never changes, so a chain is worked out without holding up any merge.

import ./forest
import ./node { Id, Nodes }

// Two documents that a caller merged, in the direction that the chain crosses them.
pub data Link { from: Int, to: Int }

pub fn chain(from: Id, to: Id) -> List<Link>? {
  if not forest.are_together(from, to) { return none }

  // `ahead` has links that are known to be further along the chain, with the nearest last.
  var crossed = List<Link>(), ahead = List<Link>(), at = Int(from)
  loop {
    goal = ahead.last()?.from else Int(to)
    if at == goal {
      link = ahead.pop() else return crossed
      crossed.push(link)
      at = link.to
    } else {
      ahead.push(joining_link(at, goal))
    }
  }
}

// Returns the link whose merge first put two different members of a group together. That's the
// last merge on the forest's path between them, so it climbs from both ends, smaller merges first.
fn joining_link(from: Int, to: Int) -> Link {
  var near = from, near_merge = Nodes.merge_record(from)
  var far = to, far_merge = Nodes.merge_record(to)
  loop {
    if near_merge is some(merge) and not (far_merge is some(other) and other.size < merge.size) {
      near = merge.parent
      if near == far { return Link { from: merge.child_end, to: merge.parent_end } }
      near_merge = Nodes.merge_record(near)
    } else {
      merge = far_merge else panic("a group has only one root")
      far = merge.parent
      if near == far { return Link { from: merge.parent_end, to: merge.child_end } }
      far_merge = Nodes.merge_record(far)
    }
  }
}
