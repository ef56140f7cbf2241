// Explains why two documents are in one group.
//
// A group's links form a tree over its members, so there's just one chain between any two. That
// isn't the forest's own tree, whose edges join roots. But each of those edges records the link
// that made it, and no merge changes a record, so a chain is worked out without holding one up.

import ../families { Nodes }
import ./forest
import ./node { Id, MergeRecord, is_record_of }
import ./prohibitions { Pair }
import ./search { pointers_fit }
import ./stamps { Stamp }
import ./proof/history { Join, adoption_of, are_joined, are_linked, group_size, is_history, rank }
import ./proof/meetings { is_below_meeting, met_at, splits }

// Two documents that a caller merged, in the direction that the chain crosses them.
pub data Link { from: Int, to: Int }

// The answer only counts if both stamps are still current afterward.
pub fn chain(start: Stamp, end: Stamp) -> List<Link>? {
  spec from = start.document
  spec to = end.document

  claim every joins: List<Join> {
    if reads_fit(joins) {
      (result is none) == (forest.are_together(start, end) returned false)
    }
  }

  claim every joins: List<Join> {
    if reads_fit(joins) and result is some(links) { leads(links, from, to, joins) }
  }

  // It ends. Each pass finds a link or crosses one, and it finds fewer than the group has members.
  claim before joining_link(near, far) {
    every joins: List<Join> {
      if reads_fit(joins) {
        near != far
          and are_joined(joins, near, far)
          and joining_link.calls.size + 1 < group_size(joins, from)
      }
    }
  }

  claim never uses Nodes except [forest.are_together, Nodes.merge_record]

  if not forest.are_together(start, end) { return none }

  // `ahead` has links that are known to be further along the chain, with the nearest last.
  var crossed = List<Link>(), ahead = List<Link>(), at = Int(start.document)
  loop {
    invariant joining_link.calls.size == crossed.size + ahead.size
    invariant every joins: List<Join> {
      if reads_fit(joins) {
        leads(crossed, from, at, joins)
          and are_joined(joins, at, to)
          and (every link in ahead {
            are_linked(joins, link.from, link.to)
              and are_joined(joins, link.from, to)
              and are_joined(joins, link.to, to)
          })
          and crossed.size + documents_left(ahead, at, to, joins) <= group_size(joins, from)
      }
    }

    goal = ahead.last()?.from else Int(end.document)
    if at == goal {
      link = ahead.pop() else return crossed
      crossed.push(link)
      at = link.to
    } else {
      ahead.push(try joining_link(at, goal))
    }
  }
}

// Whether a standing match is a link. The caller must hold every lock.
pub fn is_link(pair: Pair) -> Bool {
  claim every joins: List<Join> {
    if pair.lower < pair.higher and can_climb(pair.lower, pair.higher, joins) {
      result == pair.is_link(joins)
    }
  }

  joining_link(pair.lower, pair.higher) == Link { from: pair.lower, to: pair.higher }
}

// Returns the link whose merge first put two different members of a group together. That's the
// last merge on the forest's path between them, so it climbs from both ends, smaller merges first.
// It returns none if it reaches two roots, which only a rebuild can cause.
fn joining_link(from: Int, to: Int) -> Link? {
  claim every joins: List<Join> {
    if can_climb(from, to, joins) {
      result is some(link)
        and are_linked(joins, link.from, link.to)
        and splits(joins, from, link.from, link.to, to)
    }
  }

  // It ends, as each pass reads a record.
  claim before Nodes.merge_record(_) {
    every joins: List<Join> {
      if can_climb(from, to, joins) { Nodes.merge_record.calls.size <= 2 * group_size(joins, from) }
    }
  }

  var near = from, near_merge = Nodes.merge_record(from)
  var far = to, far_merge = Nodes.merge_record(to)
  loop {
    invariant every joins: List<Join> {
      if can_climb(from, to, joins) {
        is_record_of(near_merge, near, joins)
          and is_record_of(far_merge, far, joins)
          and is_below_meeting(joins, from, near, to)
          and is_below_meeting(joins, to, far, from)
          and Nodes.merge_record.calls.size + 2 <= rank(joins, near) + rank(joins, far)
      }
    }

    if near_merge is some(merge) and not (far_merge is some(other) and other.size < merge.size) {
      near = merge.parent
      if near == far { return Link { from: merge.child_end, to: merge.parent_end } }
      near_merge = Nodes.merge_record(near)
    } else {
      merge = try far_merge
      far = merge.parent
      if near == far { return Link { from: merge.parent_end, to: merge.child_end } }
      far_merge = Nodes.merge_record(far)
    }
  }
}

// ## Terms for the claims

// Whether the links lead from one document to the other, and each is one of these merges.
spec fn leads(links: [Link], from: Int, to: Int, joins: [Join]) -> Bool {
  last = links.last() else return from == to
  last.to == to
    and are_linked(joins, last.from, last.to)
    and leads(links[..links.size - 1], from, last.from, joins)
}

// At most how many documents are on the rest of the chain, counting the one that it's at.
spec fn documents_left(ahead: [Link], at: Int, to: Int, joins: [Join]) -> Int {
  claim result > ahead.size

  next = ahead.last() else return met_at(joins, at, to)
  met_at(joins, at, next.from) + documents_left(ahead[..ahead.size - 1], next.to, to, joins)
}

// Each record was read once these merges had been made. Other threads may have made more since.
spec fn records_fit(joins: [Join]) -> Bool {
  is_history(joins)
    and every Nodes.merge_record(at) returned record { is_record_of(record, at, joins) }
}

spec fn reads_fit(joins: [Join]) -> Bool { pointers_fit(joins) and records_fit(joins) }

spec fn can_climb(from: Int, to: Int, joins: [Join]) -> Bool {
  records_fit(joins) and from != to and are_joined(joins, from, to)
}
