// When two documents first shared a group. This is only for the proof of chains.stet.

import ./history {
  Join, adoption_of, are_joined, are_linked, earlier, group_size, is_history, rank, size_under,
}

// The size of the first group that had both of two joined documents.
pub spec fn met_at(joins: [Join], first: Int, second: Int) -> Int {
  claim result >= 1

  if joins.is_empty() or not are_joined(earlier(joins), first, second) {
    return group_size(joins, first)
  }

  met_at(earlier(joins), first, second)
}

pub proof fn meetings_are_mutual(joins: [Join], first: Int, second: Int) {
  require is_history(joins) and are_joined(joins, first, second)

  about met_at(joins, first, second)
  claim met_at(joins, first, second) == met_at(joins, second, first)
  claim met_at(joins, first, second) <= group_size(joins, first)
  claim (met_at(joins, first, second) == 1) == (first == second)
}

// Two documents have met once each of them has met a third.
pub proof fn meet_through(joins: [Join], first: Int, third: Int, second: Int) {
  require is_history(joins) and are_joined(joins, first, third) and are_joined(joins, third, second)

  about met_at(joins, first, third), met_at(joins, third, second)
  claim met_at(joins, first, second)
    <= max(met_at(joins, first, third), met_at(joins, third, second))

  if not joins.is_empty()
      and are_joined(earlier(joins), first, third)
      and are_joined(earlier(joins), third, second) {
    meet_through(earlier(joins), first, third, second)
  }
}

// A child met its parent by an accepted merge, and each of them had already met its own end.
pub proof fn ends_met_their_roots_first(joins: [Join], child: Int) {
  require is_history(joins)
  claim if adoption_of(joins, child) is some(adoption) {
    joins.has(adoption.join)
      and are_joined(joins, child, adoption.parent)
      and met_at(joins, child, adoption.parent) == adoption.size
      and adoption.size < rank(joins, adoption.parent)
      and met_before(joins, child, adoption.join.child_end, adoption.size)
      and met_before(joins, adoption.parent, adoption.join.parent_end, adoption.size)
  }

  if not joins.is_empty() { ends_met_their_roots_first(earlier(joins), child) }
}

pub spec fn met_before(joins: [Join], first: Int, second: Int, size: Int) -> Bool {
  are_joined(joins, first, second) and met_at(joins, first, second) < size
}

// What a child's merge says about another member of its group.
pub proof fn a_merge_has_two_sides(joins: [Join], child: Int, member: Int) {
  require is_history(joins) and are_joined(joins, child, member)

  // Apart from the two roots, all that were in the merged group were children already.
  claim if adoption_of(joins, child) is some(adoption)
      and met_at(joins, child, member) <= adoption.size {
    member == child or member == adoption.parent or rank(joins, member) < adoption.size
  }

  // The sizes of the two sides add up to the merged group's.
  claim if adoption_of(joins, child) is some(adoption)
      and met_at(joins, child, member) < adoption.size {
    met_at(joins, child, member) <= size_under(joins, child)
  }

  claim if adoption_of(joins, child) is some(adoption)
      and met_at(joins, adoption.parent, member) < adoption.size {
    met_at(joins, adoption.parent, member) <= adoption.size - size_under(joins, child)
  }

  if not joins.is_empty() {
    ends_met_their_roots_first(earlier(joins), child)
    if are_joined(earlier(joins), child, member) {
      a_merge_has_two_sides(earlier(joins), child, member)
    }
  }
}

// Whether a climb from `start` has reached `at` without crossing the merge where it met `goal`.
pub spec fn is_below_meeting(joins: [Join], start: Int, at: Int, goal: Int) -> Bool {
  met_before(joins, start, at, met_at(joins, start, goal))
}

// Of two such climbs, the one whose next merge is smaller either stays below the meeting, or steps
// onto the other by the very merge where they met.
pub proof fn the_smaller_merge_is_next(joins: [Join], from: Int, near: Int, to: Int, far: Int) {
  require is_history(joins)
    and are_joined(joins, from, to)
    and rank(joins, near) <= rank(joins, far)
  require is_below_meeting(joins, from, near, to) and is_below_meeting(joins, to, far, from)

  about is_below_meeting(joins, from, near, to), is_below_meeting(joins, to, far, from)
  claim adoption_of(joins, near) is some(adoption)
    and rank(joins, near) < rank(joins, adoption.parent)
    and if adoption.parent == far {
      joins.has(adoption.join)
        and splits(joins, from, adoption.join.child_end, adoption.join.parent_end, to)
    } else {
      is_below_meeting(joins, from, adoption.parent, to)
    }

  prove met_at(joins, near, far) == met_at(joins, from, to)
  ends_met_their_roots_first(joins, near)
  a_merge_has_two_sides(joins, near, far)
  if adoption_of(joins, near) is some(adoption) and adoption.parent == far {
    a_merge_has_two_sides(joins, near, from)
    a_merge_has_two_sides(joins, near, to)
    a_merge_has_two_sides(joins, near, adoption.join.child_end)
    a_merge_has_two_sides(joins, near, adoption.join.parent_end)
  }
}

// Whether a link from `near_end` to `far_end` leaves a smaller chain to find on each side of it.
pub spec fn splits(joins: [Join], from: Int, near_end: Int, far_end: Int, to: Int) -> Bool {
  are_joined(joins, from, near_end)
    and are_joined(joins, far_end, to)
    and met_at(joins, from, near_end) + met_at(joins, far_end, to) <= met_at(joins, from, to)
}

// The chain between the two ends of a link is just that link.
pub proof fn only_a_link_splits_its_ends(
  joins: [Join],
  from: Int,
  near_end: Int,
  far_end: Int,
  to: Int,
) {
  require is_history(joins) and splits(joins, from, near_end, far_end, to)
  require are_linked(joins, from, to) and are_linked(joins, near_end, far_end)

  about splits(joins, from, near_end, far_end, to)
  claim near_end == from and far_end == to

  history.merged_documents_are_joined(joins)
  history.merged_documents_are_joined(earlier(joins))
  if are_joined(earlier(joins), from, to) {
    only_a_link_splits_its_ends(earlier(joins), from, near_end, far_end, to)
  }
}
