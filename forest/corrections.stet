// Takes back matches and prohibitions. These calls are rare, so each holds every lock. There's a
// fixed number of those, however large the collection is.

part corrections_rebuild

import ../families { Nodes }
import ./chains
import ./forest
import ./node { Id }
import ./prohibitions { Pair }
import ./remains { Remains, remains_without }
import ./routes
import ./search { Roots, find_root, pointers_are_current }
import ./turns { with_every_lock }
import ./proof/history { Join }

pub type Withdrawn = split | still_together

// A refusal has the position of its pair in the list.
pub type Rejection = rejected | not_a_match(Size) | has_other_route(Size)

// Returns none, and changes nothing, if the pair isn't a standing match.
pub fn withdraw(pair: Pair) -> Withdrawn? {
  claim before Nodes.has_match(lower, higher) { lower == pair.lower and higher == pair.higher }
  claim (result is not none) == (Nodes.has_match returned true)
  claim before remove_matches(removed) { removed == [pair] and Nodes.has_match returned true }
  claim if result is not none { remove_matches called and chains.is_link(pair) returned _ }

  // It rebuilds the group just when the match was a link, and answers by what that leaves.
  claim before remains_without(withdrawn) { withdrawn == [pair] and remove_matches returned _ }
  claim before rebuild(remains) { last remains_without returned remains }
  claim rebuild.calls.size == if chains.is_link(pair) returned true { 1 } else { 0 }
  claim (result is some(:split))
    == (rebuild called and last roots_of(pair) returned roots and roots.first != roots.second)
  claim after rebuild(_) returned _ { roots_of(pair) called }
  claim never uses Nodes except [
    turns.wait_for_locks,
    Nodes.has_match,
    remove_matches,
    chains.is_link,
    remains_without,
    rebuild,
    roots_of,
  ]

  with_every_lock((edit work) => {
    if not Nodes.has_match(pair.lower, pair.higher) { return none }
    remove_matches([pair])
    if not chains.is_link(pair) { return :still_together }
    remains = remains_without([pair])
    work += remains.size()
    rebuild(remains)
    roots = roots_of(pair)
    if roots.first == roots.second { :still_together } else { :split }
  })
}

// Withdraws some matches and prohibits their pairs. If other matches would keep a pair together, it
// can't be prohibited. That's found out first, so that it then changes nothing.
pub fn reject_all(pairs: [Pair]) -> Rejection {
  claim before first_unmatched(asked) { asked == pairs }
  claim before has_link(asked) { asked == pairs and first_unmatched returned none }
  claim before remains_without(withdrawn) { withdrawn == pairs and has_link returned true }
  claim before routes.first_connected(matches, asked, members) {
    asked == pairs
      and last remains_without returned remains
      and matches == remains.matches
      and members == remains.members
  }

  claim (result is :not_a_match(_)) == (first_unmatched returned some(_))
  claim (result is :has_other_route(_))
    == (has_link returned false or routes.first_connected returned some(_))
  claim match result {
    :not_a_match(at) => last first_unmatched returned some(found) and found == at
    :has_other_route(at) => (has_link returned false and at == 0 and pairs.size > 0)
      or (last routes.first_connected returned some(found) and found == at)
    :rejected => pairs.is_empty() or routes.first_connected returned none
  }

  // It changes nothing until it knows that it will succeed, and then runs each stage once, in turn.
  claim before remove_matches(removed) { removed == pairs and routes.first_connected returned none }
  claim before rebuild(remains) {
    last remains_without returned remains and remove_matches returned _
  }

  claim before prohibit_all(prohibited) { prohibited == pairs and rebuild returned _ }
  claim rebuild.calls.size == if result is :rejected and pairs.size > 0 { 1 } else { 0 }
  claim remove_matches.calls.size == rebuild.calls.size
  claim prohibit_all.calls.size == rebuild.calls.size
  claim never uses Nodes except [
    turns.wait_for_locks,
    first_unmatched,
    has_link,
    remains_without,
    remove_matches,
    rebuild,
    prohibit_all,
  ]

  if pairs.is_empty() { return :rejected }
  with_every_lock((edit work) => {
    work += pairs.size
    if first_unmatched(pairs) is some(at) { return :not_a_match(at) }

    // If every link stays, so does every group, and there's no need to read one.
    if not has_link(pairs) { return :has_other_route(0) }
    remains = remains_without(pairs)
    work += remains.size()
    if routes.first_connected(remains.matches, pairs, remains.members) is some(at) {
      return :has_other_route(at)
    }

    remove_matches(pairs)
    rebuild(remains)
    prohibit_all(pairs)
    :rejected
  })
}

internal fn first_unmatched(pairs: [Pair]) -> Size? {
  pairs.find_where(pair => not Nodes.has_match(pair.lower, pair.higher))
}

fn has_link(matches: [Pair]) -> Bool {
  claim result == (chains.is_link returned true)
  claim result or every pair in matches { chains.is_link(pair) returned false }
  claim never uses Nodes except [chains.is_link]

  matches.any(chains.is_link)
}

internal fn remove_matches(pairs: [Pair]) {
  for pair in pairs { Nodes.remove_match(pair.lower, pair.higher) }
}

fn prohibit_all(pairs: [Pair]) {
  claim before forest.prohibit(roots, pair) {
    pairs.get(forest.prohibit.calls.size) == pair and last roots_of(pair) returned roots
  }

  claim forest.prohibit.calls.size == pairs.size
  claim never uses Nodes except [roots_of, forest.prohibit]

  for pair in pairs { forest.prohibit(roots_of(pair), pair) }
}

// Returns false, and changes nothing, if the pair isn't a standing prohibition.
pub fn lift(pair: Pair) -> Bool {
  claim before lift_from(roots, lifted) {
    lifted == pair and every joins: List<Join> {
      if pointers_are_current(joins) { roots.are_of(pair, joins) }
    }
  }

  claim lift_from.calls.size == 1 and lift_from returned result
  claim never uses Nodes except [turns.wait_for_locks, find_root, lift_from]

  with_every_lock((edit _) => lift_from(roots_of(pair), pair))
}

internal fn lift_from(roots: Roots, pair: Pair) -> Bool {
  if not Nodes.has_prohibition(roots.first, pair) { return false }
  Nodes.remove_prohibition(roots.first, pair)
  Nodes.remove_prohibition(roots.second, pair)
  true
}

fn roots_of(pair: Pair) -> Roots {
  claim every joins: List<Join> {
    if pointers_are_current(joins) { result.are_of(pair, joins) }
  }

  Roots { first: find_root(pair.lower), second: find_root(pair.higher) }
}
