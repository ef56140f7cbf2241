// The prohibitions that touch one group.
//
// Each prohibition is filed with both of its documents' groups. So two groups have to stay apart
// exactly when they share one, and a merge can tell without reading or locking any third group.

import ./node { Id }
import ./proof/history { Join, are_joined, are_linked }

// The two documents of a prohibition or a match. They're in order so that it has only one spelling.
pub data Pair { lower: Id, higher: Id }

pub type Prohibitions {
  pub readonly pairs: Set<Pair>,

  // The pair that has been found to stand between this group and another, by that group's root.
  // It saves a search when a refused merge is tried again. The other group may have split since,
  // so it only counts if that group still has the pair too.
  clashes: Map<Id, Pair>,
}
  claim every _, pair in @clashes { @pairs.has(pair) }

pub fn Pair.new(first: Id, second: Id) -> Pair {
  claim result.lower <= result.higher
  claim (result.lower, result.higher) == (first, second)
    or (result.higher, result.lower) == (first, second)

  Pair { lower: min(first, second), higher: max(first, second) }
}

pub fn Prohibitions.new() -> Prohibitions { Prohibitions { pairs: Set(), clashes: Map() } }

pub fn Prohibitions.add_all(edit self, added: [Pair]) {
  // No prohibition is lost, and none is made up.
  claim every pair: Pair {
    @pairs.has(pair) == ((old @pairs).has(pair) or added.has(pair))
  }

  @pairs.extend(added)
}

pub fn Prohibitions.remove(edit self, pair: Pair) {
  claim every other: Pair {
    @pairs.has(other) == ((old @pairs).has(other) and other != pair)
  }

  @clashes = Map()
  @pairs.swap_remove(pair)
}

// Returns a prohibition that this group shares with another, and remembers it for `known_clash`.
pub fn Prohibitions.find_clash(edit self, other_root: Id, other_pairs: [Pair]) -> Pair? {
  claim (result is none) == every pair in other_pairs { not @pairs.has(pair) }
  claim if result is some(pair) { @pairs.has(pair) and other_pairs.has(pair) }
  claim identical(@pairs, old @pairs)
  claim every root: Id {
    @known_clash(root)
      == if root == other_root and result is not none {
        result
      } else {
        (old self).known_clash(root)
      }
  }

  clash = try other_pairs.first_where(pair => @pairs.has(pair))
  @clashes[other_root] = clash
  clash
}

pub fn Prohibitions.known_clash(self, other_root: Id) -> Pair? { @clashes.get(other_root) }

// ## Terms for the claims

// Whether one of the pair is in this document's group.
pub spec fn Pair.touches(self, joins: [Join], document: Int) -> Bool {
  are_joined(joins, @lower, document) or are_joined(joins, @higher, document)
}

// Whether one of the pair is in the first document's group, and the other in the second's.
pub spec fn Pair.lies_between(self, first: Int, second: Int, joins: [Join]) -> Bool {
  (are_joined(joins, @lower, first) and are_joined(joins, @higher, second))
    or (are_joined(joins, @lower, second) and are_joined(joins, @higher, first))
}

pub spec fn Pair.is_made_by(self, join: Join) -> Bool {
  @lower == min(join.child_end, join.parent_end) and @higher == max(join.child_end, join.parent_end)
}

pub spec fn is_among(join: Join, pairs: [Pair]) -> Bool {
  any pair in pairs { pair.is_made_by(join) }
}

pub spec fn Pair.is_link(self, joins: [Join]) -> Bool {
  @lower <= @higher and are_linked(joins, @lower, @higher)
}
