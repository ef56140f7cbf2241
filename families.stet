// Groups related documents from many threads at once, while honoring pairs that must stay apart.

pub module

import ./forest/chains
import ./forest/corrections
import ./forest/decisions
import ./forest/forest
import ./forest/listing
import ./forest/node { Id, Node }
import ./forest/prohibitions { Pair }
import ./forest/stamps { read_whole }
import ./forest/turns { Lines, Ticket, Work }

pub const max_documents = 0xffff_ffff

// The collection that this package's functions work on. Provide it around the call that starts the
// threads, as in `with Families = families.new(1000) { cores.each(4, scan) }`.
pub port Families {
  document_count() pure -> Size

  // What numbers are checked against. `internal` doesn't stop an importer from answering an
  // operation, but it can't name or make an Extent. So only a Collection can provide this port.
  internal extent() pure -> Extent

  // The lines in which calls take turns (forest/turns.stet).
  internal join_line(line: Int) -> Ticket
  internal leave_line(line: Int, ticket: Ticket)
  internal is_first_in_line(line: Int, ticket: Ticket) -> Bool
  internal add_work(work: Size) -> Bool
}

// How many documents the nodes were made for.
internal type Extent { internal readonly count: Size }

// The forest, which is provided along with Families. The first argument of each operation is the
// document whose node answers it. Importers can't call it, but have to name it in their `uses`
// lists, so it can't be declared in a private module.
internal locked port Nodes = Node

pub type Collection { document_count: u32 }

pub Collection is Families {
  // `start_collection` in forest/proof/proved.stet proves that this makes a node for each document.
  with Nodes = node.singletons(@document_count)
  with Lines = turns.empty_lines()
  with Work = turns.no_work()

  fn document_count(self) -> Size { @document_count }
  fn extent(self) -> Extent { Extent { count: @document_count } }
  fn join_line(self, line: Int) -> Ticket uses turns.Lines { Lines.join(line) }
  fn leave_line(self, line: Int, ticket: Ticket) uses turns.Lines { Lines.leave(line, ticket) }

  fn is_first_in_line(self, line: Int, ticket: Ticket) -> Bool uses turns.Lines {
    Lines.is_first(line, ticket)
  }

  fn add_work(self, work: Size) -> Bool uses turns.Work { Work.add(work) }
}

pub type Link = chains.Link
pub type Merged = joined | already_together
pub type Withdrawn = corrections.Withdrawn

// Two documents that were merged, with the lower number first.
pub data Match { first: Int, second: Int }

// Two documents that were declared separate, with the lower number first. A refused merge fails
// with the one that's responsible.
pub data Prohibition { first: Int, second: Int }

// The failure of a prohibition on two documents that are in one group, or of a rejection that would
// leave them in one.
pub data AlreadyTogether { first: Int, second: Int }

// The failure to withdraw or reject a pair that isn't a standing match.
pub data NotAMatch { first: Int, second: Int }

// The failure to lift a pair that isn't a standing prohibition.
pub data NotAProhibition { first: Int, second: Int }

pub data InvalidCount { count: Int }
pub data UnknownDocument { document: Int }

Prohibition is Shown {
  fn text(self) -> LogLine { "documents {@first} and {@second} must stay apart" }
}

AlreadyTogether is Shown {
  fn text(self) -> LogLine { "documents {@first} and {@second} are already in one group" }
}

NotAMatch is Shown {
  fn text(self) -> LogLine { "there is no match of documents {@first} and {@second}" }
}

NotAProhibition is Shown {
  fn text(self) -> LogLine {
    "there is no prohibition on documents {@first} and {@second}"
  }
}

InvalidCount is Shown {
  fn text(self) -> LogLine {
    "a collection has 0 to {max_documents} documents, not {@count}"
  }
}

UnknownDocument is Shown {
  fn text(self) -> LogLine { "there is no document {@document}" }
}

// Describes a collection of documents that are numbered from 0, each in a group of its own.
pub fn new(document_count: Int) -> Collection fails InvalidCount {
  claim succeeds == (0 <= document_count < 1 << 32)
  claim if succeeds { result.document_count() == document_count }

  Collection {
    document_count: u32.of(document_count) else fail InvalidCount { count: document_count },
  }
}

// Puts two documents, and everything that's grouped with either, in one group, and remembers the
// two as a match. If that would join a pair that must stay apart, it fails with one such pair, and
// changes nothing.
pub fn merge(first: Int, second: Int) -> Merged fails Prohibition | UnknownDocument
    uses Families, Nodes {
  claim (fails UnknownDocument) == not (is_known(first) and is_known(second))
  claim before forest.merge(one, other) {
    one == first and other == second and is_known(one) and is_known(other)
  }

  claim if succeeds {
    last forest.merge returned has_joined and has_joined == (result is :joined)
  }

  claim if fails Prohibition(named) {
    any forest.merge failed pair { pair.lower == named.first and pair.higher == named.second }
  }

  claim never uses Nodes except [forest.merge]

  has_joined = forest.merge(id_of(first), id_of(second)) catch Pair(pair) {
    fail Prohibition { first: pair.lower, second: pair.higher }
  }

  if has_joined { :joined } else { :already_together }
}

// Declares that two documents must not share a group, until that's lifted.
pub fn keep_apart(first: Int, second: Int) fails AlreadyTogether | UnknownDocument
    uses Families, Nodes {
  claim (fails UnknownDocument) == not (is_known(first) and is_known(second))
  claim before forest.keep_apart(one, other) {
    one == first and other == second and is_known(one) and is_known(other)
  }

  claim succeeds == (forest.keep_apart returned true)
  claim (fails AlreadyTogether) == (forest.keep_apart returned false)
  claim never uses Nodes except [forest.keep_apart]

  if not forest.keep_apart(id_of(first), id_of(second)) { fail AlreadyTogether { first, second } }
}

// Takes back a match. Its group splits in two, unless other standing matches still lead from one
// document to the other. Other calls wait while it works.
pub fn withdraw(first: Int, second: Int) -> Withdrawn fails NotAMatch | UnknownDocument
    uses Families, Nodes {
  claim (fails UnknownDocument) == not (is_known(first) and is_known(second))
  claim before corrections.withdraw(pair) { is_pair_of(pair, first, second) }
  claim if succeeds {
    last corrections.withdraw returned some(answer) and answer == result
  }

  claim (fails NotAMatch) == (corrections.withdraw returned none)
  claim if fails NotAMatch(named) { named.first == first and named.second == second }
  claim never uses Nodes except [corrections.withdraw]

  corrections.withdraw(Pair(id_of(first), id_of(second))) else fail NotAMatch { first, second }
}

// Withdraws a match and declares its two documents separate, at one moment, so that no scanner can
// report it again in between. If other standing matches also lead from one document to the other,
// it fails with AlreadyTogether, and the match still stands. Other calls wait while it works.
pub fn reject(first: Int, second: Int) fails NotAMatch | AlreadyTogether | UnknownDocument
    uses Families, Nodes {
  claim (fails UnknownDocument) == not (is_known(first) and is_known(second))
  claim before reject_all(pairs) { pairs == [(first, second)] }
  claim reject_all.calls.size == 1 and succeeds == (reject_all returned _)
  claim (fails NotAMatch) == (corrections.reject_all returned :not_a_match(_))
  claim (fails AlreadyTogether) == (corrections.reject_all returned :has_other_route(_))
  claim if fails NotAMatch(named) { named.first == first and named.second == second }
  claim if fails AlreadyTogether(named) { named.first == first and named.second == second }
  claim never uses Nodes except [reject_all]

  reject_all([(first, second)])
}

// Rejects every match in a list at one moment, or fails and rejects none. It fails for the first
// unknown document, or else for the first pair that isn't a standing match, or else for the first
// pair that the matches outside the list would still connect. Other calls wait while it works.
pub fn reject_all(pairs: [(Int, Int)]) fails NotAMatch | AlreadyTogether | UnknownDocument
    uses Families, Nodes {
  claim (fails UnknownDocument) == not are_known(pairs)
  claim if fails UnknownDocument(named) {
    any at, pair in pairs {
      are_known(pairs[..at])
        and not is_known(named.document)
        and named.document == if is_known(pair.0) { pair.1 } else { pair.0 }
    }
  }

  claim before corrections.reject_all(asked) {
    asked.size == pairs.size and every at, pair in pairs { is_pair_of(asked[at], pair.0, pair.1) }
  }

  claim succeeds == (corrections.reject_all returned :rejected)
  claim (fails NotAMatch) == (corrections.reject_all returned :not_a_match(_))
  claim (fails AlreadyTogether) == (corrections.reject_all returned :has_other_route(_))
  claim if fails NotAMatch(named) {
    last corrections.reject_all returned :not_a_match(at)
      and pairs.get(at) == (named.first, named.second)
  }

  claim if fails AlreadyTogether(named) {
    last corrections.reject_all returned :has_other_route(at)
      and pairs.get(at) == (named.first, named.second)
  }

  claim corrections.reject_all.calls.size <= 1
  claim never uses Nodes except [corrections.reject_all]

  match corrections.reject_all(pairs.map(((first, second)) => Pair(id_of(first), id_of(second)))) {
    :rejected => {}
    :not_a_match(at) => fail NotAMatch { first: pairs[at].0, second: pairs[at].1 }
    :has_other_route(at) => fail AlreadyTogether { first: pairs[at].0, second: pairs[at].1 }
  }
}

// Takes back a prohibition. It merges nothing, so a merge that was refused has to be asked for
// again.
pub fn lift(first: Int, second: Int) fails NotAProhibition | UnknownDocument uses Families, Nodes {
  claim (fails UnknownDocument) == not (is_known(first) and is_known(second))
  claim before corrections.lift(pair) { is_pair_of(pair, first, second) }
  claim succeeds == (corrections.lift returned true)
  claim (fails NotAProhibition) == (corrections.lift returned false)
  claim if fails NotAProhibition(named) { named.first == first and named.second == second }
  claim never uses Nodes except [corrections.lift]

  if not corrections.lift(Pair(id_of(first), id_of(second))) {
    fail NotAProhibition { first, second }
  }
}

pub fn are_together(first: Int, second: Int) -> Bool fails UnknownDocument uses Families, Nodes {
  claim succeeds == (is_known(first) and is_known(second))
  claim if succeeds {
    last forest.are_together(one, other) returned answer
      and one.was_taken(first)
      and other.was_taken(second)
      and answer == result
      and (stamps.are_current(one, other) returned true or forest.are_together.calls.size == 2)
  }

  claim before stamps.are_current(_, _) { forest.are_together returned _ }
  claim never uses Nodes except [Nodes.version, forest.are_together]

  read_whole(id_of(first), id_of(second), forest.are_together)
}

// Returns the members of a document's group, in ascending order, as they were at one moment.
pub fn group_of(document: Int) -> List<Int> fails UnknownDocument uses Families, Nodes {
  claim succeeds == is_known(document)
  claim if succeeds {
    last listing.group_of(asked) returned members
      and asked.was_taken(document)
      and members == result
      and (stamps.are_current(asked, _) returned true or listing.group_of.calls.size == 2)
  }

  claim before stamps.are_current(_, _) { listing.group_of returned _ }
  claim never uses Nodes except [Nodes.version, listing.group_of]

  id = id_of(document)
  read_whole(id, id, (stamp, _) => listing.group_of(stamp))
}

// Returns all of the groups as they were at one moment, in the order of their lowest members. It
// holds up every merge while it copies one number for each document.
pub fn groups() -> List<List<Int>> uses Families, Nodes {
  claim any listing.groups(count) returned listed {
    count == Families.extent().count and listed == result
  }

  claim never uses Nodes except [listing.groups]

  listing.groups(Families.extent().count)
}

// Returns the links that lead from one document to the other, or none if they're in different
// groups. A link is a match that joined two groups, or that took the place of a link that was
// withdrawn or rejected.
pub fn chain(from: Int, to: Int) -> List<Link>? fails UnknownDocument uses Families, Nodes {
  claim succeeds == (is_known(from) and is_known(to))
  claim if succeeds {
    last chains.chain(start, end) returned links
      and start.was_taken(from)
      and end.was_taken(to)
      and links == result
      and (stamps.are_current(start, end) returned true or chains.chain.calls.size == 2)
  }

  claim before stamps.are_current(_, _) { chains.chain returned _ }
  claim never uses Nodes except [Nodes.version, chains.chain]

  read_whole(id_of(from), id_of(to), chains.chain)
}

// Returns the standing matches in a document's group, in ascending order.
pub fn matches_of(document: Int) -> List<Match> fails UnknownDocument uses Families, Nodes {
  claim succeeds == is_known(document)
  claim if succeeds {
    last decisions.matches_of(asked) returned listed
      and asked == document
      and result.size == listed.size
      and every at, pair in listed {
        result[at].first == pair.lower and result[at].second == pair.higher
      }
  }

  claim never uses Nodes except [decisions.matches_of]

  pairs = decisions.matches_of(id_of(document))
  pairs.map(pair => Match { first: pair.lower, second: pair.higher })
}

// Returns the standing prohibitions that name a member of a document's group, in ascending order.
pub fn prohibitions_of(document: Int) -> List<Prohibition> fails UnknownDocument
    uses Families, Nodes {
  claim succeeds == is_known(document)
  claim if succeeds {
    last decisions.prohibitions_of(asked) returned listed
      and asked == document
      and result.size == listed.size
      and every at, pair in listed {
        result[at].first == pair.lower and result[at].second == pair.higher
      }
  }

  claim never uses Nodes except [decisions.prohibitions_of]

  pairs = decisions.prohibitions_of(id_of(document))
  pairs.map(pair => Prohibition { first: pair.lower, second: pair.higher })
}

spec fn is_known(document: Int) -> Bool { 0 <= document < Families.extent().count }

spec fn are_known(pairs: [(Int, Int)]) -> Bool {
  every pair in pairs { is_known(pair.0) and is_known(pair.1) }
}

spec fn is_pair_of(pair: Pair, first: Int, second: Int) -> Bool {
  is_known(first)
    and is_known(second)
    and pair.lower == min(first, second)
    and pair.higher == max(first, second)
}

// A port's keys wrap around, so a number that wasn't checked here would reach another document.
fn id_of(document: Int) -> Id {
  if not 0 <= document < Families.extent().count { fail UnknownDocument { document } }
  Id(document)
}
