// The package's calls and their answers as data, so that steps.tests can draw them and judge.tests
// can judge them.

import families

// With so few, generated requests often meet in one group.
pub const document_count = 8

pub type Document = Int where 0 <= it < document_count

pub type Pairs = List<(Document, Document)>

pub type Request =
  | merge(Document, Document)
  | keep_apart(Document, Document)
  | are_together(Document, Document)
  | group_of(Document)
  | groups
  | chain(Document, Document)
  | withdraw(Document, Document)
  | reject(Document, Document)
  | reject_all(Pairs)
  | lift(Document, Document)
  | matches_of(Document)
  | prohibitions_of(Document)

pub type Answer =
  | merged(families.Merged)
  | forbidden(families.Prohibition)
  | kept_apart
  | too_late(families.AlreadyTogether)
  | together(Bool)
  | group(List<Int>)
  | groups(List<List<Int>>)
  | chain(List<families.Link>?)
  | withdrawn(families.Withdrawn)
  | not_a_match(families.NotAMatch)
  | rejected
  | lifted
  | not_a_prohibition(families.NotAProhibition)
  | pairs(List<(Int, Int)>)

pub fn perform(request: Request) -> Answer {
  perform_or_fail(request) catch failure {
    match failure {
      families.Prohibition(prohibition) => :forbidden(prohibition)
      families.AlreadyTogether(pair) => :too_late(pair)
      families.NotAMatch(pair) => :not_a_match(pair)
      families.NotAProhibition(pair) => :not_a_prohibition(pair)
      families.UnknownDocument(_) => panic("every Document exists")
    }
  }
}

// This sees only what an importer does, so its `uses` shows that one can name every call's ports.
fn perform_or_fail(request: Request) -> Answer uses families.Families, families.Nodes {
  match request {
    :merge(first, second) => :merged(families.merge(first, second))
    :keep_apart(first, second) => {
      families.keep_apart(first, second)
      :kept_apart
    }
    :are_together(first, second) => :together(families.are_together(first, second))
    :group_of(document) => :group(families.group_of(document))
    :groups => :groups(families.groups())
    :chain(from, to) => :chain(families.chain(from, to))
    :withdraw(first, second) => :withdrawn(families.withdraw(first, second))
    :reject(first, second) => {
      families.reject(first, second)
      :rejected
    }
    :reject_all(pairs) => {
      families.reject_all(pairs.map(((first, second)) => (Int(first), Int(second))))
      :rejected
    }
    :lift(first, second) => {
      families.lift(first, second)
      :lifted
    }
    :matches_of(document) =>
      :pairs(families.matches_of(document).map(pair => (pair.first, pair.second)))
    :prohibitions_of(document) =>
      :pairs(families.prohibitions_of(document).map(pair => (pair.first, pair.second)))
  }
}
