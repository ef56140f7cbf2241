// The package's calls as data, so that tests can generate them and have the model judge the
// answers.

import families
import ./model { Model, ordered }

// With so few, generated requests often meet in one group.
pub const document_count = 8

pub type Document = Int where 0 <= it < document_count

pub type Pairs = List<(Document, Document)>

pub type Request =
  | merge(Document, Document)
  | keep_apart(Document, Document)
  | are_together(Document, Document)
  | group_of(Document)
  | groups
  | chain(Document, Document)
  | withdraw(Document, Document)
  | reject(Document, Document)
  | reject_all(Pairs)
  | lift(Document, Document)
  | matches_of(Document)
  | prohibitions_of(Document)

// Two documents that are drawn at random are seldom a match or a prohibition. So a step can also
// take back the pair of an earlier one, reject it or repeat it. Or it can reject a list of them:
// either any few, or all that cross the edge of some set of documents.
pub type Step =
  | new(Request)
  | merge(Document, Document)
  | take_back(u8)
  | reject(u8)
  | repeat(u8)
  | reject_some(List<u8>)
  | cut_off(List<Document>)

// Returns the pairs that have just one of their documents inside.
pub fn crossing(pairs: Pairs, inside: [Document]) -> Pairs {
  pairs.filter(((first, second)) => inside.has(first) != inside.has(second))
}

// Turns steps into requests, which follow the `earlier` ones.
pub fn requests_for(steps: [Step], earlier: [Request] = []) -> List<Request> {
  var requests = List<Request>()
  for step in steps {
    decisions = (earlier + requests).filter(is_decision)
    merged = decisions.filter_map(merged_pair)
    match step {
      :new(request) => requests.push(request)
      :merge(first, second) => requests.push(:merge(first, second))
      :take_back(_) | :reject(_) | :repeat(_) if decisions.is_empty() => {}
      :take_back(choice) => requests.push(opposite_of(decisions[choice % decisions.size]))
      :reject(choice) => requests.push(rejection_of(decisions[choice % decisions.size]))
      :repeat(choice) => requests.push(decisions[choice % decisions.size])
      :reject_some(_) if merged.is_empty() => {}
      :reject_some(choices) =>
        requests.push(:reject_all(choices.map(choice => merged[choice % merged.size])))
      :cut_off(inside) => requests.push(:reject_all(crossing(merged, inside)))
    }
  }

  requests
}

fn is_decision(request: Request) -> Bool {
  request is :merge(_, _) | :keep_apart(_, _) | :reject(_, _)
}

fn merged_pair(request: Request) -> (Document, Document)? {
  if request is :merge(first, second) { (second, first) } else { none }
}

fn opposite_of(decision: Request) -> Request {
  match decision {
    :merge(first, second) => :withdraw(second, first)
    :keep_apart(first, second) | :reject(first, second) => :lift(second, first)
    else => panic("only a decision can be taken back")
  }
}

fn rejection_of(decision: Request) -> Request {
  match decision {
    :merge(first, second) | :keep_apart(first, second) | :reject(first, second) =>
      :reject(second, first)
    else => panic("only a decision can be rejected")
  }
}

pub type Answer =
  | merged(families.Merged)
  | forbidden(families.Prohibition)
  | kept_apart
  | too_late(families.AlreadyTogether)
  | together(Bool)
  | group(List<Int>)
  | groups(List<List<Int>>)
  | chain(List<families.Link>?)
  | withdrawn(families.Withdrawn)
  | not_a_match(families.NotAMatch)
  | rejected
  | lifted
  | not_a_prohibition(families.NotAProhibition)
  | pairs(List<(Int, Int)>)

pub fn perform(request: Request) -> Answer {
  perform_or_fail(request) catch failure {
    match failure {
      families.Prohibition(prohibition) => :forbidden(prohibition)
      families.AlreadyTogether(pair) => :too_late(pair)
      families.NotAMatch(pair) => :not_a_match(pair)
      families.NotAProhibition(pair) => :not_a_prohibition(pair)
      families.UnknownDocument(_) => panic("every Document exists")
    }
  }
}

// This sees only what an importer does, so its `uses` shows that one can name every call's ports.
fn perform_or_fail(request: Request) -> Answer uses families.Families, families.Nodes {
  match request {
    :merge(first, second) => :merged(families.merge(first, second))
    :keep_apart(first, second) => {
      families.keep_apart(first, second)
      :kept_apart
    }
    :are_together(first, second) => :together(families.are_together(first, second))
    :group_of(document) => :group(families.group_of(document))
    :groups => :groups(families.groups())
    :chain(from, to) => :chain(families.chain(from, to))
    :withdraw(first, second) => :withdrawn(families.withdraw(first, second))
    :reject(first, second) => {
      families.reject(first, second)
      :rejected
    }
    :reject_all(pairs) => {
      families.reject_all(pairs.map(((first, second)) => (Int(first), Int(second))))
      :rejected
    }
    :lift(first, second) => {
      families.lift(first, second)
      :lifted
    }
    :matches_of(document) =>
      :pairs(families.matches_of(document).map(pair => (pair.first, pair.second)))
    :prohibitions_of(document) =>
      :pairs(families.prohibitions_of(document).map(pair => (pair.first, pair.second)))
  }
}

// Applies a request to the model, and returns whether the model allows the answer.
pub fn fits(edit model: Model, request: Request, answer: Answer) -> Bool {
  match request {
    :merge(first, second) => {
      if model.are_together(first, second) {
        if first != second { model.matches.push_unique(ordered(first, second)) }
        return answer == :merged(:already_together)
      }

      broken = model.broken_by(first, second)
      if not broken.is_empty() {
        return answer is :forbidden(named) and broken.has((named.first, named.second))
      }

      model.matches.push(ordered(first, second))
      model.links.push(ordered(first, second))
      answer == :merged(:joined)
    }
    :keep_apart(first, second) => {
      if model.are_together(first, second) {
        return answer == :too_late(families.AlreadyTogether { first, second })
      }

      model.prohibitions.push_unique(ordered(first, second))
      answer == :kept_apart
    }
    :are_together(first, second) => answer == :together(model.are_together(first, second))
    :group_of(document) => answer == :group(model.group_of(document))
    :groups => answer == :groups(model.groups(document_count))
    :chain(from, to) => {
      if not model.are_together(from, to) { return answer is :chain(none) }
      :chain(some(links)) = answer else return false
      model.is_chain(from, to, links.map(link => (link.from, link.to)))
    }
    :withdraw(first, second) => {
      if not model.matches.has(ordered(first, second)) {
        return answer == :not_a_match(families.NotAMatch { first, second })
      }

      model.withdraw(ordered(first, second))
      answer == :withdrawn(if model.are_together(first, second) { :still_together } else { :split })
    }
    :reject(first, second) => {
      if not model.matches.has(ordered(first, second)) {
        return answer == :not_a_match(families.NotAMatch { first, second })
      }

      var after = copy model
      after.withdraw(ordered(first, second))
      if after.are_together(first, second) {
        return answer == :too_late(families.AlreadyTogether { first, second })
      }

      after.prohibitions.push_unique(ordered(first, second))
      model = after
      answer == :rejected
    }
    :reject_all(pairs) => {
      for (first, second) in pairs {
        if not model.matches.has(ordered(first, second)) {
          return answer == :not_a_match(families.NotAMatch { first, second })
        }
      }

      rejected = pairs.map(((first, second)) => ordered(first, second))
      var after = copy model
      after.withdraw_all(rejected)
      for (first, second) in pairs {
        if after.are_together(first, second) {
          return answer == :too_late(families.AlreadyTogether { first, second })
        }
      }

      for pair in rejected { after.prohibitions.push_unique(pair) }
      model = after
      answer == :rejected
    }
    :lift(first, second) => {
      if not model.prohibitions.has(ordered(first, second)) {
        return answer == :not_a_prohibition(families.NotAProhibition { first, second })
      }

      model.prohibitions.retain(pair => pair != ordered(first, second))
      answer == :lifted
    }
    :matches_of(document) => answer == :pairs(model.matches_of(document))
    :prohibitions_of(document) => answer == :pairs(model.prohibitions_of(document))
  }
}

// Requests that between them show the whole state of a collection. The merges at the end would get
// past a prohibition that had been lost.
pub fn audit() -> List<Request> {
  var requests: List<Request> = [:groups]
  for first in 0..document_count {
    requests.extend([:group_of(first), :matches_of(first), :prohibitions_of(first)])
    for second in 0..first {
      requests.extend([:are_together(first, second), :chain(first, second)])
    }
  }

  for first in 0..document_count {
    for second in 0..first { requests.push(:merge(first, second)) }
  }

  requests
}

pub fn perform_and_check(edit model: Model, requests: [Request]) {
  for request in requests {
    answer = perform(request)
    expect fits(edit model, request, answer)
  }
}
