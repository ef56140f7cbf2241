// Judges the package's answers by the model.

import families { AlreadyTogether, Link, NotAMatch, NotAProhibition }
import ./model { Model, ordered }
import ./requests { Answer, Pairs, Request, document_count, perform }

pub fn perform_and_check(edit model: Model, requests: [Request]) {
  for request in requests {
    answer = perform(request)
    expect fits(edit model, request, answer)
  }
}

// Requests that between them show the whole state of a collection. The merges at the end would get
// past a prohibition that had been lost.
pub fn audit() -> List<Request> {
  var requests: List<Request> = [:groups]
  for first in 0..document_count {
    requests.extend([:group_of(first), :matches_of(first), :prohibitions_of(first)])
    for second in 0..first {
      requests.extend([:are_together(first, second), :chain(first, second)])
    }
  }

  for first in 0..document_count {
    for second in 0..first { requests.push(:merge(first, second)) }
  }

  requests
}

// Applies a request to the model, and returns whether the model allows the answer.
pub fn fits(edit model: Model, request: Request, answer: Answer) -> Bool {
  match request {
    :merge(first, second) => merge_fits(edit model, first, second, answer)
    :keep_apart(first, second) => keep_apart_fits(edit model, first, second, answer)
    :are_together(first, second) => answer == :together(model.are_together(first, second))
    :group_of(document) => answer == :group(model.group_of(document))
    :groups => answer == :groups(model.groups(document_count))
    :chain(from, to) => chain_fits(model, from, to, answer)
    :withdraw(first, second) => withdraw_fits(edit model, first, second, answer)
    :reject(first, second) => reject_fits(edit model, first, second, answer)
    :reject_all(pairs) => reject_all_fits(edit model, pairs, answer)
    :lift(first, second) => lift_fits(edit model, first, second, answer)
    :matches_of(document) => answer == :pairs(model.matches_of(document))
    :prohibitions_of(document) => answer == :pairs(model.prohibitions_of(document))
  }
}

fn merge_fits(edit model: Model, first: Int, second: Int, answer: Answer) -> Bool {
  if model.are_together(first, second) {
    if first != second { model.matches.push_unique(ordered(first, second)) }
    return answer == :merged(:already_together)
  }

  broken = model.broken_by(first, second)
  if not broken.is_empty() {
    return answer is :forbidden(named) and broken.has((named.first, named.second))
  }

  model.matches.push(ordered(first, second))
  model.links.push(ordered(first, second))
  answer == :merged(:joined)
}

fn keep_apart_fits(edit model: Model, first: Int, second: Int, answer: Answer) -> Bool {
  if model.are_together(first, second) {
    return answer == :too_late(AlreadyTogether { first, second })
  }

  model.prohibitions.push_unique(ordered(first, second))
  answer == :kept_apart
}

fn chain_fits(model: Model, from: Int, to: Int, answer: Answer) -> Bool {
  if not model.are_together(from, to) { return answer is :chain(none) }
  :chain(some(links)) = answer else return false
  model.is_chain(from, to, links.map(link => (link.from, link.to)))
}

fn withdraw_fits(edit model: Model, first: Int, second: Int, answer: Answer) -> Bool {
  if not model.matches.has(ordered(first, second)) {
    return answer == :not_a_match(NotAMatch { first, second })
  }

  model.withdraw(ordered(first, second))
  answer == :withdrawn(if model.are_together(first, second) { :still_together } else { :split })
}

// The package rejects one match as a list of one. This rule stays apart from the next, so that the
// tests show that the two agree.
fn reject_fits(edit model: Model, first: Int, second: Int, answer: Answer) -> Bool {
  if not model.matches.has(ordered(first, second)) {
    return answer == :not_a_match(NotAMatch { first, second })
  }

  var after = copy model
  after.withdraw(ordered(first, second))
  if after.are_together(first, second) {
    return answer == :too_late(AlreadyTogether { first, second })
  }

  after.prohibitions.push_unique(ordered(first, second))
  model = after
  answer == :rejected
}

fn reject_all_fits(edit model: Model, pairs: Pairs, answer: Answer) -> Bool {
  for (first, second) in pairs {
    if not model.matches.has(ordered(first, second)) {
      return answer == :not_a_match(NotAMatch { first, second })
    }
  }

  rejected = pairs.map(((first, second)) => ordered(first, second))
  var after = copy model
  after.withdraw_all(rejected)
  for (first, second) in pairs {
    if after.are_together(first, second) {
      return answer == :too_late(AlreadyTogether { first, second })
    }
  }

  for pair in rejected { after.prohibitions.push_unique(pair) }
  model = after
  answer == :rejected
}

fn lift_fits(edit model: Model, first: Int, second: Int, answer: Answer) -> Bool {
  if not model.prohibitions.has(ordered(first, second)) {
    return answer == :not_a_prohibition(NotAProhibition { first, second })
  }

  model.prohibitions.retain(pair => pair != ordered(first, second))
  answer == :lifted
}
