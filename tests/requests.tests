// The package's calls as data, so that tests can generate them and have the model judge the
// answers.

import families
import ./model { Model }

// With so few, generated requests often meet in one group.
pub const document_count = 8

pub type Document = Int where 0 <= it < document_count

pub type Request = merge(Document, Document) | are_together(Document, Document)
pub type Answer = merged(families.Merged) | together(Bool)

pub fn perform(request: Request) -> Answer {
  perform_or_fail(request) catch families.UnknownDocument(_) { panic("every Document exists") }
}

fn perform_or_fail(request: Request) -> Answer {
  match request {
    :merge(first, second) => :merged(families.merge(first, second))
    :are_together(first, second) => :together(families.are_together(first, second))
  }
}

// Applies a request to the model, and returns whether the model allows the answer.
pub fn fits(edit model: Model, request: Request, answer: Answer) -> Bool {
  match request {
    :merge(first, second) => {
      if model.are_together(first, second) { return answer == :merged(:already_together) }
      model.links.push((first, second))
      answer == :merged(:joined)
    }
    :are_together(first, second) => answer == :together(model.are_together(first, second))
  }
}

// Requests that between them show the whole state of a collection.
pub fn audit() -> List<Request> {
  var requests = List<Request>()
  for first in 0..document_count {
    for second in 0..first { requests.push(:are_together(first, second)) }
  }

  requests
}

pub fn perform_and_check(edit model: Model, requests: [Request]) {
  for request in requests {
    answer = perform(request)
    expect fits(edit model, request, answer)
  }
}
