// Draws lists of requests in which corrections often have something to correct.

import ./requests { Document, Pairs, Request }

// Two documents that are drawn at random are seldom a match or a prohibition. So a step can also
// take back the pair of an earlier one, reject it or repeat it. Or it can reject a list of them:
// either any few, or all that cross the edge of some set of documents.
pub type Step =
  | new(Request)
  | merge(Document, Document)
  | take_back(u8)
  | reject(u8)
  | repeat(u8)
  | reject_some(List<u8>)
  | cut_off(List<Document>)

// Returns the pairs that have just one of their documents inside.
pub fn crossing(pairs: Pairs, inside: [Document]) -> Pairs {
  pairs.filter(((first, second)) => inside.has(first) != inside.has(second))
}

// Turns steps into requests, which follow the `earlier` ones.
pub fn requests_for(steps: [Step], earlier: [Request] = []) -> List<Request> {
  var requests = List<Request>()
  for step in steps {
    decisions = (earlier + requests).filter(is_decision)
    merged = decisions.filter_map(merged_pair)
    match step {
      :new(request) => requests.push(request)
      :merge(first, second) => requests.push(:merge(first, second))
      :take_back(_) | :reject(_) | :repeat(_) if decisions.is_empty() => {}
      :take_back(choice) => requests.push(opposite_of(decisions[choice % decisions.size]))
      :reject(choice) => requests.push(rejection_of(decisions[choice % decisions.size]))
      :repeat(choice) => requests.push(decisions[choice % decisions.size])
      :reject_some(_) if merged.is_empty() => {}
      :reject_some(choices) =>
        requests.push(:reject_all(choices.map(choice => merged[choice % merged.size])))
      :cut_off(inside) => requests.push(:reject_all(crossing(merged, inside)))
    }
  }

  requests
}

fn is_decision(request: Request) -> Bool {
  request is :merge(_, _) | :keep_apart(_, _) | :reject(_, _)
}

fn merged_pair(request: Request) -> (Document, Document)? {
  if request is :merge(first, second) { (second, first) } else { none }
}

fn opposite_of(decision: Request) -> Request {
  match decision {
    :merge(first, second) => :withdraw(second, first)
    :keep_apart(first, second) | :reject(first, second) => :lift(second, first)
    else => panic("only a decision can be taken back")
  }
}

fn rejection_of(decision: Request) -> Request {
  match decision {
    :merge(first, second) | :keep_apart(first, second) | :reject(first, second) =>
      :reject(second, first)
    else => panic("only a decision can be rejected")
  }
}
