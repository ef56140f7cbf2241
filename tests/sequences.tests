// Generated calls on one thread, with each answer judged by the model.

import families { Families }
import ./judge { audit, perform_and_check }
import ./model { Model }
import ./requests { Document, Pairs, Request, document_count }
import ./steps { Step, crossing, requests_for }

test "one thread's answers agree with the model" (steps: List<Request>) {
  with Families = families.new(document_count) {
    var model = Model {}
    perform_and_check(edit model, steps + audit())
  }
}

test "a thread that often takes its decisions back agrees with the model" (steps: List<Step>) {
  with Families = families.new(document_count) {
    var model = Model {}
    perform_and_check(edit model, requests_for(steps) + audit())
  }
}

// `extra` can leave a match in the list with another route, or put a pair there that's no match.
test "a list that cuts any documents off from the rest agrees with the model" (
  merged: Pairs,
  inside: List<Document>,
  extra: (Document, Document)?,
) {
  var pairs = crossing(merged, inside)
  if extra is some(pair) { pairs.insert(pairs.size / 2, pair) }

  var calls = merged.map(((first, second)) => Request.merge(first, second))
  calls.push(:reject_all(pairs))
  with Families = families.new(document_count) {
    var model = Model {}
    perform_and_check(edit model, calls + audit())
  }
}
