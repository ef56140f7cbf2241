// Checks, on real threads, that a scanner can't undo a rejection.
//
// The scanner reports the middle match of a long path nonstop. A reviewer keeps rejecting that
// match, and lifting the prohibition again.

import families { Families, Prohibition }
import ./support/rules { check }
import ./support/threads { review_beside_scanner }

const document_count = 1000
const middle = Prohibition { first: 499, second: 500 }
const rounds = 3000

fn scan() {
  _ = families.merge(middle.first, middle.second) catch Prohibition(_) {}
}

fn review() {
  for _ in 0..rounds {
    _ = families.merge(middle.first, middle.second)
    families.reject(middle.first, middle.second)
    check(not families.are_together(0, document_count - 1), "a rejection keeps the halves apart")
    check(families.prohibitions_of(0) == [middle], "a rejection leaves just its prohibition")
    families.lift(middle.first, middle.second)
  }
}

fn main() {
  with Families = families.new(document_count) {
    for document in 1..document_count { _ = families.merge(document - 1, document) }
    review_beside_scanner(review, scan)
  }
}
