// Checks, on real threads, that a scanner can't undo a rejection.
//
// The scanner reports the middle match of a long path nonstop. A reviewer keeps rejecting that
// match, and lifting the prohibition again.

import cores
import families { Families, Prohibition }
import ./rules { check }

const document_count = 1000
const middle = Prohibition { first: 499, second: 500 }
const rounds = 3000

type Review { is_over: Bool = false }

fn Review.finish(edit self) { @is_over = true }

fn Review.is_finished(self) -> Bool { @is_over }

locked port Progress = Review { finish, is_finished }

fn scan() {
  while not Progress.is_finished() {
    _ = families.merge(middle.first, middle.second) catch Prohibition(_) {}
  }
}

fn review() {
  for _ in 0..rounds {
    _ = families.merge(middle.first, middle.second)
    families.reject(middle.first, middle.second)
    check(not families.are_together(0, document_count - 1), "a rejection keeps the halves apart")
    check(families.prohibitions_of(0) == [middle], "a rejection leaves just its prohibition")
    families.lift(middle.first, middle.second)
  }
}

fn main() {
  with Families = families.new(document_count), Progress = Review {} {
    for document in 1..document_count { _ = families.merge(document - 1, document) }
    cores.each(2, thread => {
      if thread == 0 { return scan() }
      review() catch failure {
        Log.line("{failure}")
        check(false, "each of the reviewer's calls succeeds")
      }

      Progress.finish()
    })
  }
}
