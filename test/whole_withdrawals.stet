// Checks, on real threads, that readers never see half a withdrawal.
//
// One thread withdraws the middle match of a long path and merges it again. It goes on until the
// readers have finished, so they also have to finish while it does.

import cores
import families { Families, Link }
import ./support/rules { check, range }
import ./support/threads { Progress, Race }

const document_count = 1000
const middle = document_count / 2
const reader_count = 3
const min_withdrawals = 2000

// Each read may wait out dozens of withdrawals this small.
const reads_per_thread = 100

fn correct(is_ring: Bool) {
  withdrawn: families.Withdrawn = if is_ring { :still_together } else { :split }
  merged: families.Merged = if is_ring { :already_together } else { :joined }
  var count = 0
  while count < min_withdrawals or not Progress.is_finished() {
    check(families.withdraw(middle - 1, middle) == withdrawn, "only a path is split")
    check(families.merge(middle - 1, middle) == merged, "only a path is joined again")
    count += 1
  }
}

fn read_path() {
  whole = range(0, document_count)
  (low, high) = (range(0, middle), range(middle, document_count))
  group = families.group_of(0)
  check(group == low or group == whole, "a group is listed whole")

  groups = families.groups()
  check(groups == [low, high] or groups == [whole], "every group is listed whole")

  links = range(1, document_count).map(to => Link { from: to - 1, to })
  chain = families.chain(0, document_count - 1)
  check(chain is none or chain == links, "a chain is whole")

  matches = families.matches_of(0).map(pair => pair.first)
  check(
    matches == range(0, middle - 1) or matches == range(0, document_count - 1),
    "a group's matches are listed whole",
  )

  check(families.are_together(0, middle - 1), "documents on one side stay together")
  check(families.merge(middle + 1, middle) == :already_together, "a match can be repeated")
}

fn read_ring() {
  whole = range(0, document_count)
  check(families.are_together(middle - 1, middle), "a ring stays together")
  check(families.group_of(0) == whole and families.groups() == [whole], "a ring stays one group")
  check(families.chain(middle - 1, middle) is not none, "a ring always has a chain")
}

fn run(is_ring: Bool) {
  with Families = families.new(document_count), Progress = Race { unfinished: reader_count } {
    for document in 1..document_count { _ = families.merge(document - 1, document) }
    if is_ring { _ = families.merge(document_count - 1, 0) }
    cores.each(reader_count + 1, thread => {
      if thread == reader_count { return correct(is_ring) }
      for _ in 0..reads_per_thread {
        if is_ring { read_ring() } else { read_path() }
      }

      Progress.finish()
    })
  }
}

fn main() {
  run(false)
  run(true)
}
