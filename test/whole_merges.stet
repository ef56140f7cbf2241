// Checks, on real threads, that readers never see half a merge.
//
// One thread joins the documents from left to right, in blocks of 2, 4, 8 and so on. So the others
// can tell from an answer alone whether there was a moment when it was true.

import cores
import families { Families, Link }
import random
import ./support/rules { check }

const reader_count = 3
const pairs_per_listing = 10

// Joins two blocks of one size as soon as both are whole, by the documents where they touch.
fn join_blocks() {
  for end in 1..=Families.document_count() {
    var size = 1
    while end % (2 * size) == 0 {
      check(families.merge(end - size - 1, end - size) == :joined, "separate blocks are joined")
      size *= 2
    }
  }
}

fn is_block(group: [Int]) -> Bool {
  group.size.is_power_of_two()
    and group[0] % group.size == 0
    and group == List.filled_by(group.size, at => group[0] + at)
}

fn checked_group_of(document: Int) -> List<Int> {
  group = families.group_of(document)
  check(is_block(group) and group.has(document), "a document's group is listed whole")
  group
}

fn check_listing() {
  var listed = 0, last_size = Families.document_count()
  for group in families.groups() {
    check(is_block(group) and group[0] == listed, "every group is listed whole")
    check(group.size <= last_size, "no merge is listed without the ones before it")
    listed += group.size
    last_size = group.size
  }

  check(listed == Families.document_count(), "every document is listed")
}

fn check_pair(low: Int, high: Int) {
  was_listed = checked_group_of(low).has(high)
  were_together = families.are_together(low, high)
  chain = families.chain(low, high)
  is_listed = checked_group_of(high).has(low)
  check(
    [was_listed, were_together, chain is not none, is_listed].is_sorted(),
    "documents that one call finds together are together in the next",
  )

  if chain is some(links) {
    expected = List.filled_by(high - low, at => Link { from: low + at, to: low + at + 1 })
    check(links == expected, "a chain goes by each document between its ends")
  }
}

// The merges are all in the first block or its twin, so it asks about those.
fn watch(seed: Int) {
  var rng = random.new(seed), done = 1
  while done < Families.document_count() {
    for _ in 0..pairs_per_listing {
      high = done + rng.below(done)
      check_pair(rng.below(high), high)
    }

    check_listing()
    done = checked_group_of(0).size
  }
}

fn run(round: Int, document_count: Int) {
  with Families = families.new(document_count) {
    cores.each(reader_count + 1, thread => {
      if thread < reader_count { watch(round * reader_count + thread) } else { join_blocks() }
    })
  }
}

fn main() {
  run(0, 1 << 18)
  for round in 1..=200 { run(round, 1 << 13) }
}
