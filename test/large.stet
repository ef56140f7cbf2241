// Checks that documents stay distinct in collections of millions. The port's keys wrap around, so
// with too few nodes, a high number would silently reach a low one's node.

import families { Families, Link, Prohibition, UnknownDocument }
import ./support/rules { check }

fn join(first: Int, second: Int) {
  check(families.merge(first, second) == :joined, "separate documents are joined")
}

fn refusal(first: Int, second: Int) -> Prohibition? {
  _ = families.merge(first, second) catch Prohibition(named) { return named }
  none
}

fn is_unknown(document: Int) -> Bool {
  _ = families.merge(document, 0) catch UnknownDocument(named) { return named.document == document }
  false
}

// 1,048,577 would be taken for 1 if there were 2^20 nodes.
fn check_prohibition_past_a_million() {
  join(0, 1)
  check(not families.are_together(1_048_577, 0), "a document that wasn't merged is apart")
  families.keep_apart(1_048_577, 0)
  check(
    refusal(1, 1_048_577) == Prohibition { first: 0, second: 1_048_577 },
    "a refusal names its prohibition",
  )
}

fn check_end_of_collection() {
  check(families.group_of(2_999_999) == [2_999_999], "the last document begins alone")
  check(is_unknown(3_000_000), "the number after the last is refused")
}

// 16,777,217 would be taken for 1 if there were 2^24 nodes.
fn check_merge_leaves_others_alone() {
  join(0, 1)
  check(not families.are_together(16_777_217, 0), "a document that wasn't merged is apart")
  check(families.group_of(19_999_999) == [19_999_999], "the last document stays alone")
}

fn check_group_that_spans_the_collection() {
  families.keep_apart(0, 19_999_999)
  join(1, 19_999_998)
  join(0, 1)
  check(
    refusal(19_999_998, 19_999_999) == Prohibition { first: 0, second: 19_999_999 },
    "a refusal names its prohibition",
  )

  links: List<Link> = [Link { from: 0, to: 1 }, Link { from: 1, to: 19_999_998 }]
  check(families.chain(0, 19_999_998) == links, "a chain follows accepted links")
}

// Document 0 becomes a child at once, so a number that wrapped round to it would be found together
// with the one before it.
fn check_every_document_is_new() {
  for document in 1..Families.document_count() { join(document, document - 1) }
}

// Only the collection is large for the small withdrawals, so they have to be quick.
fn check_withdrawals() {
  for document in 0..999_999 { join(document, document + 1) }
  check(families.withdraw(499_999, 500_000) == :split, "a path splits")
  check(families.group_of(0) == List.filled_by(500_000, at => at), "a split keeps each half whole")

  start = Clock.monotonic()
  for _ in 0..10_000 {
    join(2_000_000, 2_000_001)
    check(families.withdraw(2_000_000, 2_000_001) == :split, "a pair splits")
  }

  check(Clock.monotonic() - start < 1s, "a withdrawal's time doesn't go with the collection")
}

fn check_rejections() {
  for document in 0..999_999 { join(document, document + 1) }
  families.reject(499_999, 500_000)
  check(families.group_of(0) == List.filled_by(500_000, at => at), "a rejection splits a path")

  start = Clock.monotonic()
  for _ in 0..10_000 {
    join(2_000_000, 2_000_001)
    families.reject(2_000_000, 2_000_001)
    families.lift(2_000_000, 2_000_001)
  }

  check(Clock.monotonic() - start < 1s, "a rejection's time doesn't go with the collection")
}

// The list's two groups are at opposite ends of the collection.
fn check_lists() {
  pairs: List<(Int, Int)> = [(0, 1), (2_999_999, 2_999_998)]
  start = Clock.monotonic()
  for _ in 0..10_000 {
    for (first, second) in pairs { join(first, second) }
    families.reject_all(pairs)
    for (first, second) in pairs { families.lift(first, second) }
  }

  check(Clock.monotonic() - start < 1s, "a list's time doesn't go with the collection")
}

// The listings come after the first two checks, since with too few nodes they might never end.
fn main() {
  with Families = families.new(3_000_000) { check_prohibition_past_a_million() }
  with Families = families.new(20_000_000) { check_every_document_is_new() }
  with Families = families.new(3_000_000) { check_end_of_collection() }
  with Families = families.new(3_000_000) { check_withdrawals() }
  with Families = families.new(3_000_000) { check_rejections() }
  with Families = families.new(3_000_000) { check_lists() }
  with Families = families.new(20_000_000) { check_merge_leaves_others_alone() }
  with Families = families.new(20_000_000) { check_group_that_spans_the_collection() }
}
