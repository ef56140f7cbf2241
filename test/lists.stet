// Checks, on real threads, that a reviewer can take back many matches quickly, and that a scanner
// can't stop that.

import families { Families, Link, Prohibition }
import ./support/rules { check, range }
import ./support/threads { review_beside_scanner }

const time_limit = 5s

fn reject_in_time(pairs: [(Int, Int)]) {
  start = Clock.monotonic()
  families.reject_all(pairs)
  check(Clock.monotonic() - start < time_limit, "a list is rejected in seconds at most")
}

fn part_two_families(is_ascending: Bool) {
  for first in 0..600 {
    for second in first + 1..600 { _ = families.merge(first, second) }
  }

  pairs = range(0, 300).flat_map(first => range(300, 600).map(second => (first, second)))
  reject_in_time(if is_ascending { pairs } else { pairs.reversed() })
  check(families.groups() == [range(0, 300), range(300, 600)], "the families are parted")
  check(families.matches_of(0).size == 44_850, "a family's own matches stand")
  check(families.prohibitions_of(0).size == 90_000, "each pair is prohibited")

  links: List<Link> = [Link { from: 301, to: 300 }, Link { from: 300, to: 599 }]
  check(families.chain(301, 599) == links, "the lowest matches become links")
}

fn clear_blank_page() {
  for document in 1..40_000 { _ = families.merge(0, document) }
  reject_in_time(range(1, 40_000).map(document => (0, document)))
  check(families.groups() == List.filled_by(40_000, at => range(at, at + 1)), "each is left alone")
  _ = families.merge(39_999, 0) catch Prohibition(named) {
    return check(named == Prohibition { first: 0, second: 39_999 }, "a refusal names its pair")
  }

  check(false, "a rejected match is refused")
}

const ring: List<(Int, Int)> = [(0, 1), (1, 2), (0, 2)]

fn scan_ring() {
  for (first, second) in ring {
    _ = families.merge(first, second) catch Prohibition(_) {}
  }
}

fn review_ring() {
  for _ in 0..20_000 {
    for (first, second) in ring { _ = families.merge(first, second) }
    reject_in_time([(0, 1), (0, 2)])
    check(families.group_of(0) == [0], "a document is taken out of a ring")
    families.lift(0, 1)
    families.lift(0, 2)
  }
}

fn main() {
  for is_ascending in [true, false] {
    with Families = families.new(600) { part_two_families(is_ascending) }
  }

  with Families = families.new(40_000) { clear_blank_page() }
  with Families = families.new(3) { review_beside_scanner(review_ring, scan_ring) }
}
