// Times the corrections. Its one argument is the number of documents in the large group.

import cores
import families { Families }
import random

type Workload = path | tangle | pair | two_families | star | many_pairs | ring

const repeats = 10_000

fn report<T, E>(what: Str, work: fn() -> T fails E) fails E {
  start = Clock.monotonic()
  _ = work()
  Console.print("  {what}: {Clock.monotonic() - start}")
}

// Each document is matched with the one before it, so every match is a link.
fn time_path(size: Int) {
  Console.print("A path of {size}")
  for document in 1..size { _ = families.merge(document - 1, document) }
  middle = size / 2
  report("listing its matches", () => families.matches_of(0))
  report("a withdrawal that splits it", () => families.withdraw(middle - 1, middle))
  _ = families.merge(middle - 1, middle)
  report("a rejection that splits it", () => families.reject(middle - 1, middle))
}

// Each document is matched with two earlier ones, at random. The first of them is a link.
fn time_tangle(size: Int) {
  Console.print("A group of {size}, with twice as many random matches")
  var rng = random.new(0)
  for document in 1..size {
    for _ in 0..2 { _ = families.merge(rng.below(document), document) }
    if document % 100 == 0 { families.keep_apart(document, size + document) }
  }

  report("listing its matches", () => families.matches_of(0))
  report("listing its prohibitions", () => families.prohibitions_of(0))
  report("lifting one", () => families.lift(100, size + 100))
  _ = families.merge(0, size - 1)
  report("withdrawing a match that isn't a link", () => families.withdraw(0, size - 1))
  report("withdrawing a link", () => families.withdraw(0, 1))
  report("a rejection of a link that fails", () => {
    families.reject(0, 2) catch families.AlreadyTogether(_) {}
  })

  _ = families.merge(0, size)
  report("a rejection that succeeds", () => families.reject(0, size))
}

fn time_pair() {
  Console.print("A group of two")
  report("{repeats} merges and withdrawals", () => {
    for _ in 0..repeats {
      _ = families.merge(0, 1)
      _ = families.withdraw(0, 1)
    }
  })

  report("{repeats} merges, rejections and lifts", () => {
    for _ in 0..repeats {
      _ = families.merge(0, 1)
      families.reject(0, 1)
      families.lift(0, 1)
    }
  })
}

// Every pair of 600 documents is matched, whatever the size of the large group.
fn time_two_families() {
  Console.print("Two families of 300, all matched")
  for first in 0..600 {
    for second in first + 1..600 { _ = families.merge(first, second) }
  }

  pairs = List.filled_by(300 * 300, at => (at / 300, 300 + at % 300))
  report("rejecting the {pairs.size} matches between them", () => families.reject_all(pairs))
}

fn time_list(what: Str, pairs: [(Int, Int)]) {
  Console.print(what)
  for (first, second) in pairs { _ = families.merge(first, second) }
  report("rejecting all {pairs.size} matches", () => families.reject_all(pairs))
}

fn time_ring() {
  Console.print("A ring of three")
  report("{repeats} rounds of three merges, a list of two and two lifts", () => {
    for _ in 0..repeats {
      for (first, second) in [(0, 1), (1, 2), (0, 2)] { _ = families.merge(first, second) }
      families.reject_all([(0, 1), (0, 2)])
      families.lift(0, 1)
      families.lift(0, 2)
    }
  })
}

fn main() -> u8 {
  size = (if Env.args() is [argument] { argument.to_int() } else { none }) else {
    Log.line("usage: corrections DOCUMENTS")
    return 2
  }

  for workload in Workload.all {
    with Families = families.new(max(3 * size, 600)) {
      // Locks cost almost nothing unless there's a second thread.
      cores.each(2, thread => {
        if thread > 0 { return }
        match workload {
          :path => time_path(size)
          :tangle => time_tangle(size)
          :pair => time_pair()
          :two_families => time_two_families()
          :star => time_list("A star of {size}", List.filled_by(size - 1, at => (0, at + 1)))
          :many_pairs =>
            time_list("{size} groups of two", List.filled_by(size, at => (2 * at, 2 * at + 1)))
          :ring => time_ring()
        }
      })
    }
  }

  0
}
