// Times the corrections. Its one argument is the number of documents in the large group.

import cores
import families { Families }
import random

type Workload = path | tangle | pair

const repeats = 10_000

fn report<T, E>(what: Str, work: fn() -> T fails E) fails E {
  start = Clock.monotonic()
  _ = work()
  Console.print("  {what}: {Clock.monotonic() - start}")
}

// Each document is matched with the one before it, so every match is a link.
fn time_path(size: Int) {
  Console.print("A path of {size}")
  for document in 1..size { _ = families.merge(document - 1, document) }
  middle = size / 2
  report("listing its matches", () => families.matches_of(0))
  report("a withdrawal that splits it", () => families.withdraw(middle - 1, middle))
  _ = families.merge(middle - 1, middle)
  report("a rejection that splits it", () => families.reject(middle - 1, middle))
}

// Each document is matched with two earlier ones, at random. The first of them is a link.
fn time_tangle(size: Int) {
  Console.print("A group of {size}, with twice as many random matches")
  var rng = random.new(0)
  for document in 1..size {
    for _ in 0..2 { _ = families.merge(rng.below(document), document) }
    if document % 100 == 0 { families.keep_apart(document, size + document) }
  }

  report("listing its matches", () => families.matches_of(0))
  report("listing its prohibitions", () => families.prohibitions_of(0))
  report("lifting one", () => families.lift(100, size + 100))
  _ = families.merge(0, size - 1)
  report("withdrawing a match that isn't a link", () => families.withdraw(0, size - 1))
  report("withdrawing a link", () => families.withdraw(0, 1))
  report("a rejection of a link that fails", () => {
    families.reject(0, 2) catch families.AlreadyTogether(_) {}
  })

  _ = families.merge(0, size)
  report("a rejection that succeeds", () => families.reject(0, size))
}

fn time_pair() {
  Console.print("A group of two")
  report("{repeats} merges and withdrawals", () => {
    for _ in 0..repeats {
      _ = families.merge(0, 1)
      _ = families.withdraw(0, 1)
    }
  })

  report("{repeats} merges, rejections and lifts", () => {
    for _ in 0..repeats {
      _ = families.merge(0, 1)
      families.reject(0, 1)
      families.lift(0, 1)
    }
  })
}

fn main() -> u8 {
  size = (if Env.args() is [argument] { argument.to_int() } else { none }) else {
    Log.line("usage: corrections DOCUMENTS")
    return 2
  }

  for workload in Workload.all {
    with Families = families.new(3 * size) {
      // Locks cost almost nothing unless there's a second thread.
      cores.each(2, thread => {
        if thread > 0 { return }
        match workload {
          :path => time_path(size)
          :tangle => time_tangle(size)
          :pair => time_pair()
        }
      })
    }
  }

  0
}
