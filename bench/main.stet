// Times the package on real threads. Its one argument is the number of documents.

import cores
import families { Families }
import random

// A merge's two documents are either from one folder or from anywhere. The second kind soon makes
// one huge group, whose root every thread needs.
type Workload = folders | anywhere

const folder_size = 16
const merges_per_document = 2
const calls_per_prohibition = 100

fn scan(workload: Workload, thread: Int, call_count: Int) {
  count = Families.document_count()
  var rng = random.new(thread)
  for call in 0..call_count {
    first = rng.below(count)
    second = match workload {
      :folders => (first - first % folder_size + rng.below(folder_size)) % count
      :anywhere => rng.below(count)
    }

    // Refusals are a normal part of the load.
    if call % calls_per_prohibition == 0 {
      families.keep_apart(first, second) catch families.AlreadyTogether(_) {}
    } else {
      _ = families.merge(first, second) catch families.Prohibition(_) { continue }
    }
  }
}

fn time<E>(work: fn() fails E) -> Duration fails E {
  start = Clock.monotonic()
  work()
  Clock.monotonic() - start
}

fn time_reading() {
  var groups = List<List<Int>>(), members = List<Int>()
  listing_time = time(() => { groups = families.groups() })
  largest = groups.max_by(group => group.size) else return
  group_time = time(() => { members = families.group_of(largest[0]) })
  Console.print(
    "  all {groups.size} groups in {listing_time}, one of {members.size} in {group_time}"
  )
}

fn main() -> u8 {
  count = (if Env.args() is [argument] { argument.to_int() } else { none }) else {
    Log.line("usage: bench DOCUMENTS")
    return 2
  }

  collection = families.new(count)
  call_count = count * merges_per_document
  for workload in Workload.all {
    Console.print("{call_count} calls, {workload.name}")
    for threads in [1, 2, 4, 16] {
      with Families = collection {
        elapsed =
          time(() => cores.each(threads, thread => scan(workload, thread, call_count / threads)))
        Console.print("  {threads.with_noun("thread", "threads")}: {elapsed.ms()} ms")
        if threads == 16 { time_reading() }
      }
    }
  }

  0
}
