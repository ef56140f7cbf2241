// Times the package on real threads. Its one argument is the number of documents.

import cores
import families { Families }
import random

// How a thread chooses its documents. All but the last pair one with another from its folder.
// - `boxes`: each thread works through a range of its own.
// - `queue`: the threads take neighboring folders in turn.
// - `folders`: at random.
// - `anywhere`: both at random. That soon makes huge groups, whose roots every thread needs.
type Workload = boxes | queue | folders | anywhere

const folder_size = 16
const calls_per_document = 2
const calls_per_prohibition = 100

fn scan(workload: Workload, thread: Int, threads: Int) {
  count = Families.document_count()
  share = count / threads
  var rng = random.new(thread)
  for call in 0..share * calls_per_document {
    done = call / calls_per_document
    first = match workload {
      :boxes => thread * share + done
      :queue => ((done / folder_size * threads + thread) * folder_size + done % folder_size) % count
      :folders | :anywhere => rng.below(count)
    }

    second = if workload is :anywhere {
      rng.below(count)
    } else {
      (first - first % folder_size + rng.below(folder_size)) % count
    }

    // Refusals are a normal part of the load.
    if call % calls_per_prohibition == 0 {
      families.keep_apart(first, second) catch families.AlreadyTogether(_) {}
    } else {
      _ = families.merge(first, second) catch families.Prohibition(_) { continue }
    }
  }
}

fn time<E>(work: fn() fails E) -> Duration fails E {
  start = Clock.monotonic()
  work()
  Clock.monotonic() - start
}

fn time_reading() {
  var groups = List<List<Int>>(), members = List<Int>()
  listing_time = time(() => { groups = families.groups() })
  largest = groups.max_by(group => group.size) else return
  group_time = time(() => { members = families.group_of(largest[0]) })
  Console.print(
    "  all {groups.size} groups in {listing_time}, one of {members.size} in {group_time}"
  )
}

fn main() -> u8 {
  count = (if Env.args() is [argument] { argument.to_int() } else { none }) else {
    Log.line("usage: bench DOCUMENTS")
    return 2
  }

  collection = families.new(count)
  for workload in Workload.all {
    Console.print("{count * calls_per_document} calls, {workload.name}")
    for threads in [1, 2, 4, 16] {
      with Families = collection {
        elapsed = time(() => cores.each(threads, thread => scan(workload, thread, threads)))
        Console.print("  {threads.with_noun("thread", "threads")}: {elapsed.ms()} ms")
        if threads == 16 { time_reading() }
      }
    }
  }

  0
}
