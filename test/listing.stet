// Checks, on real threads, that `groups()` lets merges go ahead once it has copied the pointers.

import cores
import ../families { Families, Nodes }
import ../forest/node { Id, MergeRecord }
import ./support/rules { check }
import ./support/threads { Progress, Race }

const path_length = 50_000

// On a listing that's any quicker, a busy machine's pauses could look like waits for a lock.
const shortest_listing = 500ms

// No merges could make a tree this deep. It's copied at once, but takes seconds to climb.
fn make_one_long_path() {
  for at in 0..path_length {
    parent = Id(at + 1)
    record = MergeRecord { parent, child_end: Id(at), parent_end: parent, size: parent + 1 }
    Nodes.become_child(at, record, parent)
  }
}

fn time_listing() -> Duration {
  start = Clock.monotonic()
  _ = families.groups()
  Progress.finish()
  Clock.monotonic() - start
}

// A refused merge locks both of its roots, and can be tried any number of times.
fn time_slowest_merge(first: Int, second: Int) -> Duration {
  var slowest = 0ms
  while not Progress.is_finished() {
    start = Clock.monotonic()
    _ = families.merge(first, second) catch families.Prohibition(_) {}
    slowest = max(slowest, Clock.monotonic() - start)
  }

  slowest
}

fn main() {
  (first, second) = (path_length + 1, path_length + 2)
  with Families = families.new(second + 1), Progress = Race {} {
    make_one_long_path()
    families.keep_apart(first, second)
    times = cores.map([true, false], is_lister => {
      if is_lister { time_listing() } else { time_slowest_merge(first, second) }
    })

    (listing, merge) = (times[0], times[1])
    Log.line("the listing took {listing}, and the slowest merge {merge}")
    check(listing >= shortest_listing, "the listing is slow enough to show a wait")
    check(merge <= listing / 2, "a merge waits for a listing only while it copies")
  }
}
