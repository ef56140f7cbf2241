// Checks, on real threads, that a reader gets its turn while corrections go on.

import cores
import families { Families }
import ./rules { check }

const path_length = 100_000
const time_limit = 5s

type Race { rounds: Int = 0, is_over: Bool = false }

fn Race.count_round(edit self) { @rounds += 1 }

fn Race.is_under_way(self) -> Bool { @rounds > 0 }

fn Race.finish(edit self) { @is_over = true }

fn Race.is_finished(self) -> Bool { @is_over }

locked port Progress = Race { count_round, is_under_way, finish, is_finished }

fn in_time<T, E>(call: fn() -> T fails E) -> T fails E {
  start = Clock.monotonic()
  answer = call()
  check(Clock.monotonic() - start < time_limit, "a call gets its turn")
  answer
}

// It gives up in the end, so that a reader that never gets a turn fails and doesn't hang.
fn correct() {
  deadline = Clock.monotonic() + 4 * time_limit
  while not Progress.is_finished() and Clock.monotonic() < deadline {
    families.reject(0, 1)
    families.lift(0, 1)
    _ = families.merge(0, 1)
    Progress.count_round()
  }
}

fn read() {
  while not Progress.is_under_way() {}
  check(in_time(() => families.chain(100_000, 199_999))?.size == 99_999, "a chain is whole")
  check(in_time(() => families.chain(1, 99_999))?.size == 99_998, "a chain is whole")
  check(in_time(() => families.group_of(100_000)).size == 100_000, "a group is whole")
  Progress.finish()
}

fn make_two_paths() {
  for start in [0, path_length] {
    for document in start + 1..start + path_length { _ = families.merge(document - 1, document) }
  }
}

fn main() {
  with Families = families.new(2 * path_length), Progress = Race {} {
    make_two_paths()
    cores.each(2, thread => if thread == 0 { correct() } else { read() })
  }
}
