// Checks, on real threads, that a call gets its turn while others hold every lock nonstop.
//
// The collection has two long paths. Busy threads repeat one kind of call on the first, and
// meanwhile another thread makes each kind of call on both.

import cores
import families { Families }
import tasks
import ./support/rules { check }
import ./support/threads { Progress, Race }

const path_length = 100_000
const time_limit = 5s

// What the busy threads repeat. Between them, these make every call that holds every lock.
type Load = reject | reject_all | withdraw | lift | groups | matches_of | prohibitions_of

// Documents from here on are in neither path. Each busy thread but the first has one of them.
const first_spare = 2 * path_length

fn repeat(load: Load, thread: Int) {
  (leaf, member) = (if thread == 0 { 0 } else { first_spare + thread }, 1)
  _ = families.merge(leaf, member)

  // It gives up in the end, so that a call that never gets a turn fails and doesn't hang.
  deadline = Clock.monotonic() + 4 * time_limit
  while not Progress.is_finished() and Clock.monotonic() < deadline {
    match load {
      :reject | :reject_all => {
        if load is :reject {
          families.reject(leaf, member)
        } else {
          families.reject_all([(leaf, member)])
        }

        families.lift(leaf, member)
        _ = families.merge(leaf, member)
      }
      :withdraw => {
        _ = families.withdraw(leaf, member)
        _ = families.merge(leaf, member)
      }
      :lift => {
        families.keep_apart(leaf, first_spare)
        families.lift(leaf, first_spare)
      }
      :groups => _ = families.groups()
      :matches_of => _ = families.matches_of(member)
      :prohibitions_of => _ = families.prohibitions_of(member)
    }

    Progress.count_round()
  }
}

fn in_time<T, E>(call: fn() -> T fails E) -> T fails E {
  start = Clock.monotonic()
  answer = call()
  check(Clock.monotonic() - start < time_limit, "a call gets its turn")
  answer
}

fn make_each_call() {
  while not Progress.is_under_way() {}
  check(in_time(() => families.chain(100_000, 199_999))?.size == 99_999, "a chain is whole")
  check(in_time(() => families.chain(1, 99_999))?.size == 99_998, "a chain is whole")
  check(in_time(() => families.group_of(100_000)).size == 100_000, "a group is whole")
  check(in_time(() => families.group_of(1)).size >= 99_999, "a group is whole")
  check(in_time(() => families.are_together(1, 99_999)), "a path stays together")
  check(in_time(() => families.groups()).any(group => group[0] == 100_000), "a group is listed")
  check(in_time(() => families.matches_of(100_000)).size == 99_999, "matches are listed")
  check(in_time(() => families.prohibitions_of(100_000)).size >= 1, "prohibitions are listed")
  in_time(() => families.reject(100_000, 100_001))
  in_time(() => families.lift(100_000, 100_001))
  check(in_time(() => families.withdraw(199_998, 199_999)) == :split, "a path splits")
  Progress.finish()
}

fn make_two_paths() {
  for start in [0, path_length] {
    for document in start + 1..start + path_length { _ = families.merge(document - 1, document) }
  }
}

fn race(load: Load, busy_threads: Int) {
  Log.line("{load.name}, on {busy_threads.with_noun("thread", "threads")}")
  with Families = families.new(first_spare + busy_threads), Progress = Race {} {
    make_two_paths()

    // A long list of prohibitions holds the locks for long, too.
    prohibitions = if load is :prohibitions_of { path_length } else { 1 }
    for at in 0..prohibitions { families.keep_apart(1 + at / 2, path_length + at) }
    cores.each(busy_threads + 1, thread => {
      if thread < busy_threads { repeat(load, thread) } else { make_each_call() }
    })
  }
}

// If each of these corrections waited for the reader, they would take minutes.
fn correct_beside_reader() {
  make_two_paths()
  cores.each(2, thread => {
    if thread == 0 {
      while not Progress.is_finished() { _ = families.chain(0, 99_999) }
      return
    }

    in_time(() => {
      for _ in 0..20_000 {
        _ = families.merge(first_spare, first_spare + 1)
        families.reject(first_spare, first_spare + 1)
        families.lift(first_spare, first_spare + 1)
      }
    })

    Progress.finish()
  })
}

fn read_until_stopped(round: Int) {
  tasks.isolated(limits: tasks.Limits { cpu: :total(50ms) }, () => {
    loop {
      if round % 2 == 0 { _ = families.chain(round, 99_999) } else { _ = families.matches_of(0) }
    }
  }) catch tasks.StopReport(_) {}
}

// The tasks share one thread, so a correction can run between a reader's stop and its cleanup.
fn correct_beside_stopped_readers() {
  make_two_paths()
  tasks.each_index(4, task => {
    for round in 0..10 {
      if task % 2 == 0 {
        read_until_stopped(round)
      } else {
        member = path_length + task
        in_time(() => families.reject(member, member + 1))
        families.lift(member, member + 1)
        _ = families.merge(member, member + 1)
        if tasks.sleep(1ms) is not :woke { return }
      }
    }
  })
}

fn main() {
  for load in Load.all {
    for busy_threads in [1, 3] { race(load, busy_threads) }
  }

  with Families = families.new(first_spare + 2), Progress = Race {} { correct_beside_reader() }
  with Families = families.new(first_spare) { correct_beside_stopped_readers() }
}
