// Has real threads make decisions and take them back, all in the same few groups. Each pair belongs
// to one thread, which therefore knows whether it stands. At the end, the collection has to hold
// just what the threads think that it does.

import cores
import families { AlreadyTogether, Families, NotAMatch, NotAProhibition, Prohibition }
import random
import ./support/rules { check }
import ./support/threads { Collected }

const thread_count = 8
const calls_per_thread = 500

type Pair = (Int, Int)

data Standing { matches: Set<Pair> = Set(), prohibitions: Set<Pair> = Set() }

fn Standing.merge(edit self, pair: Pair) {
  _ = families.merge(pair.0, pair.1) catch Prohibition(_) {
    return check(not @matches.has(pair), "a standing match can be repeated")
  }

  check(not @prohibitions.has(pair), "a prohibited pair is never merged")
  @matches.add(pair)
}

fn Standing.keep_apart(edit self, pair: Pair) {
  families.keep_apart(pair.0, pair.1) catch AlreadyTogether(_) {
    return check(not @prohibitions.has(pair), "a standing prohibition can be repeated")
  }

  check(not @matches.has(pair), "a matched pair is never kept apart")
  @prohibitions.add(pair)
}

fn Standing.reject(edit self, pair: Pair) {
  families.reject(pair.1, pair.0) catch failure {
    return match failure {
      NotAMatch(_) => check(not @matches.has(pair), "no match is lost")
      AlreadyTogether(_) => check(@matches.has(pair), "only a match can have another route")
      else => check(false, "every document exists")
    }
  }

  check(@matches.swap_remove(pair), "only a standing match is rejected")
  @prohibitions.add(pair)
}

fn Standing.take_back(edit self, pair: Pair) {
  if @matches.swap_remove(pair) {
    check(families.are_together(pair.0, pair.1), "a match keeps its documents together")
    _ = families.withdraw(pair.1, pair.0) catch NotAMatch(_) { check(false, "no match is lost") }
  }

  if @prohibitions.swap_remove(pair) {
    check(not families.are_together(pair.0, pair.1), "a prohibition keeps its documents apart")
    families.lift(pair.1, pair.0) catch NotAProhibition(_) {
      check(false, "no prohibition is lost")
    }
  }
}

fn work(thread: Int, seed: Int) -> Standing {
  var standing = Standing {}, rng = random.new(seed)
  count = Families.document_count()
  pairs = List.filled_by(6, _ => {
    lower = rng.below((count - 1) / thread_count) * thread_count + thread
    (lower, lower + 1 + rng.below(count - 1 - lower))
  })

  for _ in 0..calls_per_thread {
    pair = pairs[rng.below(pairs.size)]
    match rng.below(11) {
      0 => standing.keep_apart(pair)
      1..=4 => standing.take_back(pair)
      5 => standing.reject(pair)
      else => standing.merge(pair)
    }
  }

  standing
}

fn check_group(group: [Int], matches: [Pair], prohibitions: [Pair]) {
  check(families.group_of(group[0]) == group, "the two listings agree")
  check(
    matches.all(((lower, higher)) => group.has(lower) == group.has(higher)),
    "no match leads out of a group",
  )

  check(
    not prohibitions.any(((lower, higher)) => group.has(lower) and group.has(higher)),
    "documents under a prohibition never share a group",
  )

  check(
    families.matches_of(group[0]).map(pair => (pair.first, pair.second))
      == matches.filter(((lower, _)) => group.has(lower)),
    "a group lists its standing matches",
  )

  check(
    families.prohibitions_of(group[0]).map(pair => (pair.first, pair.second))
      == prohibitions.filter(((lower, higher)) => group.has(lower) or group.has(higher)),
    "a group lists its standing prohibitions",
  )

  for member in group {
    links = families.chain(group[0], member) else panic("broken: two members have a chain")
    check(
      links.all(link => matches.has((min(link.from, link.to), max(link.from, link.to)))),
      "a chain uses only standing matches",
    )
  }
}

locked port Results = Collected<Standing>

fn main() {
  for round in 0..200 {
    with Families = families.new(17 + round % 3 * thread_count), Results = Collected {} {
      cores.each(thread_count, thread => Results.add(work(thread, round * thread_count + thread)))
      all = Results.take_all()
      matches = all.flat_map(standing => standing.matches.keys()).sorted()
      prohibitions = all.flat_map(standing => standing.prohibitions.keys()).sorted()
      for group in families.groups() { check_group(group, matches, prohibitions) }
    }
  }
}
