// Has real threads merge, prohibit and list at once, and then checks every answer that they got
// against the final groups. It runs one large collection, and many small ones where threads
// collide.

import cores
import families { AlreadyTogether, Families, Prohibition }
import random
import ./support/rules { check }
import ./support/threads { Collected }

const thread_count = 8
const calls_per_prohibition = 10
const listings_per_thread = 2
const chains_checked = 100

type Pair = (Int, Int)
type Groups = List<List<Int>>

// What one thread was told.
data Answers {
  joined: List<Pair> = [],
  found_together: List<Pair> = [],
  kept_apart: List<Pair> = [],
  refused: List<(Pair, Prohibition)> = [],
  listings: List<Groups> = [],
  single_groups: Groups = [],
}

fn ordered(first: Int, second: Int) -> Pair { (min(first, second), max(first, second)) }

fn Answers.merge(edit self, first: Int, second: Int) {
  merged = families.merge(first, second) catch Prohibition(prohibition) {
    return @refused.push(((first, second), prohibition))
  }

  match merged {
    :joined => @joined.push(ordered(first, second))
    :already_together => @found_together.push((first, second))
  }
}

fn Answers.keep_apart(edit self, first: Int, second: Int) {
  families.keep_apart(first, second) catch AlreadyTogether(_) {
    return @found_together.push((first, second))
  }

  @kept_apart.push(ordered(first, second))
}

fn work(seed: Int, call_count: Int) -> Answers {
  var answers = Answers {}, rng = random.new(seed)
  for call in 1..=call_count {
    first = rng.below(Families.document_count())
    second = rng.below(Families.document_count())
    if rng.below(calls_per_prohibition) == 0 {
      answers.keep_apart(first, second)
    } else {
      answers.merge(first, second)
    }

    if call % (call_count / listings_per_thread) == 0 {
      answers.listings.push(families.groups())
      answers.single_groups.push(families.group_of(first))
    }
  }

  answers
}

// Checks a listing against the accepted links, and returns each document's position in it.
fn check_listing(groups: Groups, links: [Pair]) -> List<Int> {
  var positions = List<Int?>.filled(Families.document_count(), none)
  for position, group in groups {
    for document in group {
      check(positions[document] is none, "no document is listed twice")
      positions[document] = position
    }
  }

  // Accepted links have no cycles, so a group is connected if it has one fewer than its members.
  inside = links.count(((first, second)) => positions[first] == positions[second])
  check(inside == positions.size - groups.size, "each listed group is held together by its links")
  positions.map(position => position else panic("broken: every document is listed"))
}

fn check_single_group(group: [Int], links: [Pair]) {
  var is_member = List.filled(Families.document_count(), false)
  for document in group { is_member[document] = true }
  inside = links.count(((first, second)) => is_member[first] and is_member[second])
  check(inside == group.size - 1, "a group that's listed alone is held together by its links")
}

fn check_chains(group: [Int], links: Set<Pair>) {
  for end in group.last_items(chains_checked) {
    var at = group[0]
    for link in families.chain(at, end) else panic("broken: two members have a chain") {
      check(link.from == at and links.has(ordered(at, link.to)), "a chain follows accepted links")
      at = link.to
    }

    check(at == end, "a chain reaches its end")
  }
}

fn check_answers(all: [Answers]) {
  links = all.flat_map(answers => answers.joined)
  prohibitions = Set.of(all.flat_map(answers => answers.kept_apart))
  groups = families.groups()
  position = check_listing(groups, links)
  check(links.size == position.size - groups.size, "each accepted merge joins two groups")
  check_chains(groups.max_by(group => group.size) else panic("there are documents"), Set.of(links))

  for answers in all {
    for listing in answers.listings { _ = check_listing(listing, links) }
    for group in answers.single_groups { check_single_group(group, links) }
    for (first, second) in answers.found_together {
      check(position[first] == position[second], "documents that were together stay together")
    }

    for (first, second) in answers.kept_apart {
      check(position[first] != position[second], "documents declared separate never share a group")
    }

    for ((first, second), named) in answers.refused {
      check(prohibitions.has((named.first, named.second)), "a refusal names a real prohibition")
      check(
        ordered(position[first], position[second])
          == ordered(position[named.first], position[named.second]),
        "a refusal names a prohibition between the merge's own groups",
      )
    }
  }
}

locked port Results = Collected<Answers>

fn run(round: Int, document_count: Int, calls_per_thread: Int) {
  with Families = families.new(document_count), Results = Collected {} {
    cores.each(
      thread_count,
      thread => Results.add(work(round * thread_count + thread, calls_per_thread)),
    )
    check_answers(Results.take_all())
  }
}

fn main() {
  run(0, 1_000_000, 125_000)
  for round in 1..=300 { run(round, 1000, 200) }
}
