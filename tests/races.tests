// Several threads at once. The simulator switches between them at each use of a node.

import concurrency_check
import cores
import families { Families }
import ./judge { audit, fits, perform_and_check }
import ./model { Model }
import ./requests { Request, document_count, perform }
import ./steps { Step, requests_for }

// Makes the `setup` requests, and then each script's on a thread of its own. Some order of all the
// calls, one at a time, has to explain every answer and the state that they leave.
fn race(setup: [Request], scripts: [List<Request>]) {
  with Families = families.new(document_count) {
    var start = Model {}
    perform_and_check(edit start, setup)

    var records = simulate(only: [], () => cores.map(scripts, script => record(script)))
    records.push(record(audit()))
    violation = concurrency_check.find_violation(
      start,
      concurrency_check.merge(records),
      (edit model, call) => call.result is some(answer) and fits(edit model, call.request, answer),
    )

    expect violation is none
  }
}

fn record(script: [Request]) -> List<concurrency_check.Call<Request, requests.Answer>> {
  calls =
    script.map(request => concurrency_check.call(request, concurrency_check.Timing {}, perform))
  expect calls.all(call => call.result is not none)
  calls
}

test "of several threads that merge the same two groups, in either order, one joins them" {
  race([:merge(0, 1), :merge(2, 3)], [[:merge(1, 3)], [:merge(3, 1)], [:merge(2, 0)]])
}

test "merges around a ring neither deadlock nor make a cycle" {
  race([], [[:merge(0, 1)], [:merge(1, 2)], [:merge(2, 0)]])
}

test "two documents stay together while their root moves" {
  race(
    [:merge(0, 1), :merge(2, 3), :merge(3, 4)],
    [[:merge(0, 2)], [:are_together(0, 1)], [:are_together(1, 0)]],
  )
}

test "two documents stay together when a new shortcut jumps over the root that one has found" {
  race(
    [:merge(0, 1), :merge(2, 3), :merge(0, 2), :merge(4, 5), :merge(4, 6), :merge(4, 7)],
    [[:are_together(3, 0)], [:merge(4, 0), :group_of(2)]],
  )
}

test "of a merge and a prohibition that contradict each other, one is refused" {
  race([:merge(0, 1), :merge(2, 3)], [[:merge(0, 2)], [:keep_apart(3, 1)]])
}

test "two merges that are each allowed can't together join a prohibited pair" {
  race([:keep_apart(0, 3)], [[:merge(0, 1)], [:merge(1, 2)], [:merge(2, 3)]])
}

test "a prohibition isn't lost while its roots are merged away" {
  race(
    [:merge(2, 3), :merge(2, 4), :merge(5, 6), :merge(5, 7)],
    [[:keep_apart(0, 1)], [:merge(0, 2)], [:merge(1, 5)]],
  )
}

test "a group's listing has all of a merge or none of it" {
  race(
    [:merge(0, 1), :merge(2, 3), :merge(4, 5), :merge(5, 6)],
    [[:group_of(1), :group_of(3)], [:merge(0, 2)], [:merge(1, 6)]],
  )
}

test "a listing of all groups never has a later merge without an earlier one" {
  race([:merge(3, 4)], [[:groups, :groups], [:merge(0, 1), :merge(6, 7)], [:merge(3, 6)]])
}

test "a chain is whole while its group is merged into another" {
  race(
    [:merge(0, 1), :merge(3, 4), :merge(5, 6), :merge(4, 6)],
    [[:chain(1, 2), :chain(2, 5)], [:merge(2, 0)], [:merge(1, 3)]],
  )
}

test "a prohibition is lifted once, and from both groups, while its roots are merged away" {
  race(
    [:keep_apart(0, 1), :merge(2, 3), :merge(4, 5)],
    [[:lift(0, 1), :merge(3, 5)], [:merge(0, 2), :lift(1, 0)], [:merge(1, 4), :prohibitions_of(5)]],
  )
}

test "a listing of matches never has a later one without an earlier one" {
  race(
    [:merge(0, 1), :merge(1, 2), :merge(2, 3)],
    [[:matches_of(3), :matches_of(0)], [:merge(0, 2), :merge(1, 3)], [:merge(3, 4)]],
  )
}

// The path 0-1-2-3. Its tree has two levels, with 3 under 2 under 0.
const path: List<Request> = [:merge(0, 1), :merge(2, 3), :merge(1, 2)]

test "of two threads that withdraw one match, one succeeds" {
  race(path, [[:withdraw(1, 2)], [:withdraw(2, 1)], [:merge(1, 2)]])
}

test "a match isn't left between two groups that have just split" {
  race(path, [[:withdraw(1, 2)], [:merge(0, 3)], [:merge(3, 1)]])
}

test "a merge goes to its own half of a group that splits" {
  race(path, [[:withdraw(1, 2)], [:merge(3, 4)], [:merge(5, 2)]])
}

test "a prohibition goes to its own half of a group that splits" {
  race(path, [[:withdraw(1, 2)], [:keep_apart(3, 4)], [:keep_apart(5, 2)]])
}

// Document 3 leaves before 5 arrives, but a slow search could follow both to the same root.
test "documents that were never together at once aren't found together" {
  (first, second) = each((3, 5), (5, 3))
  request: Request =
    each(:are_together(first, second), :chain(first, second), :keep_apart(first, second))
  race(path + [:merge(4, 5)], [[:withdraw(2, 3), :merge(0, 4)], [request], [request]])
}

test "a slow search leaves no shortcut into the other half" {
  race(path, [[:withdraw(1, 2)], [:are_together(3, 4)], [:are_together(4, 3)]])
}

test "a group's listing has all of a withdrawal or none of it" {
  race(path, [[:withdraw(1, 2), :merge(3, 4)], [:group_of(0)], [:group_of(3), :groups]])
}

test "a group stays whole while one of its links is replaced" {
  race(path + [:merge(3, 0)], [
    [:withdraw(1, 2)],
    [:chain(1, 2), :are_together(2, 1)],
    [:group_of(2), :matches_of(0)],
  ])
}

test "a scanner can't report a match again in the middle of its rejection" {
  race(path, [[:reject(1, 2), :are_together(0, 3)], [:merge(2, 1), :merge(1, 2)], [:merge(2, 1)]])
}

test "of a rejection and a match that makes another route, one is refused" {
  race(path, [[:reject(1, 2)], [:merge(0, 3)], [:merge(3, 1)]])
}

test "whoever sees the split of a rejection sees its prohibition too" {
  race(path, [
    [:reject(1, 2)],
    [:are_together(0, 3), :prohibitions_of(0)],
    [:group_of(3), :lift(2, 1)],
  ])
}

test "of the threads that reject or withdraw one match, one succeeds" {
  race(path, [[:reject(1, 2)], [:reject(2, 1)], [:withdraw(1, 2)]])
}

test "nobody sees a trace of a rejection that fails" {
  race(path + [:merge(3, 0)], [
    [:reject(1, 2)],
    [:chain(1, 2), :matches_of(0)],
    [:withdraw(0, 3), :are_together(2, 1)],
  ])
}

// Each of 0, 1 and 2 is matched with both of the others.
const ring: List<Request> = [:merge(0, 1), :merge(1, 2), :merge(0, 2)]

test "a scanner can't keep a document in a ring while its matches are rejected" {
  race(ring, [[:reject_all([(0, 1), (0, 2)]), :group_of(0)], ring, [:merge(2, 0)]])
}

test "nobody sees part of a list, even in different groups" {
  race(ring + [:merge(3, 4)], [
    [:reject_all([(4, 3), (0, 1), (0, 2)])],
    [:are_together(3, 4), :prohibitions_of(0), :chain(1, 2)],
    [:matches_of(1), :group_of(4), :groups],
  ])
}

test "of two lists that share a match, one is rejected whole and the other not at all" {
  race(path + [:merge(4, 5)], [
    [:reject_all([(0, 1), (1, 2)])],
    [:reject_all([(4, 5), (2, 1)])],
    [:merge(0, 3)],
  ])
}

type Script = List<Request> where it.size <= 4

test "any three threads agree with the model" (setup: Script, a: Script, b: Script, c: Script) {
  race(setup, [a, b, c])
}

type Steps = List<Step> where it.size <= 4

test "three threads that often take decisions back agree with the model" (
  setup: Steps,
  a: Steps,
  b: Steps,
  c: Steps,
) {
  start = path + [:keep_apart(3, 4)] + requests_for(setup)
  race(start, [a, b, c].map(steps => requests_for(steps, start)))
}
