// Worked examples of each call, on one thread. Generated calls and simulated races are in tests/,
// and test/ has the scripts that need real threads, real time or a program of their own.

// Enough documents that a test times out if its work goes with their square.
const many = 50_000

fn matched_pairs(document: Int) -> List<(Int, Int)> {
  matches_of(document).map(pair => (pair.first, pair.second))
}

fn prohibited_pairs(document: Int) -> List<(Int, Int)> {
  prohibitions_of(document).map(pair => (pair.first, pair.second))
}

fn links_through(path: [Int]) -> List<Link> {
  List.filled_by(path.size - 1, at => Link { from: path[at], to: path[at + 1] })
}

// ## Collections and their documents

expect new(-1) fails InvalidCount { count: -1 }
expect new(max_documents + 1) fails InvalidCount { .. }
expect new(max_documents) succeeds

test "an empty collection has no documents" with Families = new(0) {
  expect merge(0, 0) fails UnknownDocument { document: 0 }
  expect groups().is_empty()
}

test "each `with` starts an empty collection, even from the same value" {
  collection = new(6)
  with Families = collection {
    keep_apart(0, 5)
    expect merge(1, 2) == :joined
  }

  with Families = collection {
    expect groups() == [[0], [1], [2], [3], [4], [5]]
    expect merge(0, 5) == :joined
  }
}

test "a collection inside another leaves the outer one as it was" with Families = new(4) {
  expect merge(0, 1) == :joined
  keep_apart(2, 3)
  with Families = new(8) { expect merge(2, 3) == :joined and merge(2, 7) == :joined }
  expect groups() == [[0, 1], [2], [3]]
  expect merge(3, 2) fails Prohibition { first: 2, second: 3 }
  expect merge(2, 7) fails UnknownDocument { document: 7 }
}

test "a number outside the collection is refused" with Families = new(3) {
  document = each(-1, 3, 4, 1 << 32, Int.min_value(), Int.max_value())
  expect merge(0, document) fails UnknownDocument(e) and e.document == document
  expect merge(document, 0) fails UnknownDocument(e) and e.document == document
  expect keep_apart(0, document) fails UnknownDocument(e) and e.document == document
  expect keep_apart(document, 0) fails UnknownDocument(e) and e.document == document
  expect are_together(document, document) fails UnknownDocument(e) and e.document == document
  expect chain(0, document) fails UnknownDocument(e) and e.document == document
  expect chain(document, 0) fails UnknownDocument(e) and e.document == document
  expect group_of(document) fails UnknownDocument(e) and e.document == document
  expect withdraw(0, document) fails UnknownDocument(e) and e.document == document
  expect withdraw(document, 0) fails UnknownDocument(e) and e.document == document
  expect reject(0, document) fails UnknownDocument(e) and e.document == document
  expect reject(document, 0) fails UnknownDocument(e) and e.document == document
  expect reject_all([(0, 1), (0, document)]) fails UnknownDocument(e) and e.document == document
  expect reject_all([(document, 0)]) fails UnknownDocument(e) and e.document == document
  expect lift(0, document) fails UnknownDocument(e) and e.document == document
  expect lift(document, 0) fails UnknownDocument(e) and e.document == document
  expect matches_of(document) fails UnknownDocument(e) and e.document == document
  expect prohibitions_of(document) fails UnknownDocument(e) and e.document == document
  expect groups() == [[0], [1], [2]]
}

// The runtime has 256 locks, so these three may all have the same one.
test "groups that share a lock stay distinct" with Families = new(600) {
  expect merge(0, 256) == :joined
  keep_apart(256, 512)
  expect merge(512, 0) fails Prohibition { first: 256, second: 512 }
  expect group_of(0) == [0, 256]
}

test "each failure says what was wrong" {
  expect "{Prohibition { first: 1, second: 2 }}" == "documents 1 and 2 must stay apart"
  expect "{AlreadyTogether { first: 2, second: 1 }}" == "documents 2 and 1 are already in one group"
  expect "{NotAMatch { first: 2, second: 1 }}" == "there is no match of documents 2 and 1"
  expect "{NotAProhibition { first: 2, second: 1 }}"
    == "there is no prohibition on documents 2 and 1"
  expect "{UnknownDocument { document: 9 }}" == "there is no document 9"
  expect "{InvalidCount { count: -1 }}" == "a collection has 0 to 4294967295 documents, not -1"
}

// ## Merging and keeping apart

test "a merge joins whole groups" with Families = new(5) {
  expect merge(0, 1) == :joined
  expect merge(2, 3) == :joined
  expect not are_together(0, 3)
  expect merge(1, 2) == :joined
  expect are_together(0, 3) and not are_together(0, 4)
  expect merge(3, 0) == :already_together
}

test "a document is always together with itself" with Families = new(1) {
  expect are_together(0, 0)
  expect merge(0, 0) == :already_together
  expect keep_apart(0, 0) fails AlreadyTogether { first: 0, second: 0 }
}

test "each accepted merge of two documents is one match" with Families = new(5) {
  keep_apart(4, 2)
  expect merge(2, 1) == :joined and merge(0, 1) == :joined
  for (first, second) in [(1, 2), (2, 0), (0, 2), (1, 1)] {
    expect merge(first, second) == :already_together
  }

  expect merge(0, 4) fails Prohibition { .. }
  expect matched_pairs(1) == [(0, 1), (0, 2), (1, 2)]
  expect matched_pairs(3).is_empty() and matched_pairs(4).is_empty()
}

test "a refused merge names the prohibition between its groups" with Families = new(6) {
  keep_apart(1, 5)
  keep_apart(3, 0)
  keep_apart(2, 5)
  expect merge(1, 0) == :joined and merge(2, 3) == :joined

  // The later tries are answered from the memory of the first.
  for (first, second) in [(1, 2), (1, 2), (2, 1), (0, 3)] {
    expect merge(first, second) fails Prohibition { first: 0, second: 3 }
  }

  expect not are_together(1, 2)
  expect merge(1, 4) == :joined
  expect merge(4, 2) fails Prohibition { first: 0, second: 3 }
  expect merge(4, 5) fails Prohibition { first: 1, second: 5 }
}

test "two documents that must both avoid a third can be merged" with Families = new(3) {
  keep_apart(0, 2)
  keep_apart(1, 2)
  expect merge(0, 1) == :joined
}

test "a prohibition on joined documents is refused" with Families = new(4) {
  expect merge(0, 1) == :joined and merge(1, 2) == :joined
  expect keep_apart(2, 0) fails AlreadyTogether { first: 2, second: 0 }
  expect merge(2, 0) == :already_together and merge(2, 3) == :joined
}

test "a prohibition can be repeated, in either order" with Families = new(2) {
  keep_apart(0, 1)
  keep_apart(0, 1)
  keep_apart(1, 0)
  expect merge(1, 0) fails Prohibition { first: 0, second: 1 }
}

// ## Listings and chains

test "listings are in order, and include documents that are alone" with Families = new(6) {
  expect merge(5, 3) == :joined and merge(4, 2) == :joined and merge(3, 0) == :joined
  expect groups() == [[0, 3, 5], [1], [2, 4]]
  expect group_of(5) == [0, 3, 5] and group_of(1) == [1]
}

test "a chain goes by the documents that were merged, and not by their roots"
    with Families = new(6) {
  for (first, second) in [(0, 1), (2, 3), (3, 1), (4, 2)] { expect merge(first, second) == :joined }
  expect merge(0, 4) == :already_together
  expect chain(0, 4) == links_through([0, 1, 3, 2, 4])
  expect chain(2, 1) == links_through([2, 3, 1])
  expect chain(3, 3) == links_through([3])
  expect chain(0, 5) is none
}

test "a long chain is found in the deepest tree that merges can make" with Families = new(4096) {
  for level in 0..12 {
    for middle in (1 << level)..4096 by 2 << level { expect merge(middle - 1, middle) == :joined }
  }

  everything = List.filled_by(4096, document => document)
  expect groups() == [everything] and group_of(4095) == everything
  expect chain(0, 4095) == links_through(everything)
  expect chain(4095, 0) == links_through(everything.reversed())
}

// ## Lifting a prohibition

test "lifting one prohibition leaves the others, and merges nothing" with Families = new(4) {
  expect merge(0, 1) == :joined and merge(2, 3) == :joined
  keep_apart(0, 2)
  keep_apart(2, 0)
  expect merge(1, 3) fails Prohibition { first: 0, second: 2 }
  keep_apart(3, 1)
  expect prohibited_pairs(3) == [(0, 2), (1, 3)]
  lift(2, 0)
  expect merge(1, 3) fails Prohibition { first: 1, second: 3 }
  lift(1, 3)
  expect not are_together(1, 3)
  expect merge(1, 3) == :joined
}

test "only a standing prohibition can be lifted, and it can be declared again"
    with Families = new(3) {
  expect merge(0, 1) == :joined
  keep_apart(1, 2)
  expect lift(2, 0) fails NotAProhibition { first: 2, second: 0 }
  expect lift(1, 1) fails NotAProhibition { first: 1, second: 1 }
  lift(1, 2)
  expect lift(1, 2) fails NotAProhibition { first: 1, second: 2 }
  keep_apart(2, 1)
  expect merge(0, 2) fails Prohibition { first: 1, second: 2 }
}

// ## Withdrawing a match

test "withdrawing the only match between two parts splits their group" with Families = new(6) {
  for at in 0..3 { expect merge(at, at + 1) == :joined }
  expect keep_apart(0, 3) fails AlreadyTogether { .. }
  expect withdraw(2, 1) == :split
  expect groups() == [[0, 1], [2, 3], [4], [5]] and chain(0, 3) is none
  keep_apart(0, 3)
  expect merge(1, 2) fails Prohibition { first: 0, second: 3 }
  expect matched_pairs(3) == [(2, 3)]
}

test "the first match that bridges the gap replaces a withdrawn link" with Families = new(5) {
  for at in 0..3 { expect merge(at, at + 1) == :joined }
  expect merge(3, 0) == :already_together and merge(2, 0) == :already_together
  expect matched_pairs(3) == [(0, 1), (0, 2), (0, 3), (1, 2), (2, 3)]
  expect withdraw(1, 2) == :still_together and chain(1, 3) == links_through([1, 0, 2, 3])
  expect withdraw(0, 2) == :still_together and chain(1, 2) == links_through([1, 0, 3, 2])
  expect withdraw(0, 3) == :split and groups() == [[0, 1], [2, 3], [4]]
}

test "a prohibition goes with the document that it names" with Families = new(4) {
  expect merge(0, 1) == :joined and merge(1, 2) == :joined
  keep_apart(2, 3)
  expect merge(0, 3) fails Prohibition { first: 2, second: 3 }
  expect withdraw(1, 2) == :split
  expect prohibited_pairs(0).is_empty() and prohibited_pairs(2) == [(2, 3)]
  expect merge(0, 3) == :joined
  expect merge(1, 2) fails Prohibition { first: 2, second: 3 }
}

// Document 3 has the most prohibitions, so it's the one that remembers the refusal.
test "a refusal isn't held against a group that has lost its cause" with Families = new(6) {
  expect merge(0, 1) == :joined
  for (first, second) in [(1, 3), (0, 2), (3, 4), (3, 5)] { keep_apart(first, second) }
  expect merge(0, 3) fails Prohibition { first: 1, second: 3 }
  expect withdraw(0, 1) == :split
  expect merge(0, 3) == :joined
}

test "only a standing match can be withdrawn, and it can be reported again" with Families = new(4) {
  expect merge(0, 1) == :joined and merge(1, 2) == :joined
  expect merge(1, 0) == :already_together and merge(2, 2) == :already_together
  keep_apart(2, 3)
  expect merge(3, 0) fails Prohibition { .. }
  for (first, second) in [(2, 0), (2, 2), (3, 0), (0, 0)] {
    expect withdraw(first, second) fails NotAMatch(e) and e.first == first and e.second == second
  }

  expect lift(0, 3) fails NotAProhibition { first: 0, second: 3 }
  expect withdraw(0, 4) fails UnknownDocument { document: 4 }
  expect withdraw(0, 1) == :split
  expect withdraw(0, 1) fails NotAMatch { first: 0, second: 1 }
  expect merge(0, 1) == :joined
}

// ## Rejecting one match

test "rejecting a match splits its group, and keeps the halves apart" with Families = new(4) {
  for at in 0..3 { expect merge(at, at + 1) == :joined }
  reject(2, 1)
  expect groups() == [[0, 1], [2, 3]]
  expect matched_pairs(0) == [(0, 1)] and prohibited_pairs(3) == [(1, 2)]
  expect merge(1, 2) fails Prohibition { first: 1, second: 2 }
  expect merge(3, 0) fails Prohibition { first: 1, second: 2 }
}

test "lifting a rejection doesn't bring the match back, but lets it be reported again"
    with Families = new(2) {
  expect merge(0, 1) == :joined and merge(1, 0) == :already_together
  reject(0, 1)
  expect reject(1, 0) fails NotAMatch { first: 1, second: 0 }
  expect prohibited_pairs(0) == [(0, 1)]
  lift(1, 0)
  expect not are_together(0, 1)
  expect merge(0, 1) == :joined
}

test "only a standing match can be rejected" with Families = new(4) {
  expect merge(0, 1) == :joined
  expect reject(3, 2) fails NotAMatch { first: 3, second: 2 }
  expect reject(1, 1) fails NotAMatch { first: 1, second: 1 }
  expect reject(0, 4) fails UnknownDocument { document: 4 }
  for document in 0..4 { expect prohibited_pairs(document).is_empty() }
  expect matched_pairs(0) == [(0, 1)]
  expect merge(2, 3) == :joined
}

test "other matches and prohibitions stand after a rejection" with Families = new(5) {
  expect merge(0, 1) == :joined and merge(1, 2) == :joined
  keep_apart(2, 4)
  reject(1, 2)
  expect prohibited_pairs(2) == [(1, 2), (2, 4)] and prohibited_pairs(0) == [(1, 2)]
  expect merge(0, 4) == :joined and chain(4, 1) == links_through([4, 0, 1])
  lift(1, 2)
  expect merge(1, 2) fails Prohibition { first: 2, second: 4 }
}

// All of the ring's matches but 0-3 are links.
test "a match in a ring can't be rejected, and trying changes nothing" with Families = new(5) {
  for at in 0..3 { expect merge(at, at + 1) == :joined }
  expect merge(3, 0) == :already_together
  keep_apart(2, 4)
  (first, second) = each((0, 1), (2, 1), (2, 3), (3, 0), (0, 3))
  expect reject(first, second) fails AlreadyTogether(e) and e.first == first and e.second == second
  expect groups() == [[0, 1, 2, 3], [4]] and chain(0, 3) == links_through([0, 1, 2, 3])
  expect matched_pairs(0) == [(0, 1), (0, 3), (1, 2), (2, 3)] and prohibited_pairs(0) == [(2, 4)]
}

test "a match can be rejected once no other route is left" with Families = new(4) {
  for at in 0..3 { expect merge(at, at + 1) == :joined }
  expect merge(2, 0) == :already_together
  expect reject(3, 0) fails NotAMatch { first: 3, second: 0 }

  // The ring doesn't pass through 3.
  reject(2, 3)
  expect reject(0, 2) fails AlreadyTogether { .. }
  expect withdraw(1, 2) == :still_together
  reject(0, 2)
  expect groups() == [[0, 1], [2], [3]] and prohibited_pairs(2) == [(0, 2), (2, 3)]
}

// ## Rejecting a list

test "a list can reject matches that can't be rejected alone" with Families = new(4) {
  expect merge(0, 1) == :joined and merge(0, 2) == :joined and merge(2, 3) == :joined
  expect merge(1, 3) == :already_together and merge(1, 2) == :already_together
  expect reject(2, 0) fails AlreadyTogether { first: 2, second: 0 }
  reject_all([(2, 0), (0, 1), (1, 0)])
  expect groups() == [[0], [1, 2, 3]] and prohibited_pairs(0) == [(0, 1), (0, 2)]
  expect chain(1, 3) == links_through([1, 2, 3])
}

test "a list is rejected whole or not at all, and fails for its worst fault first"
    with Families = new(6) {
  expect merge(0, 1) == :joined and merge(1, 2) == :joined and merge(3, 4) == :joined
  expect merge(0, 2) == :already_together
  expect reject_all([(3, 4), (2, 0)]) fails AlreadyTogether { first: 2, second: 0 }
  expect reject_all([(2, 0), (5, 3), (4, 5)]) fails NotAMatch { first: 5, second: 3 }
  expect reject_all([(5, 3), (0, 6)]) fails UnknownDocument { document: 6 }
  expect reject_all([(0, 1), (8, 7), (-1, 0)]) fails UnknownDocument { document: 8 }
  reject_all([])
  expect groups() == [[0, 1, 2], [3, 4], [5]] and chain(0, 2) == links_through([0, 1, 2])
  for document in 0..6 { expect prohibited_pairs(document).is_empty() }
  reject_all([(4, 3), (0, 1), (0, 2)])
  expect groups() == [[0], [1, 2], [3], [4], [5]]
}

test "a prohibition between two of a list's groups stays with both" with Families = new(4) {
  expect merge(0, 1) == :joined and merge(2, 3) == :joined
  keep_apart(1, 2)
  reject_all([(0, 1), (2, 3)])
  expect prohibited_pairs(1) == [(0, 1), (1, 2)] and prohibited_pairs(2) == [(1, 2), (2, 3)]
  expect merge(2, 1) fails Prohibition { first: 1, second: 2 }
  expect merge(0, 3) == :joined
}

test "the lowest matches that bridge the gaps replace a list's links" with Families = new(5) {
  for document in 1..5 { expect merge(0, document) == :joined }
  for (first, second) in [(3, 4), (2, 4), (1, 4), (1, 3)] {
    expect merge(first, second) == :already_together
  }

  reject_all([(0, 4), (0, 3), (0, 2), (0, 1)])
  expect groups() == [[0], [1, 2, 3, 4]] and chain(3, 2) == links_through([3, 1, 4, 2])
  expect withdraw(1, 4) == :still_together and chain(3, 2) == links_through([3, 4, 2])
}

test "a list that fails leaves every match and link, and prohibits nothing" with Families = new(4) {
  for at in 0..3 { expect merge(at, at + 1) == :joined }
  expect merge(0, 2) == :already_together and merge(0, 3) == :already_together
  expect reject_all([(3, 0), (0, 2), (0, 3)]) fails AlreadyTogether { first: 3, second: 0 }
  expect reject_all([(0, 1), (2, 2)]) fails NotAMatch { first: 2, second: 2 }
  expect matched_pairs(0) == [(0, 1), (0, 2), (0, 3), (1, 2), (2, 3)]
  expect prohibited_pairs(0).is_empty() and chain(0, 3) == links_through([0, 1, 2, 3])
}

test "a list's prohibitions are lifted one at a time, and a repeated pair only once"
    with Families = new(3) {
  expect merge(0, 1) == :joined and merge(1, 2) == :joined and merge(0, 2) == :already_together
  reject_all([(0, 1), (1, 0), (0, 2)])
  lift(1, 0)
  expect lift(0, 1) fails NotAProhibition { first: 0, second: 1 }
  expect merge(0, 1) fails Prohibition { first: 0, second: 2 }
  lift(0, 2)
  expect merge(2, 0) == :joined
  expect matched_pairs(0) == [(0, 2), (1, 2)] and chain(0, 1) == links_through([0, 2, 1])
}

test "a list can part documents that share a lock" with Families = new(600) {
  expect merge(0, 256) == :joined and merge(256, 512) == :joined
  reject_all([(512, 256), (0, 256)])
  expect prohibited_pairs(256) == [(0, 256), (256, 512)]
  expect merge(0, 512) == :joined
  expect group_of(0) == [0, 512] and group_of(256) == [256]
}

// ## Many matches or prohibitions

test "a document can have any number of matches" with Families = new(many) {
  set_time_limit(10s)
  for document in reverse 1..many { expect merge(document, 0) == :joined }
  for document in 1..many { expect merge(0, document) == :already_together }
  expect matched_pairs(1) == List.filled_by(many - 1, at => (0, at + 1))

  // One of these was its first match, and the other its last.
  expect withdraw(0, many - 1) == :split and withdraw(0, 1) == :split
  expect merge(0, 2) == :already_together
  expect matched_pairs(0) == List.filled_by(many - 3, at => (0, at + 2))
}

// Each of the next three would take far too many steps, and so time out, without the saving that it
// names.
test "a long list of prohibitions isn't searched for each small group" with Families = new(many) {
  set_time_limit(10s)
  for document in 1..many { keep_apart(0, document) }
  for document in 1..many {
    expect merge(document, 0) fails Prohibition(e) and e.first == 0 and e.second == document
  }
}

test "a long list of prohibitions isn't searched for each larger group" with Families = new(many) {
  set_time_limit(10s)
  for document in 2..many by 2 {
    expect merge(document, document + 1) == :joined
    keep_apart(0, document)
  }

  for document in 2..many by 2 {
    expect merge(0, document + 1) fails Prohibition(e) and e.first == 0 and e.second == document
  }
}

test "a refusal that's repeated doesn't search again" with Families = new(many) {
  set_time_limit(10s)
  for document in 2..many {
    keep_apart(0, document)
    keep_apart(1, document)
  }

  keep_apart(0, 1)
  for _ in 0..many { expect merge(0, 1) fails Prohibition { first: 0, second: 1 } }
}
