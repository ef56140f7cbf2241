// A plain version of the package, written from SPEC.md, README.md and NOTES.md. It only remembers
// what stands.

// Each pair has its lower number first. The links are among the matches.
pub data Model {
  matches: List<(Int, Int)> = [],
  links: List<(Int, Int)> = [],
  prohibitions: List<(Int, Int)> = [],
}

pub fn ordered(first: Int, second: Int) -> (Int, Int) { (min(first, second), max(first, second)) }

// Returns every document that the matches lead to, in ascending order.
pub fn Model.group_of(self, document: Int) -> List<Int> {
  var reached: List<Int> = [document], done = 0
  while done < reached.size {
    for (first, second) in @matches {
      if first == reached[done] { reached.push_unique(second) }
      if second == reached[done] { reached.push_unique(first) }
    }

    done += 1
  }

  reached.sorted()
}

pub fn Model.groups(self, document_count: Int) -> List<List<Int>> {
  var found = List<List<Int>>()
  for document in 0..document_count { found.push_unique(@group_of(document)) }
  found
}

pub fn Model.are_together(self, first: Int, second: Int) -> Bool { @group_of(first).has(second) }

// Whether the steps lead from one document to the other by accepted links, visiting none twice.
pub fn Model.is_chain(self, start: Int, end: Int, steps: [(Int, Int)]) -> Bool {
  var at = start, visited: List<Int> = [start]
  for (from, to) in steps {
    if from != at or visited.has(to) { return false }
    if not @links.has(ordered(from, to)) { return false }
    visited.push(to)
    at = to
  }

  at == end
}

// Returns the prohibitions whose documents would share a group if this match were added.
pub fn Model.broken_by(self, first: Int, second: Int) -> List<(Int, Int)> {
  linked = Model { matches: @matches + [ordered(first, second)] }
  @prohibitions.filter(((one, other)) => linked.are_together(one, other))
}

pub fn Model.matches_of(self, document: Int) -> List<(Int, Int)> {
  group = @group_of(document)
  @matches.filter(((one, _)) => group.has(one)).sorted()
}

pub fn Model.prohibitions_of(self, document: Int) -> List<(Int, Int)> {
  group = @group_of(document)
  @prohibitions.filter(((one, other)) => group.has(one) or group.has(other)).sorted()
}

pub fn Model.withdraw(edit self, withdrawn: (Int, Int)) {
  @matches.retain(pair => pair != withdrawn)
  @links.retain(pair => pair != withdrawn)
  linked = Model { matches: @links }
  bridges = @matches.filter(((one, other)) => not linked.are_together(one, other))
  if bridges.min() is some(first) { @links.push(first) }
}

// The other links stay links. Then each match that still bridges a gap becomes one, in order.
pub fn Model.withdraw_all(edit self, withdrawn: [(Int, Int)]) {
  @matches.retain(pair => not withdrawn.has(pair))
  @links.retain(pair => not withdrawn.has(pair))
  for (one, other) in @matches.sorted() {
    linked = Model { matches: @links }
    if not linked.are_together(one, other) { @links.push((one, other)) }
  }
}
