// A forest can't undo a merge. So when links are withdrawn or rejected, all of their groups are
// taken apart together and joined up again. The caller holds every lock throughout.

part of corrections

// The other links go first, so that they all stay links. The first match that bridges each gap then
// closes it.
fn rebuild(remains: Remains) {
  spec pairs = remains.links + remains.matches

  // It has the stages that proof/plain_rebuild.stet is about, in the same order.
  claim before file_all(_) { detach_all(remains.members) returned _ }
  claim before rejoin(_) { file_all(remains.prohibitions) returned _ }
  claim detach_all.calls.size == 1 and detach_all(remains.members) called
  claim file_all.calls.size == 1 and file_all(remains.prohibitions) called
  claim before rejoin(pair) { pairs.get(rejoin.calls.size) == pair }
  claim rejoin.calls.size == pairs.size
  claim never uses Nodes except [detach_all, file_all, rejoin]

  detach_all(remains.members)
  file_all(remains.prohibitions)
  for pair in remains.links + remains.matches { rejoin(pair) }
}

internal fn detach_all(members: [Int]) {
  for member in members { Nodes.detach(member) }
}

internal fn file_all(prohibitions: [(Id, Pair)]) {
  for (member, pair) in prohibitions { Nodes.add_prohibitions(member, [pair]) }
}

// No prohibition can be in the way, as the two were in one group.
fn rejoin(pair: Pair) {
  claim before forest.join(roots, first, second) {
    last roots_of(pair) returned roots and first == pair.lower and second == pair.higher
  }

  claim last roots_of(pair) returned roots
    and forest.join.calls.size == if roots.first == roots.second { 0 } else { 1 }
  claim never uses Nodes except [roots_of, forest.join]

  roots = roots_of(pair)
  if roots.first != roots.second { forest.join(roots, pair.lower, pair.higher) }
}
