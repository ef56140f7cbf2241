// One document's place in the forest. Nodes are locked one by one, and a root's lock stands for its
// whole group.

part proof/node_depth, proof/node_fit, proof/node_merge, proof/node_rebuild

import ./partners { Partners }
import ./prohibitions { Pair, Prohibitions }
import ./proof/dissolving { is_rebuild, is_unmoved }
import ./proof/history { Join, adoption_of, are_joined, is_above, is_history, root_of, size_under }
import ./proof/rings

// A document's number. It's narrow so that more nodes fit in the processor's cache.
pub type Id = u32

// How many times a document's group has been rebuilt. It's too wide to come round during a call.
pub type Version = u64

// A group's members form a ring, by `next_member`.
pub port type Node {
  next_member: Id,
  role: Role,
  partners: Partners = Partners(),
  version: Version = 0,
}

// A node begins as a root. Once it has become a child, it stays one until its group is rebuilt.
type Role = root(Root) | child(Child)

// Most groups have no prohibitions, so those are kept out of line.
data Root { size: u32, prohibitions: Box<Prohibitions>? = none }

// The shortcut is some ancestor, as near the root as the last search could make it.
data Child { shortcut: Id, record: MergeRecord }

// The merge that made a root into a child. The ends are the two documents that the caller named,
// one in each group. The size is the merged group's, so it grows with each merge of that group.
pub data MergeRecord { parent: Id, child_end: Id, parent_end: Id, size: u32 }

// What two roots tell each other as they merge.
pub data Members { size: u32, after_root: Id }

pub fn singletons(count: u32) -> List<Node> {
  // A port can't have an empty list of providers, so an empty collection gets one unused node.
  List.filled_by(max(count, 1), at => Node { next_member: Id(at), role: :root(Root { size: 1 }) })
}

// Returns a document that's nearer the root, or this one if it is the root.
internal fn Node.toward_root(self, document: Int) -> Id {
  match @role {
    :root(_) => Id(document)
    :child(child) => child.shortcut
  }
}

internal fn Node.version(self, _document: Int) -> Version { @version }

// A slow thread may overwrite a better shortcut. That's harmless, as an ancestor stays an ancestor
// for as long as the version is the same.
internal fn Node.set_shortcut(edit self, _document: Int, version: Version, ancestor: Id) {
  if @version == version { @child().shortcut = ancestor }
}

// Returns none for a root.
internal fn Node.merge_record(self, _document: Int) -> MergeRecord? {
  if @role is :child(child) { child.record } else { none }
}

internal fn Node.next_member(self, _document: Int) -> Id { @next_member }

internal fn Node.members(self, _root: Int) -> Members {
  Members { size: @root().size, after_root: @next_member }
}

internal fn Node.add_match(edit self, _lower: Int, higher: Id) { @partners.add(higher) }

internal fn Node.has_match(self, _lower: Int, higher: Id) -> Bool { @partners.has(higher) }

internal fn Node.remove_match(edit self, _lower: Int, higher: Id) { @partners.remove(higher) }

internal fn Node.partners(self, _lower: Int) -> List<Id> { @partners.list() }

internal fn Node.prohibition_count(self, _root: Int) -> Int {
  @root().prohibitions?.pairs.size else 0
}

internal fn Node.prohibitions(self, _root: Int) -> List<Pair> {
  claim every pair: Pair { result.has(pair) == @has(pair) }
  claim result.all_distinct(pair => pair)

  @root().prohibitions?.pairs.keys() else []
}

internal fn Node.add_prohibitions(edit self, _root: Int, pairs: [Pair]) {
  claim every pair: Pair { @has(pair) == ((old self).has(pair) or pairs.has(pair)) }

  edit root = @root()
  var prohibitions = root.prohibitions.take() else Box.of(Prohibitions())
  prohibitions.add_all(pairs)
  root.prohibitions = prohibitions
}

internal fn Node.has_prohibition(self, _root: Int, pair: Pair) -> Bool {
  @root().prohibitions is some(all) and all.pairs.has(pair)
}

internal fn Node.remove_prohibition(edit self, _root: Int, pair: Pair) {
  if edit @root().prohibitions is some(all) { all.remove(pair) }
}

internal fn Node.known_clash(self, _root: Int, other_root: Id) -> Pair? {
  (try @root().prohibitions).known_clash(other_root)
}

internal fn Node.find_clash(edit self, _root: Int, other_root: Id, other_pairs: [Pair]) -> Pair? {
  claim every pair: Pair { @has(pair) == (old self).has(pair) }
  claim if result is some(pair) {
    @has(pair) and other_pairs.has(pair)
  } else {
    identical(self, old self) and every pair in other_pairs { not @has(pair) }
  }

  edit prohibitions = try @root().prohibitions
  prohibitions.find_clash(other_root, other_pairs)
}

// The next two are the halves of a merge. Swapping the roots' next members makes two rings one.
internal fn Node.adopt(edit self, _root: Int, child_members: Members) {
  @next_member = child_members.after_root
  @root().size += child_members.size
}

// This is public so that test/listing.stet can build a tree that no merges would.
pub fn Node.become_child(edit self, _root: Int, record: MergeRecord, after_parent: Id) {
  @next_member = after_parent
  @role = :child(Child { shortcut: record.parent, record })
}

// Makes a document into a group of one, with no prohibitions. Its matches stand.
internal fn Node.detach(edit self, document: Int) {
  @next_member = Id(document)
  @role = :root(Root { size: 1 })
  @version +%= 1
}

fn Node.root(self) -> edit Root {
  if edit @role is :root(root) { root } else { panic("a root is rechecked under its lock") }
}

fn Node.child(self) -> edit Child {
  if edit @role is :child(child) {
    child
  } else {
    panic("a child stays one until its version changes")
  }
}
