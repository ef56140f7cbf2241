// One document's place in the forest. Each node has its own lock, and a root's lock stands for its
// whole group.

// A document's number. It's narrow so that more nodes fit in the processor's cache.
pub type Id = u32

// The first argument of each operation is the document whose node answers it.
pub locked port Nodes = Node

pub port type Node { role: Role }

// A node begins as a root. Once it has become a child, it stays one.
type Role = root(Root) | child(Child)

data Root { size: u32 }

// The shortcut is some ancestor, as near the root as the last search could make it.
data Child { shortcut: Id }

pub fn singletons(count: u32) -> List<Node> {
  // A port can't have an empty list of providers, so an empty collection gets one unused node.
  List.filled_by(max(count, 1), _ => Node { role: :root(Root { size: 1 }) })
}

// Returns a document that's nearer the root, or this one if it is the root.
internal fn Node.toward_root(self, document: Int) -> Id {
  match @role {
    :root(_) => Id(document)
    :child(child) => child.shortcut
  }
}

// A slow thread may overwrite a better shortcut. That's harmless, as an ancestor stays an ancestor.
internal fn Node.set_shortcut(edit self, _document: Int, ancestor: Id) {
  @child().shortcut = ancestor
}

internal fn Node.size(self, _root: Int) -> u32 { @root().size }

internal fn Node.adopt(edit self, _root: Int, size: u32) { @root().size += size }

internal fn Node.become_child(edit self, _root: Int, parent: Id) {
  @role = :child(Child { shortcut: parent })
}

fn Node.root(self) -> edit Root {
  if edit @role is :root(root) { root } else { panic("a root is rechecked under its lock") }
}

fn Node.child(self) -> edit Child {
  if edit @role is :child(child) { child } else { panic("a child never becomes a root again") }
}
