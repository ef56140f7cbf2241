// What a node should hold after a list of merges and prohibitions. This is only for proofs.

part of node

// Whether this is the node that a document should have after these merges and prohibitions.
pub spec fn Node.fits(self, document: Int, joins: [Join], declared: [Pair]) -> Bool {
  rings.is_next(joins, @next_member, document) and match @role {
    :root(root) => adoption_of(joins, document) is none
      and root.size == size_under(joins, document)
      and @has_its_prohibitions(document, joins, declared)
      and @has_true_clashes(joins)
    :child(child) =>
      child.record.fits(document, joins) and is_above(joins, child.shortcut, document)
  }
}

pub spec fn Node.is_root(self) -> Bool { @role is :root(_) }

pub spec fn Node.has_shortcut_to(self, upper: Int) -> Bool {
  @role is :child(child) and child.shortcut == upper
}

pub spec fn Node.size(self) -> Int {
  if @role is :root(root) { root.size } else { 0 }
}

spec fn Node.has_its_prohibitions(self, root: Int, joins: [Join], declared: [Pair]) -> Bool {
  every pair: Pair {
    @has(pair) == (declared.has(pair) and pair.touches(joins, root))
  }
}

spec fn Node.has_true_clashes(self, joins: [Join]) -> Bool {
  every other: Id {
    if @clash_with(other) is some(pair) { pair.touches(joins, other) }
  }
}

spec fn Node.has(self, pair: Pair) -> Bool {
  @role is :root(root) and root.prohibitions is some(all) and all.pairs.has(pair)
}

spec fn Node.clash_with(self, other: Id) -> Pair? {
  if @role is :root(root) and root.prohibitions is some(all) {
    all.known_clash(other)
  } else {
    none
  }
}

pub spec fn MergeRecord.fits(self, child: Int, joins: [Join]) -> Bool {
  adoption_of(joins, child) is some(adoption)
    and @parent == adoption.parent
    and @size == adoption.size
    and @child_end == adoption.join.child_end
    and @parent_end == adoption.join.parent_end
}

// Whether a document could have this record after these merges, or after any that follow them.
pub spec fn is_record_of(record: MergeRecord?, document: Int, joins: [Join]) -> Bool {
  if adoption_of(joins, document) is not none {
    return record is some(found) and found.fits(document, joins)
  }

  if record is some(later) { later.size > size_under(joins, document) } else { true }
}

pub proof fn a_later_record_will_do(
  record: MergeRecord?,
  document: Int,
  joins: [Join],
  join: Join,
) {
  require is_history(joins + [join]) and is_record_of(record, document, joins + [join])
  claim is_record_of(record, document, joins)
}
