// The standing matches of one document. Each match is filed once, with its lower document.

import ./node { Id }

// No partner has this number, since each is higher than its document.
const vacant: Id = 0

// The higher documents that one is matched with. Most have only a few, which need no allocation.
pub type Partners { few: [Id; 4] = [vacant; 4], rest: Box<Set<Id>>? = none }
  // No partner is kept twice.
  claim every j in 0..4 {
    every i in 0..j { @few[i] == vacant or @few[i] != @few[j] }
  }
  claim if @rest is some(rest) {
    not rest.has(vacant) and every partner in @few { not rest.has(partner) }
  }

pub fn Partners.new() -> Partners { Partners {} }

pub fn Partners.has(self, partner: Id) -> Bool {
  partner != vacant and (@few.has(partner) or (@rest is some(rest) and rest.has(partner)))
}

pub fn Partners.add(edit self, partner: Id) {
  require partner != vacant
  claim every other: Id { @has(other) == ((old self).has(other) or other == partner) }

  // A match that's repeated adds no memory.
  claim if (old self).has(partner) { identical(self, old self) }

  if @has(partner) { return }
  if @few.find(vacant) is some(at) {
    @few[at] = partner
  } else {
    var rest = @rest.take() else Box.of(Set<Id>())
    rest.add(partner)
    @rest = rest
  }
}

pub fn Partners.remove(edit self, partner: Id) {
  claim every other: Id { @has(other) == ((old self).has(other) and other != partner) }

  if @few.find(partner) is some(at) { @few[at] = vacant }
  if edit @rest is some(rest) { rest.swap_remove(partner) }
}

pub fn Partners.list(self) -> List<Id> {
  claim every partner: Id { result.has(partner) == @has(partner) }
  claim result.all_distinct(partner => partner)

  @few.filter(partner => partner != vacant) + (@rest?.keys() else [])
}
