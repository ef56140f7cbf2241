// How the scripts state a rule, and report one that's broken.

// A built program's panic doesn't print its values, so the rule is logged first.
pub fn check(holds: Bool, rule: Str) {
  if holds { return }
  Log.line("broken: {rule}")
  panic("a rule is broken")
}

// The documents from `from` up to `to`, which is left out.
pub fn range(from: Int, to: Int) -> List<Int> { List.filled_by(to - from, at => from + at) }
