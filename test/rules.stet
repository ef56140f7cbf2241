// How the scripts beside this one report a broken rule.

// A built program's panic doesn't print its values, so the rule is logged first.
pub fn check(holds: Bool, rule: Str) {
  if holds { return }
  Log.line("broken: {rule}")
  panic("a rule is broken")
}
