import cores

// Each step gives document 0 a new version, which counts them.
fn take_long_steps() {
  for _ in 0..3 {
    with_every_lock((edit work) => {
      work += patience
      Nodes.detach(0)
    })
  }
}

// Returns how many steps were taken during a long read.
fn count_steps_while_reading(line: Int) -> Int {
  _turn = Turn(line)
  start = Nodes.version(0)
  for _ in 0..10 * line_count { _ = Nodes.version(1) }
  Int(Nodes.version(0) - start)
}

test "a reader waits out at most one long step of each thread, and nobody deadlocks"
    with Families = families.new(2) {
  line = each(0, line_count - 1)
  counts = simulate(only: [], () => cores.map([true, false, false], is_reader => {
    if is_reader { return count_steps_while_reading(line) }
    take_long_steps()
    0
  }))

  expect counts[0] <= 2
}

test "short steps add up, until it's time to give way" with Families = families.new(0) {
  for _ in 0..2 {
    expect not Families.add_work(patience - 2) and not Families.add_work(1)
    expect Families.add_work(1)
  }
}
