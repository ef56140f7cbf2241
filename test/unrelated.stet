// Checks, on real threads, that calls on other groups go ahead while one group is locked.

import cores
import tasks
import ../families { Families, Nodes }
import ./support/rules { check }

const hold_time = 4s

// Stands for a merge that takes a very long time.
fn hold_lock(root: Int, until: MonotonicTime) {
  atomic Nodes[root] {
    while Clock.monotonic() < until {}
  }
}

fn use_other_groups() {
  _ = families.merge(1, 2)
  _ = families.merge(3, 2)
  _ = families.merge(1, 3)
  families.keep_apart(3, 4)
  _ = families.are_together(1, 4)
  _ = families.group_of(1)
  _ = families.chain(1, 3)
}

fn main() {
  release_time = Clock.monotonic() + hold_time
  with Families = families.new(5) {
    cores.each(2, thread => {
      if thread == 0 { return hold_lock(0, release_time) }
      _ = tasks.sleep(hold_time / 4)
      use_other_groups()
      check(Clock.monotonic() < release_time, "an unrelated call doesn't wait for the lock")

      _ = families.merge(0, 1)
      check(Clock.monotonic() >= release_time, "a merge waits for its own group's lock")
    })
  }
}
