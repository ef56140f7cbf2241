// How the scripts run real threads, and how those threads tell each other where they've got to.

import cores
import ./rules { check }

// `rounds` is for a thread that mustn't start until another is at work.
pub data Race { rounds: Int = 0, unfinished: Int = 1 }

fn Race.count_round(edit self) { @rounds += 1 }

fn Race.is_under_way(self) -> Bool { @rounds > 0 }

fn Race.finish(edit self) { @unfinished -= 1 }

// Whether each thread that the others are waiting for has finished.
fn Race.is_finished(self) -> Bool { @unfinished == 0 }

pub locked port Progress = Race { count_round, is_under_way, finish, is_finished }

// Runs `review` once, while another thread repeats `scan` nonstop.
pub fn review_beside_scanner<E: Copy + Shown>(
  review: concurrent fn() fails E,
  scan: concurrent fn() fails E,
) fails E {
  with Progress = Race {} {
    cores.each(2, thread => {
      if thread == 0 {
        while not Progress.is_finished() { scan() }
        return
      }

      review() catch failure {
        check(false, "each of the reviewer's calls succeeds: {failure}")
      }

      Progress.finish()
    })
  }
}

// Gathers a result from each thread of a `cores.each`. `cores.map` would do that too, but starts no
// more threads than the machine has cores.
pub port type Collected<T: Owned> { pub all: List<T> = [] }

pub fn Collected.add(edit self, take result: T) { @all.push(result) }

pub fn Collected.take_all(edit self) -> List<T> { replace(edit @all, []) }
