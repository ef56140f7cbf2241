// Checks that a list whose task is stopped is rejected whole or not at all.

import families { Families, Prohibition }
import tasks
import ./support/rules { check }

const document_count = 1_000_000

const ends: List<Prohibition> = [
  Prohibition { first: 0, second: 1 },
  Prohibition { first: 999_998, second: 999_999 },
]

fn main() {
  with Families = families.new(document_count) {
    for document in 1..document_count { _ = families.merge(document - 1, document) }
    tasks.isolated(limits: tasks.Limits { cpu: :total(20ms) }, () => {
      families.reject_all(ends.map(pair => (pair.first, pair.second)))
    }) catch tasks.StopReport(_) {}

    (size, prohibitions) = (families.group_of(1).size, families.prohibitions_of(1))
    check(
      (size == 999_998 and prohibitions == ends) or (size == 1_000_000 and prohibitions.is_empty()),
      "a stopped task's list is rejected whole or not at all",
    )
  }
}
