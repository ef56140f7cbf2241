// A morning on the review floor. A reviewer keeps privileged advice away from a press release,
// three scanners report related documents at once, and a late match would have joined the two.

import cores
import families { AlreadyTogether, Families, Prohibition }

// The package knows documents by number. Here that's the position in this table.
table Document | title: Str {
  contract     | "supply contract"
  amendment    | "amendment"
  cover_email  | "cover email"
  advice       | "counsel's advice"
  announcement | "draft announcement"
  release      | "press release"
  lunch_menu   | "lunch menu"
}

const matches_by_scanner: List<List<(Document, Document)>> = [
  [(:contract, :amendment), (:announcement, :release)],
  [(:cover_email, :advice)],
  [(:amendment, :cover_email)],
]

fn title(document: Int) -> Str { Document.all[document].title }

fn report_match(first: Document, second: Document) {
  _ = families.merge(Int(first), Int(second)) catch Prohibition(rule) {
    Console.print("Can't merge the {first.title} with the {second.title}:")
    Console.print("  the {title(rule.first)} must stay apart from the {title(rule.second)}")
  }
}

fn declare_separate(first: Document, second: Document) {
  families.keep_apart(Int(first), Int(second)) catch AlreadyTogether(pair) {
    Console.print("Can't separate the {first.title} from the {second.title}:")
    for link in families.chain(pair.first, pair.second) else panic("no match is withdrawn here") {
      Console.print("  the {title(link.from)} is linked to the {title(link.to)}")
    }
  }
}

fn main() {
  with Families = families.new(Document.all.size) {
    declare_separate(:advice, :release)
    cores.each(matches_by_scanner.size, scanner => {
      for (first, second) in matches_by_scanner[scanner] { report_match(first, second) }
    })

    report_match(:contract, :announcement)
    declare_separate(:contract, :advice)

    Console.print("Families:")
    for group in families.groups() { Console.print("  {group.map(title).join(", ")}") }
  }
}
