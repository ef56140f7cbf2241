import system { FakeLog, FakeStdout }

test "the demo explains both refusals, and lists the families" {
  var stdout = FakeStdout.new()
  code = with Console = edit stdout, Log = FakeLog.new() { main() }
  expect code == 0
  expect stdout.out.utf8_lossy().lines() == [
    "Can't merge the supply contract with the draft announcement:",
    "  the counsel's advice must stay apart from the press release",
    "Can't separate the supply contract from the counsel's advice:",
    "  the supply contract is linked to the amendment",
    "  the amendment is linked to the cover email",
    "  the cover email is linked to the counsel's advice",
    "Families:",
    "  supply contract, amendment, cover email, counsel's advice",
    "  draft announcement, press release",
    "  lunch menu",
  ]
}
