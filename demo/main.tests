import system { FakeLog, FakeStdout }

test "the demo links a repeater, flags two clashes, repairs them, and suggests a free code" {
  var stdout = FakeStdout.new()
  code = with Console = edit stdout, Log = FakeLog.new() { main() }
  expect code == 0
  expect stdout.out.utf8_lossy().lines() == [
    "Quarry is linked to Quarry input",
    "Ridge repeater (023) clashes with Quarry (047)",
    "Harbor patrol (114) clashes with Ski lift (114)",
    "Quarry changes from 047 to 026",
    "Ski lift changes from 114 to 031",
    "Quarry input changes from 047 to 026",
    "0 clashes are left",
    "A new channel with 047 would clash with Ridge repeater",
    `It should avoid {023, 025, 026, 031, 047, 244, 464, 627}`,
    "The lowest free code is 032",
  ]
}
