import system { FakeLog, FakeStdout }

test "the demo flags an inverse and a shared code, and suggests a free one" {
  var stdout = FakeStdout.new()
  code = with Console = edit stdout, Log = FakeLog.new() { main() }
  expect code == 0
  expect stdout.out.utf8_lossy().lines() == [
    "Ridge repeater (023) clashes with Quarry (047)",
    "Harbor patrol (114) clashes with Ski lift (114)",
    `A new channel should avoid {023, 025, 047, 114, 244, 712}`,
    "The lowest free code is 026",
  ]
}
