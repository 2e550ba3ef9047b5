import system { FakeLog, FakeStdout }

test "the visitor's confidence grows, and they get Tickets" {
  var stdout = FakeStdout.new()
  code = with Console = edit stdout, Log = FakeLog.new() { main() }
  printed = stdout.out.utf8_lossy()
  expect code == 0
  expect printed.contains("Tickets [####") and printed.ends_with("selected Tickets\n")
}
