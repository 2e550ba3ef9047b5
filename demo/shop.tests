import system { FakeLog, FakeStdout }

test "the customer gets tea on time, and can then pay" {
  var stdout = FakeStdout.new()
  code = with Console = edit stdout, Log = FakeLog.new() { main() }
  expect code == 0
  expect stdout.out.utf8_lossy() == "selected tea at 2.3 s\nselected pay at 4.6 s\n"
}
