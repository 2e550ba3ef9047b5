import system { FakeLog, FakeStdout }

test "the listener turns the volume up twice, and then down" {
  var stdout = FakeStdout.new()
  code = with Console = edit stdout, Log = FakeLog.new() { main() }
  expect code == 0
  expect stdout.out.utf8_lossy() == "volume 6\nvolume 7\nvolume 6\n"
}
