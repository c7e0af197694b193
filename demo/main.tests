import system { FakeLog, FakeStdout }

test "the way back needs no checks, and the open door needs few" {
  var stdout = FakeStdout.new()
  code = with Console = edit stdout, Log = FakeLog.new() { main() }
  printed = stdout.out.utf8_lossy()
  expect code == 0
  expect printed.contains("There: cost 3010, after 98 checks")
  expect printed.contains("And back: cost 3010, after 0 checks")
  expect printed.contains("With the door open: cost 2846, after 6 checks")
}
