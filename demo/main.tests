import system { FakeLog, FakeStdout }

test "the editor never waits" {
  var stdout = FakeStdout.new()
  code = with Console = edit stdout, Log = FakeLog.new() { main() }
  expect code == 0
  expect stdout.out.contains("editor ran 48 ticks, longest wait 0, 16 wakeups, worst delay 0\n")
}
