import system { FakeLog, FakeStdout }

test "the bell waits for the door to leave, and nobody else withdraws" {
  var stdout = FakeStdout.new()
  code = with Console = edit stdout, Log = FakeLog.new() { main() }
  events = stdout.out.utf8_lossy()
  expect code == 0 and events.count("withdraws") == 1 and events.contains("bell withdraws")
  (before, after) = events.cut_text("door leaves")
  expect before.count("is admitted") == 3
    and after is some(rest)
    and rest.contains("bell is admitted")
}
