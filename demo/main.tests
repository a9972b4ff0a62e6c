import system { FakeLog, FakeStdout }

test "the demo saves space, and loses no release" {
  set_time_limit(120s)
  var stdout = FakeStdout.new()
  code = with Console = edit stdout, Log = FakeLog.new() { main() }
  printed = stdout.out.utf8_lossy()
  expect code == 0 and printed.contains("saved 1,105,920 bytes by reading 1,478,656")
  expect printed.count("40 of 40 releases read back intact.") == 2
}
