import system { FakeLog, FakeStdout }

test "the demo prints what README.md says" {
  set_time_limit(120s)
  var stdout = FakeStdout.new()
  code = with Console = edit stdout, Log = FakeLog.new() { main() }
  expect code == 0
  expect stdout.out.utf8_lossy().lines() == [
    "480000 cells, of which 19314 have no return and 9898 are at a jump",
    "1920000 bytes became 107433",
  ]
}
