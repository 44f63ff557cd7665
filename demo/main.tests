import system { FakeLog, FakeStdout }

test "the demo prints what README.md says" {
  set_time_limit(120s)
  var stdout = FakeStdout.new()
  code = with Console = edit stdout, Log = FakeLog.new() { main() }
  expect code == 0
  expect stdout.out.utf8_lossy().lines() == [
    "480000 cells, of which 19314 have no return and 9898 are at a jump",
    "1920000 bytes became 107433",
    "with strips of 64 rows, they became 110499",
    "a bad sector lost 51 rows from row 13",
    "349 of 400 rows were salvaged",
  ]

  // Strips of 64 rows may add at most 5%, whatever the sizes become.
  sizes = stdout.out.utf8_lossy().lines().filter_map(line => line.cut_text("became ").1?.to_int())
  expect sizes is [plain, in_strips] and 100 * in_strips <= 105 * plain
}
