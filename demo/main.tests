import system { FakeLog, FakeStdout }

test "each key appears before the filter that was queued first" {
  var stdout = FakeStdout.new()
  with Console = edit stdout, Log = FakeLog.new() { main() }
  expect stdout.out.utf8_lossy().lines() == [
    "[   ] 300,000 rows",
    "[t  ] 300,000 rows",
    "[te ] 300,000 rows",
    "[tea] 300,000 rows",
    "[tea] 840 rows",
  ]
}
