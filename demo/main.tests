import system { FakeLog, FakeStdout }

test "each key appears before the filter that was queued ahead of it, and one filter is shown" {
  var stdout = FakeStdout.new()
  with Console = edit stdout, Log = FakeLog.new() { main() }
  expect stdout.out.utf8_lossy().lines() == [
    "[   ] 300,000 rows",
    "[7  ] 300,000 rows",
    "[77 ] 300,000 rows",
    "[777] 300,000 rows",
    "[777] 840 rows",
  ]
}
