import system { FakeLog, FakeStdout }

test "the list and its middle link come through, on a ninth of the pages" {
  var stdout = FakeStdout.new()
  code = with Console = edit stdout, Log = FakeLog.new() { main() }
  printed = stdout.out.utf8_lossy()

  expect code == 0
  expect printed.contains("Before: 240 pages") and printed.contains("After: 26 pages")
  expect printed.count("adds up to 193760707.") == 2 and printed.count("at offset 1.") == 2
}
