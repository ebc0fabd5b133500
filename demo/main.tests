import system { FakeLog, FakeStdout }

test "the store splits its users, leaves the banner and the log alone, and ends as one range" {
  var stdout = FakeStdout.new()
  code = with Console = edit stdout, Log = FakeLog.new() { main() }
  expect code == 0
  output = stdout.out.utf8_lossy()
  expect output.count("  split ") == 3 and output.count("  merge ") == 3
  expect output.contains("banner/launch is a hot key") and output.contains("an advancing tail")
  expect output.ends_with("  range [start, end): 0/s\n")
}
