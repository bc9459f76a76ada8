import system { FakeLog, FakeStdout }

test "the demo prints its strings, and ends with the refusal" {
  var stdout = FakeStdout.new()
  code = with Console = edit stdout, Log = FakeLog.new() { main() }
  expect code == 0

  printed = stdout.out.utf8_lossy()
  expect printed.lines().size == 10
  expect printed.ends_with("10000 strings were requested, but the rules allow only 7290.\n")
}
