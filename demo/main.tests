import system { FakeLog, FakeStdout }

test "the channel goes back to step 20, and ends as if nothing had happened" {
  var stdout = FakeStdout.new()
  code = with Console = edit stdout, Log = FakeLog.new() { main() }
  expect code == 0
  expect stdout.out.contains("resumed from 20 on dogwood\n")
}
