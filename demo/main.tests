import system { FakeLog, FakeStdout }

test "the painting sets off a trade, and the uncle's proposal isn't fair" {
  var stdout = FakeStdout.new()
  code = with Console = edit stdout, Log = FakeLog.new() { main() }
  output = stdout.out.utf8_lossy()
  expect code == 0
  expect output.contains("Ann gets  the piano\nBo gets   the rug, the desk, the painting\n")
  expect output.ends_with("Not fair: some envy goes beyond one item.\n\n")
}
