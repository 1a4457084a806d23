import system { FakeLog, FakeStdout }

import ../tests/helpers/readme { expect_in_readme }

const source: [u8] = embed "sold_lamp.stet"

test "the README shows this program, and exactly what it prints" {
  var stdout = FakeStdout.new()
  code = with Console = edit stdout, Log = FakeLog.new() { main() }
  expect code == 0
  expect_in_readme(source, stdout.out.utf8_lossy())
}
