import system { FakeLog, FakeStdout }

import ../tests/helpers/readme { expect_in_readme }

const source: [u8] = embed "sold_piano.stet"

test "the README shows this program, and what it prints" {
  var stdout = FakeStdout.new()
  code = with Console = edit stdout, Log = FakeLog.new() { main() }
  expect code == 0

  // The README leaves out the blank line at the end.
  expect_in_readme(source, stdout.out.utf8_lossy().trim_end() + "\n")
}
